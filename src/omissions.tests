import random
import ./album { Layout, Lock }
import ./planner { Search }
import ./sample_albums { album_of, favor, landscape, portrait, random_album, small, upload }

fn omitted(album: Album) -> List<Omission> {
  search = Search(album)
  omitted_favorites(album, search.openings, planner.fill(album, search))
}

fn reasons(album: Album) -> List<Reason> { omitted(album).map(it => it.reason) }

test "a favorite that can't be printed says why" {
  var album = album_of([upload("tiny", 1950, 300, 200), upload("plain", 1950, 30, 20)])
  favor(edit album, "tiny")
  expect reasons(album) == [:no_frames]
  album.set_layout(Layout { frames: [portrait] })
  expect reasons(album) == [:wrong_shape]
  album.set_layout(Layout { frames: [landscape, small] })
  expect reasons(album) == [:too_small(NeededPixels { width: 886, height: 591 })]
}

test "a favorite that's kept out by locks says which frames it would suit" {
  var album = album_of([upload("loved", 1950), upload("other", 1960)], [landscape, portrait])
  favor(edit album, "loved")
  expect reasons(album) == []
  album.lock(0, Lock { upload: "other" })
  expect reasons(album) == [:frames_locked([0])]
  album.set_layout(Layout { frames: [landscape, portrait, landscape, small] })
  expect reasons(album) == [:out_of_order([2, 3])]
  expect reasons(album)[0].explanation()
    == "It would print well in frames 3 or 4, but be out of date order with a locked picture."
}

test "of two favorites that want one frame, one is crowded out" {
  var album = album_of([upload("a", 1950), upload("b", 1960)], [landscape])
  for id in ["a", "b"] { favor(edit album, id) }
  expect omitted(album) == [Omission { photograph: 1, reason: :crowded_out([0]) }]
}

test "a favorite that's crowded out can be locked in, at the price that was given" (seed: u64) {
  var rng = random.new(seed)
  album = random_album(edit rng)
  filled = planner.fill(album, Search(album)).placements.count(it => it is not none)
  for omission in omitted(album) {
    :crowded_out(frames) = omission.reason else continue
    for at in frames {
      fitting = album.photographs[omission.photograph].copies.first_where(
        it => album.layout.standard.accepts(it.pixels, album.layout.frames[at])
      ) else panic("no copy prints well there")
      var locked = copy album
      locked.lock(at, Lock { upload: fitting.id })
      expect locked.lock_conflict() is none
      expect omitted(locked).size >= omitted(album).size
        or planner.fill(locked, Search(locked)).placements.count(it => it is not none) < filled
    }
  }
}
