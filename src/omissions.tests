import ./album { Layout, Lock, Photograph }
import ./planner { Search }
import ./sample_albums { album_of, favor, landscape, portrait, random_albums, small, upload }
import ./slow_model { looks_good, shows_enough, sizes_of }

fn omitted(album: Album) -> List<Omission> {
  search = Search(album)
  omitted_favorites(album, search.openings, planner.fill(album, search))
}

fn reasons(album: Album) -> List<Reason> { omitted(album).map(it => it.reason) }

test "a favorite that can't be printed says why" {
  var album = album_of([upload("tiny", 1950, 300, 200), upload("plain", 1950, 30, 20)])
  favor(edit album, "tiny")
  expect reasons(album) == [:no_frames]
  album.set_layout(Layout { frames: [portrait] })
  expect reasons(album) == [:wrong_shape]
  album.set_layout(Layout { frames: [landscape, small] })
  expect reasons(album) == [:too_small(NeededPixels { width: 886, height: 591 })]
}

test "a favorite that's kept out by locks says which frames it would suit" {
  var album = album_of([upload("loved", 1950), upload("other", 1960)], [landscape, portrait])
  favor(edit album, "loved")
  expect reasons(album) == []
  album.lock(0, Lock { upload: "other" })
  expect reasons(album) == [:frames_locked([0])]
  album.set_layout(Layout { frames: [landscape, portrait, landscape, small] })
  expect reasons(album) == [:out_of_order([2, 3])]
  expect reasons(album)[0].explanation()
    == "It would print well in frames 3 or 4, but be out of date order with a locked picture."
}

test "of two favorites that want one frame, one is crowded out" {
  var album = album_of([upload("a", 1950), upload("b", 1960)], [landscape])
  for id in ["a", "b"] { favor(edit album, id) }
  expect omitted(album) == [Omission { photograph: 1, reason: :crowded_out([0]) }]
}

test "a favorite that's crowded out can be locked in, at the price that was given" (seed: u64) {
  for album in random_albums(seed) {
    filled = planner.fill(album, Search(album)).placements.count(it => it is not none)
    for omission in omitted(album) {
      :crowded_out(frames) = omission.reason else continue
      for at in frames {
        sizes = sizes_of(album.layout.frames[at])
        fitting = album.photographs[omission.photograph].copies.first_where(
          it => sizes.any(size => album.layout.standard.accepts(it.pixels, size))
        ) else panic("no copy prints well there")
        var locked = copy album
        locked.lock(at, Lock { upload: fitting.id })
        expect locked.lock_conflict() is none
        expect omitted(locked).size >= omitted(album).size
          or planner.fill(locked, Search(locked)).placements.count(it => it is not none) < filled
      }
    }
  }
}

// Whether a picture of this year, in this frame, would be in date order with every lock.
fn keeps_order(album: Album, year: Int, frame: Int) -> Bool {
  album.locks.all((at, lock) => {
    locked = album.photographs.first_where(it => it.copies.any(sent => sent.id == lock.upload))
      else panic("a locked upload is missing")
    lock.ignores_date
      or if at < frame { locked.details.year <= year } else { year <= locked.details.year }
  })
}

test "each reason is true of its favorite, and is the first that applies" (seed: u64) {
  for album in random_albums(seed) {
    Layout { standard, frames } = album.layout
    for omission in omitted(album) {
      photograph = album.photographs[omission.photograph]
      Photograph { details, copies, .. } = photograph
      shaped = frames.flat_map(sizes_of)
        .filter(size => copies.any(it => shows_enough(standard, it.pixels, size)))
      printable = List.filled_by(frames.size, at => at).filter(at => {
        sizes_of(frames[at]).any(size => copies.any(it => looks_good(standard, it.pixels, size)))
      })

      unlocked = printable.filter(at => not album.locks.has(at))
      in_order = unlocked.filter(at => keeps_order(album, details.year, at))
      expect photograph.is_favorite()
      expect photograph.is_set_aside() == (omission.reason is :set_aside)
      match omission.reason {
        :set_aside => {}
        :no_frames => expect frames.is_empty()
        :wrong_shape => expect not frames.is_empty() and shaped.is_empty()
        :too_small(needed) => {
          expect not shaped.is_empty() and printable.is_empty()
          if needed.as_upload() is some(larger) {
            expect shaped.any(size => looks_good(standard, larger, size))
          }
        }
        :frames_locked(named) =>
          expect named == printable and not named.is_empty() and unlocked.is_empty()
        :out_of_order(named) =>
          expect named == unlocked and not named.is_empty() and in_order.is_empty()
        :crowded_out(named) => expect named == in_order and not named.is_empty()
      }
    }
  }
}
