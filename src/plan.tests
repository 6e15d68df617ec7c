// The search never proposes a bad plan, so these hand the check some.
import ./album { Layout, Lock }
import ./printing { Frame }
import ./sample_albums { album_of, landscape, offering, portrait, set_aside, small, upload }

fn sample() -> Album {
  var album = album_of(
    [
      upload("a", 1950),
      upload("b", 1960),
      upload("b2", 1960, 2400, 1600),
      upload("tiny", 1970, 300, 200),
      upload("tall", 1970, 2000, 3000),
    ],
    [landscape, landscape],
  )
  album.mark_as_copy("b2", "b")
  album
}

// It's none if there's no such upload.
fn place(album: Album, id: Str, frame: Frame = landscape) -> Placement? {
  (photograph, found) = try album.find(id)
  Placement(photograph, found, frame.main_size())
}

fn passes(album: Album, ids: [Str]) -> Bool {
  checked(album, ids.map(id => place(album, id))) is not none
}

test "a plan that keeps the rules passes" {
  expect passes(sample(), ["a", "b"]) and passes(sample(), ["", "b2"])
}

test "a plan that breaks any rule is rejected" {
  expect not passes(sample(), ["a", each("tiny", "tall", "a")])
  expect not passes(sample(), ["b", each("b2", "a")])
  expect not passes(sample(), ["a"])
}

test "a plan with any copy of a photograph that's set aside is rejected" {
  var album = sample()
  set_aside(edit album, "b")
  expect passes(album, ["a", ""]) and not passes(album, ["a", each("b", "b2")])
}

test "a plan has to keep a lock, and only a lock that ignores the date may be out of order" {
  var album = sample()
  ignores_date = each(false, true)
  album.lock(0, Lock { upload: "b", ignores_date })
  expect passes(album, ["b", ""]) and not passes(album, [each("", "a", "b2"), ""])
  expect passes(album, ["b", "a"]) == ignores_date
  expect not passes(album, ["b", "b2"])
}

fn passes_at(album: Album, id: Str, frame: Frame) -> Bool {
  placed = place(album, id, frame) else panic("there's no such upload")
  checked(album, [placed]) is not none
}

test "a picture has to be at a size that's offered, print well at it, and keep a locked one" {
  var album = sample()
  album.set_layout(Layout { frames: [offering(landscape, [portrait])] })
  expect passes_at(album, "a", landscape) and passes_at(album, "tall", portrait)
  expect not passes_at(album, "a", each(small, portrait))

  album.set_layout(Layout { frames: [offering(landscape, [small])] })
  album.lock(0, Lock { upload: "a", size: small.main_size() })
  expect passes_at(album, "a", small) and not passes_at(album, "a", landscape)
}
