import random
import ./album { Layout, Lock }
import ./printing { Frame, Pixels, Standard }
import ./sample_albums {
  album_of, crowded_albums, favor, landscape, offering, portrait, random_albums, small, upload,
}
import ./slow_model { looks_good, shows_enough, sizes_of }

fn requests(album: Album) -> List<Text> {
  wanted(album, Search(album)).map(it => "{it.upload.id} {it.needed.width}x{it.needed.height}")
}

test "a larger copy is asked for only if it would fill a frame or bring in a favorite" {
  uploads = [upload("scan", 1950), upload("tiny", 1960, 300, 200), upload("tall", 1970, 200, 300)]
  expect requests(album_of(uploads, [landscape, landscape])) == ["tiny 1773x1182"]

  var album = album_of(uploads, [landscape])
  expect requests(album) == []
  favor(edit album, "tiny")
  expect requests(album) == ["tiny 1773x1182"]
}

test "the smallest size that would help is asked for, and favorites come first" {
  var album =
    album_of([upload("a", 1950, 300, 200), upload("b", 1960, 300, 200)], [landscape, small])
  favor(edit album, "b")
  expect requests(album) == ["b 886x591", "a 886x591"]
}

test "a placed picture is asked for if it could move up and make room" {
  uploads = [upload("first", 1950, 900, 600), upload("second", 1960, 900, 600)]
  var album = album_of(uploads, [small, landscape])
  favor(edit album, "second")
  expect planner.fill(album, Search(album)).placements[0]?.upload.id == "second"
  expect requests(album) == ["second 1773x1182"]
}

test "the size that's asked for follows the booklet's standard" {
  var album = album_of([upload("tiny", 1950, 300, 200)])
  album.set_layout(Layout { standard: Standard { min_dpi: 600 }, frames: [landscape] })
  expect requests(album) == ["tiny 3544x2363"]
}

test "nobody is asked for a copy that's too large to upload" {
  var album = album_of([upload("strip", 1950, 2000, 10)])
  standard = Standard { min_dpi: 2_400, max_crop_percent: 99 }
  banner = Frame { page: 1, width_mm: 1_100, height_mm: 5 }
  album.set_layout(Layout { standard, frames: [banner] })
  expect requests(album) == []
}

fn purposes(album: Album) -> List<Text> {
  wanted(album, Search(album)).map(it => "{it.upload.id} {it.helps.name}")
}

test "requests for a main size come last, in the order of their frames" {
  uploads = [
    upload("late", 1970, 900, 600),
    upload("early", 1950, 900, 600),
    upload("tiny", 1990, 200, 300),
  ]
  choice = offering(landscape, [small])
  var album = album_of(uploads, [choice, choice, portrait])
  favor(edit album, "late")
  expect purposes(album) == ["tiny include", "early main_size", "late main_size"]

  album.lock(0, Lock { upload: "early" })
  expect purposes(album) == ["tiny include", "late main_size"]
}

test "a photograph that would help in both ways is asked for once" {
  uploads = [upload("first", 1950, 900, 600), upload("second", 1960, 900, 600)]
  var album = album_of(uploads, [offering(landscape, [small]), landscape])
  favor(edit album, "second")
  expect purposes(album) == ["second include"]
}

test "a copy that's too large to upload isn't asked for, whichever way it would help" {
  banner = Frame { page: 1, width_mm: 1_100, height_mm: 5 }
  (short, shorter) =
    (Frame { ..banner, width_mm: 1_000 }, Frame { ..banner, width_mm: 200, height_mm: 1 })
  standard = Standard { min_dpi: 2_400, max_crop_percent: 99 }
  var album = album_of([upload("first", 1950, 20_000, 100), upload("second", 1960, 20_000, 100)])
  favor(edit album, "second")
  album.set_layout(Layout { standard, frames: [offering(banner, [shorter])] })
  expect purposes(album) == []

  // Only the banner would let both in, but a copy for the first frame's main size can be uploaded.
  album.set_layout(Layout { standard, frames: [offering(short, [shorter]), banner] })
  expect purposes(album) == ["second main_size"]
}

// How many frames are filled, and how many of them by favorites.
fn score(album: Album) -> (Int, Int) {
  placed = planner.fill(album, Search(album)).placements
    .filter_map(it => album.photographs[try it?.photograph])
  (placed.size, placed.count(it => it.is_favorite()))
}

fn with_copy(take album: Album, like: Upload, width: Int, height: Int) -> Album {
  var grown = album
  id = "{like.id} at {width}"
  grown.add(upload(id, 1900, width, height))
  grown.mark_as_copy(id, like.id)
  grown
}

// The largest upload that has exactly the proportions of `like`, and at most this many pixels.
fn largest_like(like: Upload, most_pixels: Int = Int.max_value()) -> Pixels? {
  common = like.pixels.width.gcd(like.pixels.height)
  (across, down) = (like.pixels.width / common, like.pixels.height / common)
  times = min((most_pixels / (across * down)).isqrt(), 100_000 / max(across, down))
  if times == 0 { none } else { Pixels { width: times * across, height: times * down } }
}

fn with_largest_copy(album: Album, like: Upload, most_pixels: Int = Int.max_value()) -> Album {
  Pixels { width, height } = largest_like(like, most_pixels) else return album
  with_copy(album, like, width, height)
}

test "each copy that's asked for would help, and no other or smaller one would" (seed: u64) {
  for album in random_albums(seed) {
    found = wanted(album, Search(album))
    for at, photograph in album.photographs {
      request = found.first_where(it => it.photograph == at and it.helps is :include) else {
        for sent in photograph.copies {
          expect score(with_largest_copy(album, sent)) == score(album)
        }

        continue
      }

      NeededPixels { width, height } = request.needed
      expect score(with_copy(album, request.upload, width, height)) > score(album)
      for sent in photograph.copies {
        expect score(with_largest_copy(album, sent, width * height - 1)) == score(album)
      }
    }
  }
}

test "any other picture that a larger copy would bring to its main size is asked for, at the least" (
  seed: u64,
) {
  for album in random_albums(seed) {
    (found, standard) = (wanted(album, Search(album)), album.layout.standard)
    included = found.filter(it => it.helps is :include)
    var expected = copy included
    for at, slot in planner.fill(album, Search(album)).placements {
      (placed, main) = (slot else continue, sizes_of(album.layout.frames[at])[0])
      is_included = included.any(it => it.photograph == placed.photograph)
      if is_included or album.locks.has(at) or placed.size == main { continue }

      var most_pixels = Int.max_value()
      if found.first_where(it => it.photograph == placed.photograph) is some(request) {
        pixels = request.needed.as_upload() else panic("it can't be uploaded")
        expect looks_good(standard, pixels, main)
          and shows_enough(standard, request.upload.pixels, main)
        most_pixels = pixels.width * pixels.height - 1
        expected.push(request)
      }

      for sent in album.photographs[placed.photograph].copies {
        expect not looks_good(standard, largest_like(sent, most_pixels) else continue, main)
      }
    }

    expect found == expected
  }
}

// What's in each frame and what's asked for, apart from positions in the album's list.
fn outcome(album: Album) -> (List<(Upload, FrameSize)?>, List<(Upload, NeededPixels, Help)>) {
  search = Search(album)
  (
    planner.fill(album, search).placements.map(slot => slot.map(it => (it.upload, it.size))),
    wanted(album, search).map(it => (it.upload, it.needed, it.helps)),
  )
}

test "the frames and the requests are as if what's set aside had never been sent" (seed: u64) {
  for album in random_albums(seed) {
    var without = copy album
    for photograph in album.photographs.filter(it => it.is_set_aside()) {
      for sent in photograph.copies { without.remove(sent.id) }
    }

    expect outcome(album) == outcome(without)
  }
}

test "a mark that's taken back at once leaves the frames and the requests as they were" (
  seed: u64,
) {
  var rng = random.new(seed)
  for album in random_albums(seed) + crowded_albums(seed) {
    var photographs = copy album.photographs
    rng.shuffle(edit photographs)
    [one, other, ..] = photographs.filter_map(it => rng.choice(it.copies)?.id) else continue
    var undone = copy album
    undone.mark_as_copy(one, other)
    undone.separate(one)
    expect outcome(undone) == outcome(album)
  }
}
