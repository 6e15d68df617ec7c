import ./album { Layout }
import ./printing { Frame, Standard }
import ./sample_albums { album_of, favor, landscape, random_albums, small, upload }

fn requests(album: Album) -> List<Text> {
  wanted(album, Search(album)).map(it => "{it.upload.id} {it.needed.width}x{it.needed.height}")
}

test "a larger copy is asked for only if it would fill a frame or bring in a favorite" {
  uploads = [upload("scan", 1950), upload("tiny", 1960, 300, 200), upload("tall", 1970, 200, 300)]
  expect requests(album_of(uploads, [landscape, landscape])) == ["tiny 1773x1182"]

  var album = album_of(uploads, [landscape])
  expect requests(album) == []
  favor(edit album, "tiny")
  expect requests(album) == ["tiny 1773x1182"]
}

test "the smallest size that would help is asked for, and favorites come first" {
  var album =
    album_of([upload("a", 1950, 300, 200), upload("b", 1960, 300, 200)], [landscape, small])
  favor(edit album, "b")
  expect requests(album) == ["b 886x591", "a 886x591"]
}

test "a placed picture is asked for if it could move up and make room" {
  uploads = [upload("first", 1950, 900, 600), upload("second", 1960, 900, 600)]
  var album = album_of(uploads, [small, landscape])
  favor(edit album, "second")
  expect planner.fill(album, Search(album)).placements[0]?.upload.id == "second"
  expect requests(album) == ["second 1773x1182"]
}

test "the size that's asked for follows the booklet's standard" {
  var album = album_of([upload("tiny", 1950, 300, 200)])
  album.set_layout(Layout { standard: Standard { min_dpi: 600 }, frames: [landscape] })
  expect requests(album) == ["tiny 3544x2363"]
}

test "nobody is asked for a copy that's too large to upload" {
  var album = album_of([upload("strip", 1950, 2000, 10)])
  standard = Standard { min_dpi: 2_400, max_crop_percent: 99 }
  banner = Frame { page: 1, width_mm: 1_100, height_mm: 5 }
  album.set_layout(Layout { standard, frames: [banner] })
  expect requests(album) == []
}

// How many frames are filled, and how many of them by favorites.
fn score(album: Album) -> (Int, Int) {
  placed = planner.fill(album, Search(album)).placements
    .filter_map(it => album.photographs[try it?.photograph])
  (placed.size, placed.count(it => it.details.is_favorite))
}

fn with_copy(take album: Album, like: Upload, width: Int, height: Int) -> Album {
  var grown = album
  id = "{like.id} at {width}"
  grown.add(upload(id, 1900, width, height))
  grown.mark_as_copy(id, like.id)
  grown
}

// Adds the largest copy that has exactly the proportions of `like`, and at most this many pixels.
fn with_largest_copy(album: Album, like: Upload, most_pixels: Int = Int.max_value()) -> Album {
  common = like.pixels.width.gcd(like.pixels.height)
  (across, down) = (like.pixels.width / common, like.pixels.height / common)
  times = min((most_pixels / (across * down)).isqrt(), 100_000 / max(across, down))
  if times == 0 { album } else { with_copy(album, like, times * across, times * down) }
}

test "each copy that's asked for would help, and no other or smaller one would" (seed: u64) {
  for album in random_albums(seed) {
    found = wanted(album, Search(album))
    for at, photograph in album.photographs {
      request = found.first_where(it => it.photograph == at) else {
        for sent in photograph.copies {
          expect score(with_largest_copy(album, sent)) == score(album)
        }

        continue
      }

      NeededPixels { width, height } = request.needed
      expect score(with_copy(album, request.upload, width, height)) > score(album)
      for sent in photograph.copies {
        expect score(with_largest_copy(album, sent, width * height - 1)) == score(album)
      }
    }
  }
}
