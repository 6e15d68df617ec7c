import random
import ./sample_albums { album_of, favor, landscape, random_album, small, upload }

fn requests(album: Album) -> List<Text> {
  wanted(album, Search(album)).map(it => "{it.upload.id} {it.needed.width}x{it.needed.height}")
}

test "a larger copy is asked for only if it would fill a frame or bring in a favorite" {
  uploads = [upload("scan", 1950), upload("tiny", 1960, 300, 200), upload("tall", 1970, 200, 300)]
  expect requests(album_of(uploads, [landscape, landscape])) == ["tiny 1773x1182"]

  var album = album_of(uploads, [landscape])
  expect requests(album) == []
  favor(edit album, "tiny")
  expect requests(album) == ["tiny 1773x1182"]
}

test "the smallest size that would help is asked for, and favorites come first" {
  var album =
    album_of([upload("a", 1950, 300, 200), upload("b", 1960, 300, 200)], [landscape, small])
  favor(edit album, "b")
  expect requests(album) == ["b 886x591", "a 886x591"]
}

test "a placed picture is asked for if it could move up and make room" {
  uploads = [upload("first", 1950, 900, 600), upload("second", 1960, 900, 600)]
  var album = album_of(uploads, [small, landscape])
  favor(edit album, "second")
  expect planner.fill(album, Search(album)).placements[0]?.upload.id == "second"
  expect requests(album) == ["second 1773x1182"]
}

// How many frames are filled, and how many of them by favorites.
fn score(album: Album) -> (Int, Int) {
  placed = planner.fill(album, Search(album)).placements
    .filter_map(it => album.photographs[try it?.photograph])
  (placed.size, placed.count(it => it.details.is_favorite))
}

fn with_copy(take album: Album, like: Upload, width: Int, height: Int) -> Album {
  var grown = album
  id = "{like.id} at {width}"
  grown.add(upload(id, 1900, width, height))
  grown.mark_as_copy(id, like.id)
  grown
}

test "each copy that's asked for would help, and no other would" (seed: u64) {
  var rng = random.new(seed)
  album = random_album(edit rng)
  found = wanted(album, Search(album))
  for at, photograph in album.photographs {
    if found.first_where(it => it.photograph == at) is some(request) {
      expect score(with_copy(album, request.upload, request.needed.width, request.needed.height))
        > score(album)
      continue
    }

    for sent in photograph.copies {
      expect score(with_copy(album, sent, 10 * sent.pixels.width, 10 * sent.pixels.height))
        == score(album)
    }
  }
}
