// Which photographs are worth a relative's search for a larger copy.
import ./album { Album, Upload }
import ./planner { Search }
import ./printing { FrameSize, NeededPixels }
import ./priority

// A copy like `upload`, but of the `needed` size, would fill one more frame or bring in one more
// favorite. `photograph` is a position in the album's list.
pub data BetterCopy { photograph: Size, upload: Upload, needed: NeededPixels }

// A copy of this size, if it can be uploaded, meets this booklet's standard at a size that one of
// its frames offers.
spec fn would_print(album: Album, needed: NeededPixels) -> Bool {
  if needed.as_upload() is some(pixels) {
    any frame in album.layout.frames {
      any size in frame.sizes() { album.layout.standard.accepts(pixels, size) }
    }
  }
}

// The favorites come first, and then the rest, each in life order.
pub fn wanted(album: Album, search: Search) -> List<BetterCopy> {
  claim every better in result {
    better.needed.as_upload() is not none and would_print(album, better.needed)
  }

  var found = List<BetterCopy>()
  for photograph, frames in search.timeline.gainful_hopes(priority.real_gain) {
    better =
      smallest_for(album, photograph, frames) else panic("a hope is a frame of the right shape")
    if better.needed.as_upload() is not none { found.push(better) }
  }

  found.sorted_by(it => {
    details = album.photographs[it.photograph].details
    (not details.is_favorite, details.year, it.photograph)
  })
}

// The least that's needed for any size of these frames, or none if no copy has the shape for one.
pub fn smallest_for(album: Album, photograph: Size, frames: [Int]) -> BetterCopy? {
  claim if result is some(better) {
    better.photograph == photograph and would_print(album, better.needed)
  }

  standard = album.layout.standard
  sizes = frames.flat_map(at => album.layout.frames[at].sizes())
  var smallest: (Upload, NeededPixels)? = none
  for upload in album.photographs[photograph].copies {
    needed = sizes
        .filter(size => standard.suits_shape(upload.pixels, size))
        .map(size => standard.size_needed(upload.pixels, size))
        .min_by(difficulty)
      else continue
    if smallest is some((_, least)) and difficulty(least) <= difficulty(needed) { continue }
    smallest = (upload, needed)
  }

  (upload, needed) = try smallest
  BetterCopy { photograph, upload, needed }
}

// A size that's too large to upload comes last, even if it's a narrow one of few pixels.
fn difficulty(size: NeededPixels) -> (Bool, Int) {
  (size.as_upload() is none, size.width * size.height)
}
