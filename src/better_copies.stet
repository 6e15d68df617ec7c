// Which photographs are worth a relative's search for a larger copy.
import ./album { Album, Upload }
import ./plan { keeps_the_rules, Placement, Plan }
import ./planner { Search }
import ./printing { FrameSize, NeededPixels }
import ./priority

// What a larger copy would do: fill one more frame or bring in one more favorite, or else let a
// picture that's placed take its frame's main size.
pub type Help = include | main_size

// A copy like `upload`, but of the `needed` size, is wanted. `photograph` is a position in the
// album's list.
pub data BetterCopy { photograph: Size, upload: Upload, needed: NeededPixels, helps: Help }

// A copy of this size, if it can be uploaded, meets this booklet's standard at a size that one of
// its frames offers.
spec fn would_print(album: Album, needed: NeededPixels) -> Bool {
  if needed.as_upload() is some(pixels) {
    any frame in album.layout.frames {
      any size in frame.sizes() { album.layout.standard.accepts(pixels, size) }
    }
  }
}

// The request is for a copy of a photograph that isn't set aside.
spec fn may_ask_for(album: Album, better: BetterCopy) -> Bool {
  album.photographs.get(better.photograph) is some(photograph)
    and photograph.copies.has(better.upload)
    and not photograph.is_set_aside()
}

// The copy may be asked for, could be uploaded, and would then print well.
spec fn is_worth_finding(album: Album, better: BetterCopy) -> Bool {
  may_ask_for(album, better)
    and better.needed.as_upload() is not none
    and would_print(album, better.needed)
}

pub fn wanted(album: Album, search: Search) -> List<BetterCopy> {
  claim every better in result { is_worth_finding(album, better) }

  first = to_include(album, search)
  then = for_main_sizes(album, planner.fill(album, search))
  first + then.filter(later => first.all(it => it.photograph != later.photograph))
}

// The favorites come first, and then the rest, each in life order.
fn to_include(album: Album, search: Search) -> List<BetterCopy> {
  claim every better in result { is_worth_finding(album, better) }

  var found = List<BetterCopy>()
  for photograph, frames in search.timeline.gainful_hopes(priority.real_gain) {
    if album.photographs[photograph].is_set_aside() {
      panic("a photograph that's set aside is no candidate, so it has no hopes")
    }

    (upload, needed) =
      smallest_for(album, photograph, frames) else panic("a hope is a frame of the right shape")
    if needed.as_upload() is none { continue }
    found.push(BetterCopy { photograph, upload, needed, helps: :include })
  }

  found.sorted_by(it => {
    photograph = album.photographs[it.photograph]
    (not photograph.is_favorite(), photograph.details.year, it.photograph)
  })
}

// These are in the order of their frames.
fn for_main_sizes(album: Album, plan: Plan) -> List<BetterCopy> {
  claim every better in result {
    better.needed.as_upload() is some(pixels) and any at, frame in album.layout.frames {
      plan.placements.get(at) is some(some(placed))
        and placed.photograph == better.photograph
        and placed.size != frame.main_size()
        and not album.locks.has(at)
        and album.layout.standard.accepts(pixels, frame.main_size())
    }
  }

  claim if keeps_the_rules(album, plan.placements) {
    every better in result { may_ask_for(album, better) }
  }

  var found = List<BetterCopy>()
  for at, frame in album.layout.frames {
    Placement { photograph, size, .. } = plan.placements[at] else continue
    if size == frame.main_size() or album.locks.has(at) { continue }
    (upload, needed) = smallest_at(album, photograph, [frame.main_size()]) else continue
    if needed.as_upload() is none { continue }
    found.push(BetterCopy { photograph, upload, needed, helps: :main_size })
  }

  found
}

// The least that's needed for any size of these frames, or none if no copy has the shape for one.
pub fn smallest_for(album: Album, photograph: Size, frames: [Int]) -> (Upload, NeededPixels)? {
  claim if result is some((_, needed)) { would_print(album, needed) }
  claim if result is some((upload, _)) { album.photographs[photograph].copies.has(upload) }

  smallest_at(album, photograph, frames.flat_map(at => album.layout.frames[at].sizes()))
}

// The copy that needs the least to print well at any of these sizes, and what it needs.
fn smallest_at(album: Album, photograph: Size, sizes: [FrameSize]) -> (Upload, NeededPixels)? {
  claim if result is some((_, needed)) and needed.as_upload() is some(pixels) {
    any size in sizes { album.layout.standard.accepts(pixels, size) }
  }

  claim if result is some((upload, _)) { album.photographs[photograph].copies.has(upload) }

  standard = album.layout.standard
  var smallest: (Upload, NeededPixels)? = none
  for upload in album.photographs[photograph].copies {
    needed = sizes
        .filter(size => standard.suits_shape(upload.pixels, size))
        .map(size => standard.size_needed(upload.pixels, size))
        .min_by(difficulty)
      else continue
    if smallest is some((_, least)) and difficulty(least) <= difficulty(needed) { continue }
    smallest = (upload, needed)
  }

  smallest
}

// A size that's too large to upload comes last, even if it's a narrow one of few pixels.
fn difficulty(size: NeededPixels) -> (Bool, Int) {
  (size.as_upload() is none, size.width * size.height)
}
