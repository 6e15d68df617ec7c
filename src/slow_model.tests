// A slow model, written from the brief. It mustn't call the code that it's compared with.
import ./album { Album }
import ./printing { Frame, FrameSize, Pixels, Standard }

// A picture is scaled until it covers the frame. It then has this many pixels in this many mm.
fn scale(pixels: Pixels, size: FrameSize) -> (Int, Int) {
  if pixels.width * size.height_mm <= pixels.height * size.width_mm {
    (pixels.width, size.width_mm)
  } else {
    (pixels.height, size.height_mm)
  }
}

// Rounded down.
pub fn printed_dpi(pixels: Pixels, size: FrameSize) -> Int {
  (dots, mm) = scale(pixels, size)
  dots * 254 / (mm * 10)
}

pub fn shows_enough(standard: Standard, pixels: Pixels, size: FrameSize) -> Bool {
  (dots, mm) = scale(pixels, size)
  shown = (size.width_mm * dots) * (size.height_mm * dots)
  whole = (pixels.width * mm) * (pixels.height * mm)
  100 * (whole - shown) <= standard.max_crop_percent * whole
}

pub fn looks_good(standard: Standard, pixels: Pixels, size: FrameSize) -> Bool {
  printed_dpi(pixels, size) >= standard.min_dpi and shows_enough(standard, pixels, size)
}

// The main size comes first.
pub fn sizes_of(frame: Frame) -> List<FrameSize> {
  [FrameSize { width_mm: frame.width_mm, height_mm: frame.height_mm }] + frame.other_sizes
}

// The most frames that can be filled from `at` on, then the most favorites, and then the most
// pictures at their frame's main size, or none if the locks can't be kept.
pub fn best_score(
  album: Album,
  at: Int = 0,
  used: [Int] = [],
  earliest: Int = 0,
) -> (Int, Int, Int)? {
  frame = album.layout.frames.get(at) else return (0, 0, 0)
  (lock, sizes) = (album.locks.get(at), sizes_of(frame))
  var best = if lock is none { best_score(album, at + 1, used, earliest) } else { none }
  for position, photograph in album.photographs {
    if photograph.is_set_aside() { continue }
    allowed = sizes.filter(
      size => (lock?.size else size) == size and photograph.copies.any(it => {
        looks_good(album.layout.standard, it.pixels, size) and (lock?.upload else it.id) == it.id
      })
    )

    year = if lock?.ignores_date == true { earliest } else { photograph.details.year }
    if used.has(position) or allowed.is_empty() or year < earliest { continue }
    (frames, favorites, mains) = best_score(album, at + 1, used + [position], year) else continue
    score = (
      frames + 1,
      favorites + if photograph.is_favorite() { 1 } else { 0 },
      mains + if allowed.has(sizes[0]) { 1 } else { 0 },
    )
    best = max(best else score, score)
  }

  best
}

// `chosen` has the position of each frame's photograph.
pub fn is_in_date_order(album: Album, chosen: [Int?]) -> Bool {
  var years = List<Int>()
  for at, slot in chosen {
    if album.locks.get(at)?.ignores_date == true { continue }
    years.push(album.photographs[slot else continue].details.year)
  }

  years.is_sorted()
}

// The positions of the photographs that are in no frame, and aren't set aside.
pub fn unused(album: Album, chosen: [Int?]) -> List<Int> {
  List
    .filled_by(album.photographs.size, position => position)
    .filter(position => not chosen.has(position) and not album.photographs[position].is_set_aside())
}

// How well a photograph would do in a frame: whether it's a favorite, and then whether it has the
// main size. It's none if it can't go there.
pub fn merit(album: Album, position: Int, at: Int) -> (Bool, Bool)? {
  photograph = album.photographs[position]
  choice = try sizes_of(album.layout.frames[at]).find_where(
    size => photograph.copies.any(it => looks_good(album.layout.standard, it.pixels, size))
  )
  (photograph.is_favorite(), choice == 0)
}

// How many frames this photograph's branch has.
pub fn share_of(album: Album, chosen: [Int?], position: Int) -> Int {
  branches = album.photographs.map(it => it.details.branch.trim().lower_ascii())
  chosen.count(slot => slot is some(placed) and branches[placed] == branches[position])
}
