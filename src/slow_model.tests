// A slow model, written from the brief. It mustn't call the code that it's compared with.
import ./album { Album }
import ./printing { FrameSize, Pixels, Standard }

// A picture is scaled until it covers the frame. It then has this many pixels in this many mm.
fn scale(pixels: Pixels, size: FrameSize) -> (Int, Int) {
  if pixels.width * size.height_mm <= pixels.height * size.width_mm {
    (pixels.width, size.width_mm)
  } else {
    (pixels.height, size.height_mm)
  }
}

// Rounded down.
pub fn printed_dpi(pixels: Pixels, size: FrameSize) -> Int {
  (dots, mm) = scale(pixels, size)
  dots * 254 / (mm * 10)
}

pub fn shows_enough(standard: Standard, pixels: Pixels, size: FrameSize) -> Bool {
  (dots, mm) = scale(pixels, size)
  shown = (size.width_mm * dots) * (size.height_mm * dots)
  whole = (pixels.width * mm) * (pixels.height * mm)
  100 * (whole - shown) <= standard.max_crop_percent * whole
}

pub fn looks_good(standard: Standard, pixels: Pixels, size: FrameSize) -> Bool {
  printed_dpi(pixels, size) >= standard.min_dpi and shows_enough(standard, pixels, size)
}

// The most frames that can be filled from `at` on, and then the most favorites, or none if the
// locks can't be kept.
pub fn best_score(album: Album, at: Int = 0, used: [Int] = [], earliest: Int = 0) -> (Int, Int)? {
  frame = album.layout.frames.get(at) else return (0, 0)
  lock = album.locks.get(at)
  var best = if lock is none { best_score(album, at + 1, used, earliest) } else { none }
  for id, photograph in album.photographs {
    is_allowed = photograph.copies.any(it => {
      looks_good(album.layout.standard, it.pixels, frame.main_size())
        and (lock?.upload else it.id) == it.id
    })

    year = if lock?.ignores_date == true { earliest } else { photograph.details.year }
    if used.has(id) or not is_allowed or year < earliest { continue }
    (frames, favorites) = best_score(album, at + 1, used + [id], year) else continue
    score = (frames + 1, favorites + if photograph.details.is_favorite { 1 } else { 0 })
    best = max(best else score, score)
  }

  best
}
