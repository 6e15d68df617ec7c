import ./slow_model

const five_by_ten_inches = FrameSize { width_mm: 127, height_mm: 254 }
const square_inches = FrameSize { width_mm: 127, height_mm: 127 }

fn accepts(width: PixelCount, height: PixelCount, frame: FrameSize) -> Bool {
  Standard { min_dpi: 300, max_crop_percent: 20 }.accepts(Pixels { width, height }, frame)
}

test "exactly the required resolution is enough, and a pixel less isn't" {
  expect accepts(1500, 3000, five_by_ten_inches)
  expect not accepts(1499, 3000, five_by_ten_inches)
  expect not accepts(1500, 2999, five_by_ten_inches)
}

test "exactly the allowed share may be cropped, and a pixel more may not" {
  expect accepts(2000, 2500, square_inches) and accepts(2500, 2000, square_inches)
  expect not accepts(2000, 2501, square_inches) and not accepts(2501, 2000, square_inches)
}

test "a picture isn't turned on its side to fit" {
  expect not accepts(6000, 3000, five_by_ten_inches)
}

test "the crop is the middle of the picture" {
  expect crop_to(Pixels { width: 2500, height: 2000 }, square_inches)
    == Crop { left: 250, top: 0, width: 2000, height: 2000 }
  expect crop_to(Pixels { width: 1500, height: 3101 }, five_by_ten_inches)
    == Crop { left: 0, top: 50, width: 1500, height: 3000 }
}

test "the size that's needed keeps the picture's proportions" {
  expect Standard {}.size_needed(Pixels { width: 500, height: 400 }, square_inches)
    == NeededPixels { width: 1875, height: 1500 }
  expect Standard {}.size_needed(Pixels { width: 400, height: 500 }, square_inches)
    == NeededPixels { width: 1500, height: 1875 }
}

test "the resolution that's reported agrees with the verdict" (
  standard: Standard,
  pixels: Pixels,
  frame: FrameSize,
) {
  expect standard.is_sharp(pixels, frame) == (dpi_in(pixels, frame) >= standard.min_dpi)
  expect dpi_in(pixels, frame) == slow_model.printed_dpi(pixels, frame)
  expect standard.accepts(pixels, frame) == slow_model.looks_good(standard, pixels, frame)
}

test "a copy of just the size that's needed is accepted, even at the crop limit" {
  frame = FrameSize { width_mm: 100, height_mm: 100 }
  tiny = each(Pixels { width: 500, height: 400 }, Pixels { width: 400, height: 500 })
  needed = Standard {}.size_needed(tiny, frame)
  expect accepts(needed.width, needed.height, frame)
}

test "if nothing may be cropped, the size that's needed has exactly the frame's proportions" {
  frame = FrameSize { width_mm: 100, height_mm: 70 }
  expect Standard { max_crop_percent: 0 }.size_needed(Pixels { width: 100, height: 70 }, frame)
    == NeededPixels { width: 1190, height: 833 }
}
