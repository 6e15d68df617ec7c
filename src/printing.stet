// Whether a picture prints well in a frame. A picture always fills its frame, so whatever sticks
// out on one axis is cropped, equally from both ends.
import json { Json }

pub const max_pixels_across = 100_000

pub type PixelCount = Int where 1 <= it <= max_pixels_across
pub type Millimeters = Int where 1 <= it <= 2_000
pub type PageNumber = Int where 1 <= it <= 1_000
pub type Dpi = Int where 1 <= it <= 2_400
pub type CropPercent = Int where 0 <= it <= 99

// A picture's size when it's upright.
pub data Pixels is Json { width: PixelCount, height: PixelCount }

// A size at which a frame can be printed.
pub data FrameSize is Json { width_mm: Millimeters, height_mm: Millimeters }

pub type OtherSizes = List<FrameSize> where it.size <= 3, "must be at most three sizes"

// The width and height are its main size. The others are in the organizer's order of preference.
pub data Frame is Json {
  page: PageNumber,
  width_mm: Millimeters,
  height_mm: Millimeters,
  other_sizes: OtherSizes = [],
}
  where every at, size in other_sizes {
    size != FrameSize { width_mm, height_mm } and not other_sizes[..at].has(size)
  }, "can't offer the same size twice"

pub fn Frame.main_size(self) -> FrameSize {
  FrameSize { width_mm: @width_mm, height_mm: @height_mm }
}

// All that it offers, from the most preferred down.
pub fn Frame.sizes(self) -> List<FrameSize> { [@main_size()] + @other_sizes }

pub fn Frame.offers(self, size: FrameSize) -> Bool {
  size == @main_size() or @other_sizes.has(size)
}

// What the printer requires of every picture. The crop is a share of the picture's area.
pub data Standard is Json { min_dpi: Dpi = 300, max_crop_percent: CropPercent = 20 }

// The part of the upright picture that's printed, in pixels from its top left corner.
pub data Crop is Json { left: Int, top: Int, width: PixelCount, height: PixelCount }

// A size that a picture should have, which may be more than any upload has.
pub data NeededPixels is Json { width: Int, height: Int }

// This is none if a picture of that size would be too large to upload.
pub fn NeededPixels.as_upload(self) -> Pixels? {
  claim (result is not none) == (1 <= @width <= 100_000 and 1 <= @height <= 100_000)
  claim if result is some(pixels) { pixels.width == @width and pixels.height == @height }

  Pixels { width: try PixelCount.of(@width), height: try PixelCount.of(@height) }
}

// An inch is 25.4 mm.
fn pixels_to_span(length: Millimeters, dpi: Dpi) -> Int { (length * dpi * 10).ceil_div(254) }

pub fn Standard.is_sharp(self, pixels: Pixels, size: FrameSize) -> Bool {
  pixels.width >= pixels_to_span(size.width_mm, @min_dpi)
    and pixels.height >= pixels_to_span(size.height_mm, @min_dpi)
}

// This depends on the picture's proportions alone, so a larger copy gets the same answer.
pub fn Standard.suits_shape(self, pixels: Pixels, size: FrameSize) -> Bool {
  (across, down) = (pixels.width * size.height_mm, pixels.height * size.width_mm)
  100 * min(across, down) >= (100 - @max_crop_percent) * max(across, down)
}

pub fn Standard.accepts(self, pixels: Pixels, size: FrameSize) -> Bool {
  // What the reader of the booklet sees, in terms of the pixels that reach the paper.
  claim if result { prints_well(self, pixels, size, crop_to(pixels, size)) }

  if not (@is_sharp(pixels, size) and @suits_shape(pixels, size)) { return false }

  spec crop = crop_to(pixels, size)
  if pixels.width * size.height_mm > pixels.height * size.width_mm {
    proof cut_side_prints_well(
      self, pixels.width, crop.width, pixels.height, size.width_mm, size.height_mm,
    )
  } else {
    proof cut_side_prints_well(
      self, pixels.height, crop.height, pixels.width, size.height_mm, size.width_mm,
    )
  }

  true
}

// One side of a picture is cut from `side` to `kept` pixels, and the other is left `whole`.
proof fn cut_side_prints_well(
  standard: Standard,
  side: Int,
  kept: Int,
  whole: Int,
  side_mm: Int,
  whole_mm: Int,
) {
  require side > 0, whole > 0, side_mm > 0, whole_mm > 0
  require kept * whole_mm >= whole * side_mm
  require whole * 254 >= standard.min_dpi * whole_mm * 10
  require 100 * whole * side_mm >= (100 - standard.max_crop_percent) * side * whole_mm
  claim kept * 254 >= standard.min_dpi * side_mm * 10
  claim (side * whole - kept * whole) * 100 <= standard.max_crop_percent * side * whole
}

// The crop is a true part of the picture, has enough pixels for each inch of the frame in both
// directions, and leaves out no more than is allowed.
pub spec fn prints_well(standard: Standard, pixels: Pixels, size: FrameSize, crop: Crop) -> Bool {
  whole = pixels.width * pixels.height
  is_inside(crop, pixels)
    and fills_frame(crop, pixels, size)
    and crop.width * 254 >= standard.min_dpi * size.width_mm * 10
    and crop.height * 254 >= standard.min_dpi * size.height_mm * 10
    and (whole - crop.width * crop.height) * 100 <= standard.max_crop_percent * whole
}

spec fn is_inside(crop: Crop, pixels: Pixels) -> Bool {
  0 <= crop.left
    and crop.left + crop.width <= pixels.width
    and 0 <= crop.top
    and crop.top + crop.height <= pixels.height
}

// Nobody's face is stretched: one side is whole, and the other is true to within a pixel.
spec fn fills_frame(crop: Crop, pixels: Pixels, size: FrameSize) -> Bool {
  excess = crop.width * size.height_mm - crop.height * size.width_mm
  (crop.height == pixels.height and 0 <= excess < size.height_mm)
    or (crop.width == pixels.width and 0 <= -excess < size.width_mm)
}

// The middle of the picture, in the frame's proportions. A pixel that's partly inside is kept.
pub fn crop_to(pixels: Pixels, size: FrameSize) -> Crop {
  claim is_inside(result, pixels) and fills_frame(result, pixels, size)

  (across, down) = (pixels.width * size.height_mm, pixels.height * size.width_mm)
  if across > down {
    width = down.ceil_div(size.height_mm)
    Crop { left: (pixels.width - width) / 2, top: 0, width, height: pixels.height }
  } else {
    height = across.ceil_div(size.width_mm)
    Crop { left: 0, top: (pixels.height - height) / 2, width: pixels.width, height }
  }
}

// The resolution at which the picture prints in the frame, rounded down.
pub fn dpi_in(pixels: Pixels, size: FrameSize) -> Int {
  min(pixels.width * 254 / (size.width_mm * 10), pixels.height * 254 / (size.height_mm * 10))
}

// How large a copy of the same proportions has to be to print well in the frame.
pub fn Standard.size_needed(self, pixels: Pixels, size: FrameSize) -> NeededPixels {
  claim result.width * 254 >= @min_dpi * size.width_mm * 10
  claim result.height * 254 >= @min_dpi * size.height_mm * 10

  // Nobody is sent to find a copy that would then be refused.
  claim if @suits_shape(pixels, size) and result.as_upload() is some(found) {
    @accepts(found, size)
  }

  (width, height) =
    (pixels_to_span(size.width_mm, @min_dpi), pixels_to_span(size.height_mm, @min_dpi))

  // The side that's cropped is rounded down, since one more pixel there could be too much to crop.
  rounded = NeededPixels {
    width: max(width, height * pixels.width / pixels.height),
    height: max(height, width * pixels.height / pixels.width),
  }

  larger = rounded.as_upload() else return rounded
  if @suits_shape(larger, size) { return rounded }

  // Less than a pixel may be cropped, so the proportions have to be exact.
  common = pixels.width.gcd(pixels.height)
  (across, down) = (pixels.width / common, pixels.height / common)
  times = max(width.ceil_div(across), height.ceil_div(down))
  proof shape_is_kept(self, size, across, down, common, times)
  NeededPixels { width: times * across, height: times * down }
}

// If one multiple of some proportions suits a frame, then so does any other.
proof fn shape_is_kept(
  standard: Standard,
  size: FrameSize,
  across: Int,
  down: Int,
  one: Int,
  other: Int,
) {
  require across > 0, down > 0, one > 0, other > 0
  claim if keeps_enough(standard, one * across * size.height_mm, one * down * size.width_mm) {
    keeps_enough(standard, other * across * size.height_mm, other * down * size.width_mm)
  }
}

spec fn keeps_enough(standard: Standard, across: Int, down: Int) -> Bool {
  100 * across >= (100 - standard.max_crop_percent) * down
    and 100 * down >= (100 - standard.max_crop_percent) * across
}
