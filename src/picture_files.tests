import random
import ./sample_files { jpeg, png, random_jpeg, random_tiff, tiff }

// Go's and Java's libraries wrote these. The TIFF is big-endian.
const real_jpeg: [u8] = embed "samples/six_by_four.jpg"
const real_png: [u8] = embed "samples/six_by_four.png"
const real_tiff: [u8] = embed "samples/six_by_four.tif"

test "another program's files are measured" {
  pixels = Pixels { width: 6, height: 4 }
  expect measure(real_jpeg) == Measured { format: :jpeg, pixels, orientation: 1 }
  expect measure(real_png) == Measured { format: :png, pixels, orientation: 1 }
  expect measure(real_tiff) == Measured { format: :tiff, pixels, orientation: 1 }
}

test "a picture that's stored on its side is measured upright" {
  orientation = each(1..=8)
  exif = tiff(160, 120, orientation)  // The size in Exif data is often out of date.
  measured =
    measure(each(jpeg(400, 300, exif: exif), png(400, 300, exif), tiff(400, 300, orientation)))
  expect measured.orientation == orientation
  expect measured.pixels.width == if orientation is 5..=8 { 300 } else { 400 }
  expect measured.pixels.height == 700 - measured.pixels.width
}

test "a thumbnail inside a JPEG isn't taken for the picture, or for its end" {
  file = jpeg(4000, 3000, exif: concat([tiff(1, 1), jpeg(160, 120)]))
  expect measure(file).pixels == Pixels { width: 4000, height: 3000 }
  expect measure(file[..file.size - 2]) fails :damaged
}

test "data after a JPEG's end is allowed" {
  expect measure(concat([jpeg(40, 30), "a video"])).pixels.width == 40
}

test "a JPEG that's cut short can't borrow the end of one that follows it" {
  file = jpeg(4000, 3000)
  expect measure(concat([file[..file.size - 4], jpeg(160, 120)])) fails :damaged
}

test "a file that's cut short anywhere is refused" {
  file = each(copy real_jpeg, copy real_png, copy real_tiff, tiff(40, 30))
  for size in 8..file.size { expect measure(file[..size]) fails :damaged }
}

test "however a JPEG is laid out, it's accepted only if it's whole, whatever follows it" (
  seed: u64,
  video: List<u8>,
) {
  var rng = random.new(seed)
  file = random_jpeg(edit rng, 40, 30)
  for after in [video, copy file[..file.size - 1]] {
    expect measure(concat([file, after])).pixels == Pixels { width: 40, height: 30 }
  }

  expect measure(file).pixels == Pixels { width: 40, height: 30 }
  for size in 3..file.size { expect measure(file[..size]) fails :damaged }
}

// This is in libtiff's order: the pixels, then the directory, and then its long values.
const palette_last: [u8] = embed "samples/palette_last.tif"

test "a TIFF that has its pixels, but has lost the end of its palette, is refused" {
  expect measure(palette_last).pixels == Pixels { width: 6, height: 4 }
  expect measure(palette_last[..palette_last.size - 20]) fails :damaged
}

test "however a TIFF is laid out, it's accepted only if it's whole" (seed: u64) {
  var rng = random.new(seed)
  file = random_tiff(edit rng, 40, 30)
  expect measure(file).pixels == Pixels { width: 40, height: 30 }
  for size in 8..file.size { expect measure(file[..size]) fails :damaged }
}

test "a TIFF field of an unknown type is skipped" {
  var file = copy palette_last
  file[132] = 99  // This is the palette's type.
  expect measure(file[..146]).pixels == Pixels { width: 6, height: 4 }
}

test "other files, and impossible sizes, are refused" {
  expect measure(each("", "GIF89a", "%PDF-1.7")) fails :unknown_format
  expect measure(each(jpeg(0, 30), png(40, 0), tiff(0, 0))) fails :damaged
  expect measure(png(100_000, 100_000)).pixels.width == 100_000
  expect measure(each(png(100_001, 1), tiff(1, 4_000_000_000))) fails :too_many_pixels
}

test "no damage to a file causes a panic" (edits: List<(u16, u8)>) {
  var file = each(jpeg(40, 30, exif: tiff(1, 1, 6)), png(40, 30, tiff(1, 1, 6)), copy real_tiff)
  for (at, byte) in edits { file[Int(at) % file.size] = byte }
  _ = measure(file) catch _ { return }
}
