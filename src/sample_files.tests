// Picture files for tests. Their headers are real, and their pixels are whatever they're given.
import random

fn jpeg_segment(marker: u8, contents: [u8]) -> List<u8> {
  concat([[0xFF, marker], u16(contents.size + 2).be_bytes(), contents])
}

fn jpeg_frame(width: Int, height: Int) -> List<u8> {
  jpeg_segment(0xC2, concat([[8], u16(height).be_bytes(), u16(width).be_bytes(), [1, 1, 17, 0]]))
}

pub fn jpeg(width: Int, height: Int, pixels: Str = "pixels", exif: [u8] = []) -> List<u8> {
  concat([
    [0xFF, 0xD8],
    jpeg_segment(0xE1, concat(["Exif", [0, 0], exif])),
    jpeg_segment(0xC4, "a table, and not a frame"),
    jpeg_frame(width, height),
    jpeg_segment(0xDA, [1, 1, 0, 0, 63, 0]),
    pixels,
    [0xFF, 0xD9],
  ])
}

// A progressive JPEG with two scans of 50 bytes, and a comment between them.
pub fn jpeg_with_comment(width: Int, height: Int, comment: [u8]) -> List<u8> {
  scan = "pixel".repeat(10)
  one_scan = jpeg(width, height, scan)
  concat([
    one_scan[..one_scan.size - 2],
    jpeg_segment(0xFE, comment),
    jpeg_segment(0xDA, [1, 1, 0, 1, 63, 0]),
    scan,
    [0xFF, 0xD9],
  ])
}

// Most of these bytes look like part of a marker.
fn marker_like_bytes(edit rng: random.Rng) -> List<u8> {
  choices: [u8] = [0xFF, 0xFF, 0xFF, 0xD9, 0xD9, 0xD8, 0xDA, 0xFE, 0, u8(rng.below(256))]
  List.filled_by(rng.below(8), _ => choices[rng.below(choices.size)])
}

// Any marker may be padded.
fn jpeg_padding(edit rng: random.Rng) -> List<u8> { List.filled(rng.below(3), u8(0xFF)) }

// A few tables, comments or applications' segments.
fn random_jpeg_segments(edit rng: random.Rng) -> List<u8> {
  markers: [u8] = [0xC4, 0xCC, 0xDB, 0xDC, 0xDD, 0xE0, 0xE1, 0xEF, 0xFE]
  var bytes = List<u8>()
  for _ in 0..rng.below(3) {
    bytes.extend(jpeg_padding(edit rng))
    bytes.extend(jpeg_segment(markers[rng.below(markers.size)], marker_like_bytes(edit rng)))
  }

  bytes
}

// A scan's pixels have a zero after each FF, and may have restart markers among them.
fn random_jpeg_scan(edit rng: random.Rng) -> List<u8> {
  var bytes = jpeg_segment(0xDA, marker_like_bytes(edit rng))
  for _ in 0..rng.below(4) {
    for byte in marker_like_bytes(edit rng) {
      bytes.push(byte)
      if byte == 0xFF { bytes.push(0) }
    }

    if rng.below(2) == 0 {
      bytes.extend(jpeg_padding(edit rng))
      bytes.extend([0xFF, u8(0xD0 + rng.below(8))])
    }
  }

  bytes
}

// A JPEG of up to four scans, with other segments before, between and after them.
pub fn random_jpeg(edit rng: random.Rng, width: Int, height: Int) -> List<u8> {
  var file = concat([[0xFF, 0xD8], random_jpeg_segments(edit rng), jpeg_frame(width, height)])
  for _ in 0..rng.between(1, 4) {
    file.extend(random_jpeg_segments(edit rng))
    file.extend(random_jpeg_scan(edit rng))
  }

  file.extend(random_jpeg_segments(edit rng))
  concat([file, jpeg_padding(edit rng), [0xFF, 0xD9]])
}

fn png_chunk(name: Str, contents: [u8]) -> List<u8> {
  concat([u32(contents.size).be_bytes(), name, contents, [0, 0, 0, 0]])
}

pub fn png(width: Int, height: Int, exif: [u8] = []) -> List<u8> {
  concat([
    [0x89, 'P', 'N', 'G', '\r', '\n', 0x1A, '\n'],
    png_chunk("IHDR", concat([u32(width).be_bytes(), u32(height).be_bytes(), [8, 0, 0, 0, 0]])),
    png_chunk("eXIf", exif),
    png_chunk("IDAT", "pixels"),
    png_chunk("IEND", []),
  ])
}

// A little-endian TIFF, which also serves as Exif data.
pub fn tiff(width: Int, height: Int, orientation: Int = 1) -> List<u8> {
  fields = [(256, width), (257, height), (273, 74), (274, orientation), (279, 6)]
  var file: List<u8> = ['I', 'I', 42, 0, 8, 0, 0, 0, 5, 0]
  for (tag, value) in fields {
    file.put_le16(u16(tag))
    file.extend([4, 0, 1, 0, 0, 0])
    file.put_le32(u32(value))
  }

  concat([file, [0, 0, 0, 0], "pixels"])
}

// The bytes in one value of each type, from TIFF 6.0's BYTE, whose code is 1, to its DOUBLE.
const tiff_type_sizes: [Int] = [1, 1, 2, 4, 8, 1, 1, 2, 4, 8, 4, 8]

// A little-endian TIFF with a few extra fields of any type. Its directory, its pixels and those
// fields' values come in any order.
pub fn random_tiff(edit rng: random.Rng, width: Int, height: Int) -> List<u8> {
  // Each is a type and a count.
  extras = List.filled_by(rng.below(4), _ => (rng.between(1, tiff_type_sizes.size), rng.below(7)))
  value_sizes = extras.map(((kind, count)) => tiff_type_sizes[kind - 1] * count)

  // The parts are the directory, the pixels, and each value that doesn't fit in its entry.
  var sizes: List<Int> = [2 + 12 * (4 + extras.size) + 4, 6]
  sizes.extend(value_sizes.map(size => if size <= 4 { 0 } else { size }))
  var order = List.filled_by(sizes.size, at => at), starts = List.filled(sizes.size, 0), end = 8
  rng.shuffle(edit order)
  for at in order {
    starts[at] = end
    end += sizes[at]
  }

  var entries: List<(Int, Int, Int, Int)> = [
    (256, 4, 1, width),
    (257, 4, 1, height),
    (273, 4, 1, starts[1]),
    (279, 4, 1, sizes[1]),
  ]
  for at, (kind, count) in extras {
    value = if value_sizes[at] <= 4 { 0xFFFF_FFFF } else { starts[2 + at] }
    entries.push((40_000 + at, kind, count, value))
  }

  var file: List<u8> = ['I', 'I', 42, 0]
  file.put_le32(u32(starts[0]))
  file.grow_to(starts[0], 0)
  file.put_le16(u16(entries.size))
  for (tag, kind, count, value) in entries {
    for number in [tag, kind] { file.put_le16(u16(number)) }
    for number in [count, value] { file.put_le32(u32(number)) }
  }

  file.grow_to(end, 0)
  file
}
