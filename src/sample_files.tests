// Picture files for tests. Their headers are real, and their pixels are whatever they're given.

fn jpeg_segment(marker: u8, contents: [u8]) -> List<u8> {
  concat([[0xFF, marker], u16(contents.size + 2).be_bytes(), contents])
}

pub fn jpeg(width: Int, height: Int, pixels: Str = "pixels", exif: [u8] = []) -> List<u8> {
  concat([
    [0xFF, 0xD8],
    jpeg_segment(0xE1, concat(["Exif", [0, 0], exif])),
    jpeg_segment(0xC4, "a table, and not a frame"),
    jpeg_segment(0xC2, concat([[8], u16(height).be_bytes(), u16(width).be_bytes(), [1, 1, 17, 0]])),
    jpeg_segment(0xDA, [1, 1, 0, 0, 63, 0]),
    pixels,
    [0xFF, 0xD9],
  ])
}

fn png_chunk(name: Str, contents: [u8]) -> List<u8> {
  concat([u32(contents.size).be_bytes(), name, contents, [0, 0, 0, 0]])
}

pub fn png(width: Int, height: Int, exif: [u8] = []) -> List<u8> {
  concat([
    [0x89, 'P', 'N', 'G', '\r', '\n', 0x1A, '\n'],
    png_chunk("IHDR", concat([u32(width).be_bytes(), u32(height).be_bytes(), [8, 0, 0, 0, 0]])),
    png_chunk("eXIf", exif),
    png_chunk("IDAT", "pixels"),
    png_chunk("IEND", []),
  ])
}

// A little-endian TIFF, which also serves as Exif data.
pub fn tiff(width: Int, height: Int, orientation: Int = 1) -> List<u8> {
  fields = [(256, width), (257, height), (273, 74), (274, orientation), (279, 6)]
  var file: List<u8> = ['I', 'I', 42, 0, 8, 0, 0, 0, 5, 0]
  for (tag, value) in fields {
    file.put_le16(u16(tag))
    file.extend([4, 0, 1, 0, 0, 0])
    file.put_le32(u32(value))
  }

  concat([file, [0, 0, 0, 0], "pixels"])
}
