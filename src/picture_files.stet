// Reads a picture's size from its file. A messaging app shrinks a picture without telling its
// sender, so the size that a relative believes can't be trusted. The pixels aren't decoded.
import ./printing { PixelCount, Pixels }

pub table Format | media_type: Str | extension: Str {
  jpeg           | "image/jpeg"    | "jpg"
  png            | "image/png"     | "png"
  tiff           | "image/tiff"    | "tif"
}

// Exif's code for how to turn or mirror the stored picture to make it upright. 1 leaves it alone.
pub type Orientation = Int where 1 <= it <= 8

pub data Measured { format: Format, pixels: Pixels, orientation: Orientation }

pub type Unreadable = unknown_format | damaged | too_many_pixels

pub fn measure(file: [u8]) -> Measured {
  if file.starts_with([0xFF, 0xD8, 0xFF]) {
    measure_jpeg(file) else fail Unreadable.damaged
  } else if file.starts_with(png_signature) {
    measure_png(file) else fail Unreadable.damaged
  } else if open_tiff(file) is some(tiff) {
    measure_tiff(tiff) else fail Unreadable.damaged
  } else {
    fail Unreadable.unknown_format
  }
}

fn upright(format: Format, width: Int, height: Int, orientation: Orientation) -> Measured {
  if width == 0 or height == 0 { fail Unreadable.damaged }
  across = PixelCount.of(width) else fail Unreadable.too_many_pixels
  down = PixelCount.of(height) else fail Unreadable.too_many_pixels
  is_on_its_side = orientation >= 5
  pixels = if is_on_its_side {
    Pixels { width: down, height: across }
  } else {
    Pixels { width: across, height: down }
  }

  Measured { format, pixels, orientation }
}

// Viewers show a picture as it's stored if its Exif data is damaged, so this does the same.
fn exif_orientation(exif: [u8]) -> Orientation { open_tiff(exif)?.orientation() else 1 }

// ## JPEG

const exif_header: [u8] = ['E', 'x', 'i', 'f', 0, 0]

fn measure_jpeg(file: [u8]) -> Measured? {
  var at = 2, size: (Int, Int)? = none, orientation: Orientation? = none
  loop {
    if file.get(at) != 0xFF { return none }
    marker = try file.get(at + 1)
    if marker == 0xFF {  // A marker may be padded with these.
      at += 1
      continue
    }

    end = at + 2 + Int(try file.be16(at + 2))
    segment = try file.slice(at + 4, end)
    match marker {
      // These start a frame. The three codes in the gaps are for tables and extensions.
      0xC0..=0xC3 | 0xC5..=0xC7 | 0xC9..=0xCB | 0xCD..=0xCF => {
        if size is not none { return none }
        size = (Int(try segment.be16(3)), Int(try segment.be16(1)))
      }
      0xE1 => if orientation is none and segment.strip_prefix(exif_header) is some(exif) {
        orientation = exif_orientation(exif)
      }
      0xDA => {  // The pixels start here. Phones put a video or other data after their end.
        if jpeg_end(file, end) is none { return none }
        (width, height) = try size
        return upright(:jpeg, width, height, orientation else 1)
      }
      else => {}
    }

    at = end
  }
}

// Finds the marker that ends the picture, starting from its first scan's pixels. The segments
// between scans are skipped by their lengths, since they may hold any bytes.
fn jpeg_end(file: [u8], start: Int) -> Int? {
  var at = start
  loop {
    at += try (try file.slice(at, file.size)).find(0xFF)
    match try file.get(at + 1) {
      0xD9 => return at
      0xD8 => return none                   // Another picture starts before this one has ended.
      0xFF => at += 1                       // padding
      0x00..=0xBF | 0xD0..=0xD7 => at += 2  // an FF in the pixels, or a marker with no length
      else => at += 2 + Int(try file.be16(at + 2))
    }
  }
}

// ## PNG

const png_signature: [u8] = [0x89, 'P', 'N', 'G', '\r', '\n', 0x1A, '\n']

fn measure_png(file: [u8]) -> Measured? {
  if try file.slice(12, 16) != "IHDR".bytes { return none }
  (width, height) = (Int(try file.be32(16)), Int(try file.be32(20)))
  var at = png_signature.size, orientation: Orientation = 1, has_pixels = false
  loop {
    // A chunk is a length, a name, its contents and a checksum.
    end = at + 12 + Int(try file.be32(at))
    if end > file.size { return none }
    name = file[at + 4..at + 8]
    if name == "IDAT".bytes { has_pixels = true }
    if name == "eXIf".bytes { orientation = exif_orientation(file[at + 8..end - 4]) }
    if name == "IEND".bytes { break }
    at = end
  }

  if has_pixels { upright(:png, width, height, orientation) } else { none }
}

// ## TIFF, which is also how Exif data is laid out

table Tag      | code: Int {
  width        | 256
  height       | 257
  strip_starts | 273
  orientation  | 274
  strip_sizes  | 279
  tile_starts  | 324
  tile_sizes   | 325
}

type Tiff { bytes: [u8], is_big_endian: Bool }

// Where a tag's numbers are in the file.
type Field { start: Int, count: Int, item_size: Int }

fn open_tiff(bytes: [u8]) -> Tiff? {
  if bytes.starts_with(['M', 'M', 0, 42]) { return Tiff { bytes, is_big_endian: true } }
  if bytes.starts_with(['I', 'I', 42, 0]) { return Tiff { bytes, is_big_endian: false } }
  none
}

fn Tiff.short(self, at: Int) -> Int? {
  Int(try if @is_big_endian { @bytes.be16(at) } else { @bytes.le16(at) })
}

fn Tiff.long(self, at: Int) -> Int? {
  Int(try if @is_big_endian { @bytes.be32(at) } else { @bytes.le32(at) })
}

// Looks only in the first directory, which describes the main picture.
fn Tiff.field(self, tag: Tag) -> Field? {
  directory = try @long(4)
  for index in 0..(try @short(directory)) {
    entry = directory + 2 + 12 * index
    if try @short(entry) != tag.code { continue }
    item_size = match try @short(entry + 2) {
      3 => 2
      4 => 4
      else => return none
    }

    count = try @long(entry + 4)
    start = if count * item_size <= 4 { entry + 8 } else { try @long(entry + 8) }
    return Field { start, count, item_size }
  }

  none
}

fn Tiff.item(self, field: Field, index: Int) -> Int? {
  if index >= field.count { return none }
  at = field.start + index * field.item_size
  if field.item_size == 2 { @short(at) } else { @long(at) }
}

fn Tiff.number(self, tag: Tag) -> Int? { @item(try @field(tag), 0) }

fn Tiff.orientation(self) -> Orientation? { Orientation.of(try @number(:orientation)) }

// The bytes in one value of a field's type. Readers skip a type that they don't know.
table value_size(type_code: Int) -> Int {
  1 or 2 or 6 or 7   => 1
  3 or 8             => 2
  4 or 9 or 11 or 13 => 4
  5 or 10 or 12      => 8
  else               => 0
}

// Where the first directory and its values end. A palette or a color profile may follow the pixels.
fn Tiff.directory_end(self) -> Int? {
  directory = try @long(4)
  entry_count = try @short(directory)
  var end = directory + 2 + 12 * entry_count + 4
  for index in 0..entry_count {
    entry = directory + 2 + 12 * index
    size = value_size(try @short(entry + 2)) * (try @long(entry + 4))
    if size > 4 { end = max(end, (try @long(entry + 8)) + size) }
  }

  end
}

fn measure_tiff(tiff: Tiff) -> Measured? {
  if (try tiff.directory_end()) > tiff.bytes.size { return none }
  starts = try (tiff.field(:strip_starts) else tiff.field(:tile_starts))
  sizes = try (tiff.field(:strip_sizes) else tiff.field(:tile_sizes))
  if starts.count == 0 { return none }
  for index in 0..starts.count {
    end = (try tiff.item(starts, index)) + (try tiff.item(sizes, index))
    if end > tiff.bytes.size { return none }
  }

  upright(:tiff, try tiff.number(:width), try tiff.number(:height), tiff.orientation() else 1)
}
