// Albums for tests.
import ./album { Album, Details, Layout, Upload }
import ./printing { Frame, Pixels }

// At 300 dpi, the first two need 1772 by 1182 pixels, and the small one 886 by 591.
pub const landscape = Frame { page: 1, width_mm: 150, height_mm: 100 }
pub const portrait = Frame { page: 1, width_mm: 100, height_mm: 150 }
pub const small = Frame { page: 1, width_mm: 75, height_mm: 50 }

pub fn upload(
  id: Str,
  year: Int,
  width: Int = 3000,
  height: Int = 2000,
  branch: Str = "Hill",
) -> Upload {
  as_sent = Details { year, branch, caption: "", is_favorite: false }
  Upload { id, pixels: Pixels { width, height }, sender: "Cy", as_sent }
}

pub fn album_of(uploads: [Upload], frames: [Frame] = []) -> Album {
  var made = Album()
  made.set_layout(Layout { frames: copy frames })
  for sent in uploads { made.add(sent) }
  made
}

pub fn favor(edit contents: Album, id: Str) {
  contents.describe(id, Details { ..contents.details_of(id), is_favorite: true })
}
