// Albums for tests.
import ./album { Album, Details, Upload }
import ./printing { Pixels }

pub fn upload(
  id: Str,
  year: Int,
  width: Int = 3000,
  height: Int = 2000,
  branch: Str = "Hill",
) -> Upload {
  as_sent = Details { year, branch, caption: "", is_favorite: false }
  Upload { id, pixels: Pixels { width, height }, sender: "Cy", as_sent }
}

pub fn album_of(uploads: [Upload]) -> Album {
  var made = Album()
  for sent in uploads { made.add(sent) }
  made
}

pub fn favor(edit contents: Album, id: Str) {
  contents.describe(id, Details { ..contents.details_of(id), is_favorite: true })
}
