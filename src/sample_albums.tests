// Albums for tests.
import random
import ./album { Album, Details, Layout, Lock, Upload }
import ./printing { Frame, Pixels }

// At 300 dpi, the first two need 1772 by 1182 pixels, and the small one 886 by 591.
pub const landscape = Frame { page: 1, width_mm: 150, height_mm: 100 }
pub const portrait = Frame { page: 1, width_mm: 100, height_mm: 150 }
pub const small = Frame { page: 1, width_mm: 75, height_mm: 50 }

pub fn upload(
  id: Str,
  year: Int,
  width: Int = 3000,
  height: Int = 2000,
  branch: Str = "Hill",
) -> Upload {
  as_sent = Details { year, branch, caption: "", is_favorite: false }
  Upload { id, pixels: Pixels { width, height }, sender: "Cy", as_sent }
}

pub fn album_of(uploads: [Upload], frames: [Frame] = []) -> Album {
  var made = Album()
  made.set_layout(Layout { frames: copy frames })
  for sent in uploads { made.add(sent) }
  made
}

pub fn favor(edit contents: Album, id: Str) {
  contents.describe(id, Details { ..contents.details_of(id), is_favorite: true })
}

// A small album with ties, copies of several shapes and sizes, favorites and locks.
pub fn random_album(edit rng: random.Rng) -> Album {
  shapes = [landscape, portrait, small]
  sizes = [
    (3000, 2000),
    (2400, 1800),
    (2000, 3000),
    (900, 600),
    (300, 200),
    (200, 300),
    (2500, 2500),
  ]
  var made = album_of([], List.filled_by(rng.below(6), _ => shapes[rng.below(shapes.size)]))
  for at in 0..rng.below(9) {
    (width, height) = sizes[rng.below(sizes.size)]
    made.add(upload("{at}", 1950 + 7 * rng.below(4), width, height, "branch {rng.below(2)}"))
    if rng.below(3) == 0 { favor(edit made, "{at}") }
    if rng.below(5) == 0 { made.mark_as_copy("{at}", "{rng.below(at + 1)}") }
  }

  for _ in 0..rng.below(8) {
    var locked = copy made
    locked.lock(rng.below(5), Lock {
      upload: "{rng.below(8)}",
      ignores_date: rng.below(3) == 0,
    }) catch _ {
      continue
    }

    if locked.lock_conflict() is none { made = locked }
  }

  made
}
