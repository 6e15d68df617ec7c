// Albums for tests.
import random
import ./album { Album, Changes, Details, Layout, Lock, Upload }
import ./printing { Frame, max_pixels_across, Pixels, Standard }

// At 300 dpi, the first two need 1772 by 1182 pixels, and the small one 886 by 591.
pub const landscape = Frame { page: 1, width_mm: 150, height_mm: 100 }
pub const portrait = Frame { page: 1, width_mm: 100, height_mm: 150 }
pub const small = Frame { page: 1, width_mm: 75, height_mm: 50 }

// The frame has the main sizes of the others too.
pub fn offering(frame: Frame, others: [Frame]) -> Frame {
  Frame { ..frame, other_sizes: others.map(it => it.main_size()) }
}

pub fn upload(
  id: Str,
  year: Int,
  width: Int = 3000,
  height: Int = 2000,
  branch: Str = "Hill",
) -> Upload {
  as_sent = Details { year, branch, caption: "" }
  Upload { id, pixels: Pixels { width, height }, sender: "Cy", as_sent }
}

pub fn album_of(uploads: [Upload], frames: [Frame] = []) -> Album {
  var made = Album()
  made.set_layout(Layout { frames: copy frames })
  for sent in uploads { made.add(sent) }
  made
}

pub fn favor(edit contents: Album, id: Str) { contents.describe(id, Changes { is_favorite: true }) }

pub fn set_aside(edit contents: Album, id: Str, is_set_aside: Bool = true) {
  contents.describe(id, Changes { is_set_aside })
}

fn one_of<T: Copy>(edit rng: random.Rng, choices: [T]) -> T { choices[rng.below(choices.size)] }

fn random_standard(edit rng: random.Rng) -> Standard {
  if rng.below(4) == 0 { return Standard {} }
  (dpi, percent) = (rng.between(1, 2_400), rng.below(100))
  Standard {
    min_dpi: one_of(edit rng, [1, 72, 150, 300, 600, 2_400, dpi]),
    max_crop_percent: one_of(edit rng, [0, 1, 10, 20, 35, 99, percent]),
  }
}

fn random_frame(edit rng: random.Rng) -> Frame {
  longest = one_of(edit rng, [5, 300, 300, 2_000])
  Frame { page: 1, width_mm: rng.between(1, longest), height_mm: rng.between(1, longest) }
}

// Most of these sizes have the frame's shape, or are within a pixel of one of the limits.
fn size_near(edit rng: random.Rng, standard: Standard, frame: Frame) -> (Int, Int) {
  least = (standard.min_dpi * 10).ceil_div(254)
  per_mm = one_of(edit rng, [least / 2, least, least, 2 * least])
  var width = frame.width_mm * per_mm, height = frame.height_mm * per_mm
  match rng.below(8) {
    0 => width = width * 100 / (100 - standard.max_crop_percent) + rng.below(2)
    1 => height = height * 100 / (100 - standard.max_crop_percent) + rng.below(2)
    2 => {
      width = frame.width_mm * standard.min_dpi * 10 / 254 + rng.below(2)
      height = frame.height_mm * standard.min_dpi * 10 / 254 + rng.below(2)
    }
    else => {}
  }

  (width.clamp(1, max_pixels_across), height.clamp(1, max_pixels_across))
}

const usual_sizes: [(Int, Int)] = [
  (3000, 2000),
  (2400, 1800),
  (2000, 3000),
  (900, 600),
  (300, 200),
  (200, 300),
  (2500, 2500),
]

// One of these frames, which offers the sizes of up to three of the rest, in any order.
fn with_other_sizes(edit rng: random.Rng, shapes: [Frame]) -> Frame {
  var distinct = List<Frame>()
  for shape in shapes { distinct.push_unique(shape) }
  rng.shuffle(edit distinct)
  offering(distinct[0], distinct[1..].first_items(rng.below(4)))
}

// A small album with ties, copies, favorites and locks, under any standard. It has only three or
// four sizes of frame, so that its pictures compete for them.
fn random_album(edit rng: random.Rng, has_other_sizes: Bool) -> Album {
  standard = random_standard(edit rng)
  is_usual = rng.below(3) == 0
  var shapes: List<Frame> = if is_usual {
    [landscape, portrait, small]
  } else {
    List.filled_by(3, _ => random_frame(edit rng))
  }

  if has_other_sizes { shapes.push(random_frame(edit rng)) }
  frames = List.filled_by(rng.below(6), _ => {
    if has_other_sizes { with_other_sizes(edit rng, shapes) } else { one_of(edit rng, shapes) }
  })

  var made = Album()
  made.set_layout(Layout { standard, frames })

  for at in 0..rng.below(9) {
    shape = one_of(edit rng, shapes)
    (width, height) = if is_usual {
      one_of(edit rng, usual_sizes)
    } else {
      size_near(edit rng, standard, shape)
    }

    made.add(upload("{at}", 1950 + 7 * rng.below(4), width, height, "branch {rng.below(2)}"))
    if rng.below(3) == 0 { favor(edit made, "{at}") }
    if rng.below(5) == 0 { made.mark_as_copy("{at}", "{rng.below(at + 1)}") }
  }

  with_locks(made, List.filled_by(rng.below(24), _ => {
    names_size = has_other_sizes and rng.below(2) == 0
    (
      rng.below(5),
      Lock {
        upload: "{rng.below(8)}",
        ignores_date: rng.below(3) == 0,
        size: if names_size { one_of(edit rng, shapes).main_size() } else { none },
      },
    )
  }))
}

// Tries each lock in its frame, and keeps those that the server would accept.
fn with_locks(take made: Album, attempts: [(Int, Lock)]) -> Album {
  for (at, lock) in attempts {
    var locked = copy made
    locked.lock(at, lock) catch _ { continue }
    if locked.lock_conflict() is none { made = locked }
  }

  made
}

// Sets aside about a third of the photographs that aren't locked.
fn with_some_set_aside(edit rng: random.Rng, take made: Album) -> Album {
  for photograph in copy made.photographs {
    is_locked = made.locks.any((_, lock) => photograph.copies.any(it => it.id == lock.upload))
    if not is_locked and rng.below(3) == 0 { set_aside(edit made, photograph.copies[0].id) }
  }

  made
}

// Many albums are too bare to show much, so each run of a test gets several. In the first eight,
// each frame has just one size. Only the last eight have anything set aside.
pub fn random_albums(seed: u64) -> List<Album> {
  var rng = random.new(seed)
  List.filled_by(24, at => {
    made = random_album(edit rng, has_other_sizes: at >= 8)
    if at >= 16 { with_some_set_aside(edit rng, made) } else { made }
  })
}

// Far more pictures than frames, which branches send in batches of one size. It's too large to try
// every plan. Some photographs are favorites, locked or set aside.
pub fn crowded_album(edit rng: random.Rng, frames: [Frame], sizes: [(Int, Int)]) -> Album {
  var made = album_of([], frames)
  year_count = one_of(edit rng, [1, 3, 12])
  for batch in 0..rng.between(2, 9) {
    (width, height) = one_of(edit rng, sizes)
    branch = one_of(edit rng, ["Hill", " hill", "Lee", "Diaz", "Wu"])
    for nth in 0..rng.below(8) {
      id = "{batch}.{nth}"
      made.add(upload(id, 1930 + 7 * rng.below(year_count), width, height, branch))
      if rng.below(12) == 0 { favor(edit made, id) }
    }
  }

  made = with_locks(made, List.filled_by(rng.below(8), _ => {
    lock = Lock { upload: "{rng.below(2)}.{rng.below(4)}", ignores_date: rng.below(2) == 0 }
    (rng.below(frames.size), lock)
  }))

  if rng.below(4) == 0 { with_some_set_aside(edit rng, made) } else { made }
}

// Their frames and pictures are of mixed shapes and sizes.
pub fn crowded_albums(seed: u64) -> List<Album> {
  var rng = random.new(seed)
  List.filled_by(8, _ => {
    shapes = [landscape, portrait, small]
    frames = List.filled_by(rng.between(2, 12), _ => with_other_sizes(edit rng, shapes))
    crowded_album(edit rng, frames, usual_sizes)
  })
}
