import random
import ./album { Layout, Lock }
import ./sample_albums {
  album_of, crowded_album, crowded_albums, favor, landscape, offering, portrait, random_albums,
  set_aside, small, upload,
}
import ./slow_model {
  best_score, is_in_date_order, looks_good, merit, printed_dpi, share_of, sizes_of, unused,
}

// The upload in each frame, or a dash.
fn filled(album: Album) -> Text {
  fill(album, Search(album)).placements.map(it => it?.upload.id else "-").join(" ")
}

test "frames are filled in life order, with pictures of the right shape and size" {
  uploads = [
    upload("old", 2010),
    upload("tiny", 1980, 300, 200),
    upload("young", 1950),
    upload("tall", 1970, 2000, 3000),
  ]
  expect filled(album_of(uploads, [landscape, portrait, landscape, landscape]))
    == "young tall old -"
  expect filled(album_of(uploads, [])) == ""
  expect filled(album_of([], [landscape])) == "-"
}

test "a modest picture takes the small frame, and leaves the large one to a scan" {
  uploads = [upload("scan", 1960), upload("modest", 1960, 900, 600)]
  expect filled(album_of(uploads, [small, landscape])) == "modest scan"
}

test "a photograph is used once, in its sharpest copy that suits the frame" {
  var album = album_of(
    [upload("fair", 1960, 1800, 1200), upload("best", 1961), upload("square", 1962, 9000, 9000)],
    [landscape, landscape],
  )
  for id in ["best", "square"] { album.mark_as_copy(id, "fair") }
  expect filled(album) == "best -"
}

test "a favorite is preferred, but not at the price of an empty frame" {
  var album = album_of([upload("a", 1950), upload("b", 1960), upload("c", 1970)], [landscape])
  favor(edit album, "c")
  expect filled(album) == "c"

  album = album_of(
    [upload("a", 1950), upload("b", 1960), upload("late", 2020, 2000, 3000)],
    [portrait, landscape, landscape],
  )
  favor(edit album, "late")
  expect filled(album) == "- a b"
}

test "a branch that sends many pictures doesn't crowd out one that sends few" {
  var uploads = List.filled_by(
    9,
    i => upload("hill{i}", 1910 + 10 * i, branch: if i < 5 { "Hill" } else { " hill" }),
  )
  for i in 0..3 { uploads.push(upload("blur{i}", 2000, 30, 20, "Diaz")) }
  uploads.extend([upload("diaz0", 2001, branch: "Diaz"), upload("diaz1", 2002, branch: "Diaz")])
  expect filled(album_of(uploads, List.filled(4, landscape))) == "hill0 hill4 diaz0 diaz1"
}

test "a photograph that's set aside doesn't use up its branch's turn" {
  hills = List.filled_by(3, i => upload("hill{i}", 1950 + 10 * i))
  diazes = List.filled_by(2, i => upload("diaz{i}", 1980 + 10 * i, branch: "Diaz"))
  var album = album_of(hills + diazes, [landscape, landscape])
  for id in ["hill0", "hill1"] { set_aside(edit album, id) }
  expect filled(album) == "hill2 diaz1"
}

test "a branch's pictures are spread over the decades" {
  uploads = [1951, 1952, 1953, 1975, 1976, 1999].map(year => upload("{year}", year))
  expect filled(album_of(uploads, List.filled(3, landscape))) == "1951 1975 1999"
}

test "the decades that locks and favorites already show are left until last" {
  uploads = [1930, 1935, 1970, 1975, 2010].map(year => upload("{year}", year))
  var album = album_of(uploads, List.filled(3, landscape))
  album.lock(0, Lock { upload: "1935" })
  favor(edit album, "1975")
  expect filled(album) == "1935 1975 2010"
}

test "a branch's turn counts for more than another decade" {
  uploads = [upload("hill0", 1930), upload("hill1", 2010), upload("diaz", 1931, branch: "Diaz")]
  expect filled(album_of(uploads, [landscape, landscape])) == "hill0 diaz"
}

test "other pictures keep to their side of a lock, unless it ignores the date" {
  uploads = [1950, 1960, 1970, 1980].map(year => upload("{year}", year))
  var album = album_of(uploads, List.filled(4, landscape))
  album.lock(1, Lock { upload: "1970" })
  expect filled(album) == "1950 1970 1980 -"

  album.unlock(1)
  album.lock(0, Lock { upload: "1980", ignores_date: true })
  expect filled(album) == "1980 1950 1960 1970"
}

test "a locked copy stays when a sharper copy or a favorite arrives" {
  var album = album_of([upload("fair", 1960, 1800, 1200)], [landscape, landscape])
  album.lock(1, Lock { upload: "fair" })
  album.add(upload("best", 1960))
  album.mark_as_copy("best", "fair")
  album.add(upload("loved", 1990))
  favor(edit album, "loved")
  expect filled(album) == "- fair"
}

test "a main size counts for more than a branch's turn" {
  uploads = [upload("hill0", 1950), upload("hill1", 1960), upload("diaz", 1970, 900, 600, "Diaz")]
  expect filled(album_of(uploads, [small, small])) == "hill0 diaz"
  expect filled(album_of(uploads, List.filled(2, offering(landscape, [small])))) == "hill0 hill1"
}

test "a photograph takes the first size that any copy suits, though another is sharper at a later one" {
  uploads = [upload("wide", 1960, 9000, 6000), upload("tall", 1960, 1200, 1800)]
  var album = album_of(uploads, [offering(portrait, [small])])
  album.mark_as_copy("tall", "wide")
  expect filled(album) == "tall"
}

test "no allowed plan fills more frames, then has more favorites, or then more main sizes" (
  seed: u64,
) {
  for album in random_albums(seed) {
    placements = fill(album, Search(album)).placements
    placed = placements.filter_map(it => album.photographs[try it?.photograph])
    mains = List
      .filled_by(placements.size, at => at)
      .count(at => placements[at]?.size == sizes_of(album.layout.frames[at])[0])
    expect best_score(album) == (placed.size, placed.count(it => it.is_favorite()), mains)
  }
}

// The position of each frame's photograph.
fn photographs_placed(album: Album) -> List<Int?> {
  fill(album, Search(album)).placements.map(slot => slot.map(it => Int(it.photograph)))
}

// Each unlocked frame, with each unused photograph that would do as well there if dates didn't
// matter, and whose branch has at least two fewer frames than that of the picture there.
fn rivals(album: Album, chosen: [Int?]) -> List<(Int, Int)> {
  var found = List<(Int, Int)>()
  for at, slot in chosen {
    holder = slot else continue
    if album.locks.has(at) { continue }
    to_match = merit(album, holder, at) else panic("a picture doesn't print well")
    for rival in unused(album, chosen) {
      if (merit(album, rival, at) else continue) < to_match { continue }
      if share_of(album, chosen, rival) + 2 <= share_of(album, chosen, holder) {
        found.push((at, rival))
      }
    }
  }

  found
}

test "no picture keeps a frame that a branch with two fewer could fill as well" (seed: u64) {
  for album in random_albums(seed) + crowded_albums(seed) {
    chosen = photographs_placed(album)
    for (at, rival) in rivals(album, chosen) {
      var replaced = copy chosen
      replaced[at] = rival
      expect not is_in_date_order(album, replaced)
    }
  }
}

test "where all frames are alike, branches share them evenly even if other pictures have to move" (
  seed: u64,
) {
  var rng = random.new(seed)
  for _ in 0..8 {
    frames = List.filled(rng.between(2, 12), offering(landscape, [small]))
    album = crowded_album(edit rng, frames, [(3000, 2000), (900, 600), (300, 200)])
    if album.locks.any((_, lock) => not lock.ignores_date) { continue }
    expect rivals(album, photographs_placed(album)) == []
  }
}

test "when all branches send the same decades, the frames span them and repeat none too soon" (
  seed: u64,
) {
  var rng = random.new(seed)
  var decades = List.filled_by(rng.between(1, 12), _ => rng.between(180, 219)).sorted()
  decades.dedup()
  var uploads = List<Upload>()
  for branch in 0..rng.between(1, 6) {
    for decade in decades {
      for _ in 0..rng.between(1, 3) {
        uploads.push(upload("{uploads.size}", 10 * decade + rng.below(10), branch: "{branch}"))
      }
    }
  }

  rng.shuffle(edit uploads)
  for count in [1, 2, 3, decades.size, rng.between(1, 30)] {
    album = album_of(uploads, List.filled(count, landscape))
    chosen = photographs_placed(album)
    shown = chosen.filter_map(slot => album.photographs[try slot].details.year / 10)
    expect Set.of(shown).size == min(count, decades.size)
    if count >= 2 {
      expect (shown.first(), shown.last()) == (decades.first(), decades.last())
    }

    expect rivals(album, chosen) == []
  }
}

test "each picture is at a size that's offered, and unless it's locked, no earlier one would do" (
  seed: u64,
) {
  for album in random_albums(seed) {
    for at, slot in fill(album, Search(album)).placements {
      (chosen, sizes) = (slot else continue, sizes_of(album.layout.frames[at]))
      expect sizes.has(chosen.size)
      if album.locks.has(at) { continue }
      copies = album.photographs[chosen.photograph].copies
      expect sizes.first_where(
        size => copies.any(it => looks_good(album.layout.standard, it.pixels, size))
      ) == chosen.size
    }
  }
}

test "a lock with no size takes the first at which its copy looks good" (seed: u64) {
  for album in random_albums(seed) {
    for at, lock in album.locks {
      var again = copy album
      again.unlock(at)
      again.lock(at, Lock { ..lock, size: none })
      chosen = fill(again, Search(again)).placements[at] else panic("a locked frame is empty")
      sizes = sizes_of(album.layout.frames[at])
      expect sizes.first_where(it => looks_good(album.layout.standard, chosen.upload.pixels, it))
        == chosen.size
    }
  }
}

test "a new layout is taken just if it offers each locked size, and then no lock changes" (
  seed: u64,
) {
  var rng = random.new(seed)
  for album in random_albums(seed) {
    before = fill(album, Search(album)).placements
    frames = album.layout.frames.map(frame => {
      var sizes = sizes_of(frame)
      sizes.push_unique(small.main_size())
      rng.shuffle(edit sizes)
      sizes.truncate(rng.between(1, 4))
      Frame {
        page: 1,
        width_mm: sizes[0].width_mm,
        height_mm: sizes[0].height_mm,
        other_sizes: copy sizes[1..],
      }
    })

    var changed = copy album
    layout = Layout { ..album.layout, frames }
    if album.locks.all((at, _) => sizes_of(frames[at]).any(it => it == before[at]?.size)) {
      changed.set_layout(layout)
      after = fill(changed, Search(changed)).placements
      for at, _ in album.locks { expect after[at] == before[at] }
    } else {
      expect changed.set_layout(layout) fails :lock(:disturbed(_))
    }
  }
}

test "each picture looks good, and unless it's locked, no other copy would look better" (
  seed: u64,
) {
  for album in random_albums(seed) {
    for at, slot in fill(album, Search(album)).placements {
      chosen = slot else continue
      expect looks_good(album.layout.standard, chosen.upload.pixels, chosen.size)
      if album.locks.has(at) { continue }
      for other in album.photographs[chosen.photograph].copies {
        expect not looks_good(album.layout.standard, other.pixels, chosen.size)
          or printed_dpi(other.pixels, chosen.size)
            <= printed_dpi(chosen.upload.pixels, chosen.size)
      }
    }
  }
}

test "a lock is refused exactly when no allowed plan could keep it" (seed: u64) {
  var rng = random.new(seed)
  for album in random_albums(seed) {
    var locked = copy album
    sizes = album.layout.frames.flat_map(sizes_of)
    size = if rng.below(2) == 0 { none } else { rng.choice(sizes) }
    lock = Lock { upload: "{rng.below(4)}", ignores_date: rng.below(3) == 0, size }
    locked.lock(rng.below(4), lock) catch _ { continue }
    expect (locked.lock_conflict() is none) == (best_score(locked) is not none)
  }
}
