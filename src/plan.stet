// What goes in each frame. The only way to get a Plan is through the check in this module.
import ./album { Album, Upload }
import ./printing { Crop, crop_to, FrameSize, prints_well }

// `photograph` is a position in the album's list.
pub data Placement { photograph: Size, upload: Upload, size: FrameSize, crop: Crop }

pub fn Placement.new(photograph: Size, take upload: Upload, size: FrameSize) -> Placement {
  Placement { photograph, size, crop: crop_to(upload.pixels, size), upload }
}

// There's an item for each frame, which is none if the frame stays empty.
pub type Plan { pub readonly placements: List<Placement?> }

pub fn Plan.places(self, photograph: Int) -> Bool {
  @placements.any(slot => slot is some(placed) and placed.photograph == photograph)
}

pub spec fn keeps_the_rules(album: Album, placements: [Placement?]) -> Bool {
  placements.size == album.layout.frames.size
    and all_print_well(album, placements)
    and none_is_set_aside(album, placements)
    and locks_hold(album, placements)
    and none_repeats(placements)
    and is_in_life_order(album, placements)
}

spec fn all_print_well(album: Album, placements: [Placement?]) -> Bool {
  every at, slot in placements {
    if slot is some(placed) {
      album.photographs.get(placed.photograph) is some(photograph)
        and photograph.copies.has(placed.upload)
        and album.layout.frames.get(at) is some(frame)
        and (placed.size == frame.main_size() or frame.other_sizes.has(placed.size))
        and prints_well(album.layout.standard, placed.upload.pixels, placed.size, placed.crop)
    }
  }
}

spec fn none_is_set_aside(album: Album, placements: [Placement?]) -> Bool {
  every slot in placements {
    if slot is some(placed) {
      album.photographs.get(placed.photograph)?.is_set_aside() == false
    }
  }
}

spec fn locks_hold(album: Album, placements: [Placement?]) -> Bool {
  every at, lock in album.locks {
    0 <= at < placements.size
      and placements[at] is some(placed)
      and placed.upload.id == lock.upload
      and album.layout.frames.get(at) is some(frame)
      and placed.size == (lock.size else frame.main_size())
  }
}

spec fn none_repeats(placements: [Placement?]) -> Bool {
  every later in 0..placements.size {
    every earlier in 0..later {
      if placements[earlier] is some(first) and placements[later] is some(second) {
        first.photograph != second.photograph
      }
    }
  }
}

spec fn is_in_life_order(album: Album, placements: [Placement?]) -> Bool {
  every later in 0..placements.size {
    every earlier in 0..later {
      if placements[earlier] is some(first)
          and placements[later] is some(second)
          and album.photographs.get(first.photograph) is some(younger)
          and album.photographs.get(second.photograph) is some(older) {
        younger.details.year <= older.details.year
          or album.locks.get(earlier)?.ignores_date == true
          or album.locks.get(later)?.ignores_date == true
      }
    }
  }
}

pub fn checked(album: Album, take placements: List<Placement?>) -> Plan? {
  claim if result is some(plan) { keeps_the_rules(album, plan.placements) }

  is_sound = placements.size == album.layout.frames.size
    and (every at in 0..placements.size { is_printable(album, at, placements[at]) })
    and (every at, lock in album.locks {
      0 <= at < placements.size
        and placements[at]?.upload.id == lock.upload
        and placements[at]?.size == lock.size_in(album.layout.frames[at])
    })
    and (every later in 0..placements.size {
      every earlier in 0..later { may_both_stand(album, placements, earlier, later) }
    })

  // These are the rules that take the longest to prove, so each is a step of its own.
  prove if is_sound { all_print_well(album, placements) }
  prove if is_sound { none_repeats(placements) }
  prove if is_sound { is_in_life_order(album, placements) }
  if is_sound { Plan { placements } } else { none }
}

fn is_printable(album: Album, at: Size, slot: Placement?) -> Bool {
  placed = slot else return true
  frame = album.layout.frames[at]
  album.photographs.get(placed.photograph) is some(photograph)
    and not photograph.is_set_aside()
    and photograph.copies.has(placed.upload)
    and frame.offers(placed.size)
    and album.layout.standard.accepts(placed.upload.pixels, placed.size)
    and placed.crop == crop_to(placed.upload.pixels, placed.size)
}

fn may_both_stand(album: Album, placements: [Placement?], earlier: Size, later: Size) -> Bool {
  first = placements[earlier]?.photograph else return true
  second = placements[later]?.photograph else return true
  if first == second { return false }
  if ignores_date(album, earlier) or ignores_date(album, later) { return true }
  album.photographs[first].details.year <= album.photographs[second].details.year
}

fn ignores_date(album: Album, at: Int) -> Bool { album.locks.get(at)?.ignores_date else false }
