// What goes in each frame. The only way to get a Plan is through the check in this module.
import ./album { Album, Upload }
import ./printing { Crop, crop_to, Frame, prints_well }

// `photograph` is a position in the album's list.
pub data Placement { photograph: Size, upload: Upload, crop: Crop }

pub fn Placement.new(photograph: Size, take upload: Upload, frame: Frame) -> Placement {
  Placement { photograph, crop: crop_to(upload.pixels, frame), upload }
}

// There's an item for each frame, which is none if the frame stays empty.
pub type Plan { pub readonly placements: List<Placement?> }

pub spec fn keeps_the_rules(album: Album, placements: [Placement?]) -> Bool {
  placements.size == album.layout.frames.size
    and (every at, slot in placements {
      if slot is some(placed) {
        placed.photograph < album.photographs.size
          and album.photographs[placed.photograph].copies.has(placed.upload)
          and prints_well(
            album.layout.standard,
            placed.upload.pixels,
            album.layout.frames[at],
            placed.crop,
          )
      }
    })
    and (every later in 0..placements.size {
      every earlier in 0..later {
        if placements[earlier] is some(first) and placements[later] is some(second) {
          first.photograph != second.photograph
            and album.photographs[first.photograph].details.year
              <= album.photographs[second.photograph].details.year
        }
      }
    })
}

pub fn checked(album: Album, take placements: List<Placement?>) -> Plan? {
  claim if result is some(plan) { keeps_the_rules(album, plan.placements) }

  if placements.size != album.layout.frames.size { return none }
  if not (every at in 0..placements.size { is_printable(album, at, placements[at]) }) {
    return none
  }

  are_in_order = every later in 0..placements.size {
    every earlier in 0..later { may_precede(album, placements[earlier], placements[later]) }
  }

  if are_in_order { Plan { placements } } else { none }
}

fn is_printable(album: Album, at: Size, slot: Placement?) -> Bool {
  placed = slot else return true
  frame = album.layout.frames[at]
  album.photographs.get(placed.photograph) is some(photograph)
    and photograph.copies.has(placed.upload)
    and album.layout.standard.accepts(placed.upload.pixels, frame)
    and placed.crop == crop_to(placed.upload.pixels, frame)
}

fn may_precede(album: Album, earlier: Placement?, later: Placement?) -> Bool {
  first = earlier else return true
  second = later else return true
  first.photograph != second.photograph
    and album.photographs[first.photograph].details.year
      <= album.photographs[second.photograph].details.year
}
