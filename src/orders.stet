// What's saved of a plan when the organizer approves it, and how that becomes a plan again. An
// order has an item for each frame, which is none if the frame stays empty.
import ./album { Album }
import ./plan { Placement, Plan }
import ./printing { Crop, Frame, FrameSize }

pub data ChosenPicture { upload: Text, crop: Crop, size: FrameSize? = none }

// An order that was saved before frames had other sizes names none, and is at their main ones.
pub fn ChosenPicture.size_in(self, frame: Frame) -> FrameSize { @size else frame.main_size() }

pub fn order_of(filled: Plan) -> List<ChosenPicture?> {
  filled.placements.map(slot => slot.map(it => ChosenPicture {
    upload: it.upload.id,
    crop: it.crop,
    size: it.size,
  }))
}

// The plan that an order was made from, or none if it would break a rule for this album.
pub fn ordered_plan(album: Album, order: [ChosenPicture?]) -> Plan? {
  claim if result is some(filled) {
    plan.keeps_the_rules(album, filled.placements)
      and is_order_of(order, filled.placements)
      and every at, choice in order {
        if choice is some(chosen) {
          filled.placements[at]?.size == (chosen.size else album.layout.frames[at].main_size())
        }
      }
  }

  var placements = List<Placement?>()
  for at, choice in order {
    chosen = choice else {
      placements.push(none)
      continue
    }

    (photograph, upload) = try album.find(chosen.upload)
    size = chosen.size_in(try album.layout.frames.get(at))
    placements.push(Placement { photograph, upload, size, crop: chosen.crop })
  }

  plan.checked(album, placements)
}

pub spec fn is_order_of(order: [ChosenPicture?], placements: [Placement?]) -> Bool {
  order.size == placements.size and every at, slot in placements {
    order[at]?.upload == slot?.upload.id and order[at]?.crop == slot?.crop
  }
}
