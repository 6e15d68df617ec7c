// Why a favorite isn't in the booklet.
import ./album { Album }
import ./better_copies
import ./openings { Opening }
import ./plan { Plan }
import ./printing { NeededPixels }

// A reason is the first test that leaves a favorite no frame. The lists have the positions of the
// frames that passed the tests before it.
pub type Reason =
  | set_aside
  | no_frames
  | wrong_shape
  | too_small(NeededPixels)
  | frames_locked(List<Int>)
  | out_of_order(List<Int>)
  | crowded_out(List<Int>)

// `photograph` is a position in the album's list.
pub data Omission { photograph: Size, reason: Reason }

pub fn omitted_favorites(album: Album, openings: [Opening], plan: Plan) -> List<Omission> {
  claim every at, photograph in album.photographs {
    if photograph.is_favorite() { plan.places(at) or result.any(it => it.photograph == at) }
  }

  claim every omission in result { not plan.places(omission.photograph) }

  var omissions = List<Omission>()
  for at, photograph in album.photographs {
    if photograph.is_favorite() and not plan.places(at) {
      omissions.push(Omission { photograph: at, reason: reason_for(album, openings, at) })
    }
  }

  omissions
}

fn reason_for(album: Album, openings: [Opening], at: Size) -> Reason {
  (photograph, layout) = (album.photographs[at], album.layout)
  if photograph.is_set_aside() { return :set_aside }

  frames = List.filled_by(layout.frames.size, frame => frame)
  if frames.is_empty() { return :no_frames }

  printable =
    frames.filter(frame => photograph.size_in(layout.frames[frame], layout.standard) is not none)
  if printable.is_empty() {
    (_, needed) = better_copies.smallest_for(album, at, frames) else return :wrong_shape
    return :too_small(needed)
  }

  unlocked = printable.filter(frame => openings[frame] is :open(_))
  if unlocked.is_empty() { return :frames_locked(printable) }

  in_order = unlocked.filter(frame => openings[frame].admits(photograph.details.year))
  if in_order.is_empty() { return :out_of_order(unlocked) }

  // The plan is the best there is, so any that included this favorite would give up something else.
  :crowded_out(in_order)
}

pub fn Reason.code(self) -> Str {
  match self {
    :set_aside => "set_aside"
    :no_frames => "no_frames"
    :wrong_shape => "wrong_shape"
    :too_small(_) => "too_small"
    :frames_locked(_) => "frames_locked"
    :out_of_order(_) => "out_of_order"
    :crowded_out(_) => "crowded_out"
  }
}

pub fn Reason.explanation(self) -> Text {
  match self {
    :set_aside => "You've set it aside."
    :no_frames => "The booklet has no frames yet."
    :wrong_shape => "Every frame would crop too much of it. It needs a frame closer to its shape."
    :too_small(needed) => "It's too small to print well. The smallest frame of its shape needs a copy of {needed.width} by {needed.height} pixels."
    :frames_locked(frames) =>
      "It only prints well in {listed(frames)}, where you've locked something else."
    :out_of_order(frames) =>
      "It would print well in {listed(frames)}, but be out of date order with a locked picture."
    :crowded_out(frames) => "It would print well in {listed(frames)}, but with the pictures in date order, that would push out another favorite or leave one more frame empty. Lock it in to include it anyway."
  }
}

// People number the frames from 1.
fn listed(frames: [Int]) -> Text {
  numbers = frames.map(at => "{at + 1}")
  if numbers.size == 1 { return "frame {numbers[0]}" }
  "frames {numbers[..numbers.size - 1].join(", ")} or {numbers[numbers.size - 1]}"
}
