// How each photograph would do in each frame, before any is chosen.
import ./album { Album, Photograph }
import ./openings { Opening, locked_photographs }
import ./printing { Frame, FrameSize, Standard }

pub type Fit =
  | main_size
  | other_size
  | too_small  // A larger copy would print well at one of the frame's sizes.
  | ruled_out  // by its shape or a lock, or because it's set aside

pub fn Fit.prints(self) -> Bool { self is :main_size | :other_size }

// For each photograph, its fit in each frame. One that's locked can't take another frame.
pub fn fits_of(album: Album, openings: [Opening]) -> List<List<Fit>> {
  Album { photographs, layout, .. } = album
  locked = locked_photographs(openings)
  List.filled_by(photographs.size, position => {
    photograph = photographs[position]
    is_free = not photograph.is_set_aside() and not locked.has(position)
    List.filled_by(openings.size, at => {
      if is_free and openings[at].admits(photograph.details.year) {
        fit_in(photograph, layout.frames[at], layout.standard)
      } else {
        :ruled_out
      }
    })
  })
}

fn fit_in(photograph: Photograph, frame: Frame, standard: Standard) -> Fit {
  if photograph.size_in(frame, standard) is some(size) {
    return if size == frame.main_size() { :main_size } else { :other_size }
  }

  has_shape = suits_shape(photograph, frame.main_size(), standard)
    or frame.other_sizes.any(size => suits_shape(photograph, size, standard))
  if has_shape { :too_small } else { :ruled_out }
}

fn suits_shape(photograph: Photograph, size: FrameSize, standard: Standard) -> Bool {
  photograph.copies.any(it => standard.suits_shape(it.pixels, size))
}
