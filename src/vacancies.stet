// Why a frame is empty.
import ./album { Album }
import ./plan { Plan }

// `locked_dates` has the positions of the locked frames that are in the way.
pub type Vacancy = nothing_fits | locked_dates(List<Int>) | out_of_order

// The frame at `at` is empty in this plan.
pub fn Vacancy.new(album: Album, plan: Plan, at: Size) -> Vacancy {
  years = years_that_fit(album, plan, at)
  (earliest, latest) =
    (years.min() else return :nothing_fits, years.max() else return :nothing_fits)

  var in_the_way = List<Int>()
  for frame, slot in plan.placements {
    placed = slot else continue
    if album.locks.get(frame)?.ignores_date != false { continue }
    year = album.photographs[placed.photograph].details.year
    if (frame < at and year > earliest) or (frame > at and year < latest) { in_the_way.push(frame) }
  }

  // A plan fills all the frames that it can, so if no lock is in the way, other pictures are.
  if in_the_way.is_empty() { :out_of_order } else { :locked_dates(in_the_way) }
}

// The years of the unused photographs that aren't set aside, and would print well in the frame.
fn years_that_fit(album: Album, plan: Plan, at: Size) -> List<Int> {
  (frame, standard) = (album.layout.frames[at], album.layout.standard)
  var years = List<Int>()
  for position, photograph in album.photographs {
    fits = photograph.size_in(frame, standard) is not none
    if fits and not photograph.is_set_aside() and not plan.places(position) {
      years.push(photograph.details.year)
    }
  }

  years
}

pub fn Vacancy.code(self) -> Str {
  match self {
    :nothing_fits => "nothing_fits"
    :locked_dates(_) => "locked_dates"
    :out_of_order => "out_of_order"
  }
}

pub fn Vacancy.explanation(self) -> Text {
  match self {
    :nothing_fits => "No picture that's left would print well here."
    :locked_dates(frames) => {
      named = frames.map(at => "frame {at + 1}").join(" and ")
      "A picture that would print well here is out of date order with what you've locked in {named}. To keep a locked picture regardless of its date, as for a cover, unlock it and lock it again with ignores_date true."
    }
    :out_of_order => "The pictures that would print well here would be out of date order with those in the other frames."
  }
}
