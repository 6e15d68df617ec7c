// What the organizer is shown of the plan.
import json { Json }
import ./album { Album, Lock, Photograph }
import ./omissions { Omission }
import ./openings { openings_of }
import ./orders { ChosenPicture }
import ./plan { Placement, Plan }
import ./planner { Search }
import ./printing { Crop, FrameSize, Standard }
import ./state { Booklet }
import ./uploads { PhotographView }
import ./vacancies { Vacancy }

data PictureView is Json {
  upload: Text,
  year: Int,
  branch: Text,
  caption: Text,
  is_favorite: Bool,
  dpi: Int,
  crop: Crop,
}

data VacancyView is Json { reason: Text, explanation: Text }

data FrameView {
  number: Int,
  page: Int,
  width_mm: Int,
  height_mm: Int,
  sizes: List<FrameSize>,
  picture: PictureView?,
  lock: Lock?,
  why_empty: VacancyView?,
}

FrameView is Json { writes_null = true }

data OmissionView is Json { photograph: PhotographView, reason: Text, explanation: Text }

// The fields are private, so that a handler can only send what `new` is proved to give it.
pub type PlanView {
  revision: Int,
  is_sent_to_print: Bool,
  standard: Standard,
  frames: List<FrameView>,
  omitted_favorites: List<OmissionView>,
}

pub PlanView is Json

pub fn PlanView.new(booklet: Booklet) -> PlanView {
  claim result.revision == booklet.revision
  claim shows_a_sound_plan(result, booklet.album)
  claim accounts_for_favorites(result, booklet.album)
  claim accounts_for_empty_frames(result)
  claim if booklet.print_order is some(order) { shows_order(result, booklet.album, order) }

  Booklet { album, revision, print_order, .. } = booklet
  filled = if print_order is some(order) {
    orders.ordered_plan(album, order) else panic("an order is checked as it's saved")
  } else {
    planner.fill(album, Search(album))
  }

  omitted = omissions.omitted_favorites(album, openings_of(album), filled)
  PlanView {
    revision,
    is_sent_to_print: print_order is not none,
    standard: album.layout.standard,
    frames: List.filled_by(filled.placements.size, at => frame_view(album, filled, at)),
    omitted_favorites: omitted.map(it => omission_view(album, it)),
  }
}

fn picture_view(album: Album, placed: Placement) -> PictureView {
  photograph = album.photographs[placed.photograph]
  details = photograph.details
  PictureView {
    upload: placed.upload.id,
    year: details.year,
    branch: details.branch,
    caption: details.caption,
    is_favorite: photograph.is_favorite(),
    dpi: printing.dpi_in(placed.upload.pixels, placed.size),
    crop: placed.crop,
  }
}

fn frame_view(album: Album, filled: Plan, at: Size) -> FrameView {
  (frame, slot) = (album.layout.frames[at], filled.placements[at])
  size = slot?.size else frame.main_size()
  FrameView {
    number: at + 1,
    page: frame.page,
    width_mm: size.width_mm,
    height_mm: size.height_mm,
    sizes: frame.sizes(),
    picture: slot.map(placed => picture_view(album, placed)),
    lock: album.locks.get(at),
    why_empty: if slot is none { vacancy_view(Vacancy(album, filled, at)) } else { none },
  }
}

fn vacancy_view(vacancy: Vacancy) -> VacancyView {
  claim result.reason != "" and result.explanation != ""

  VacancyView { reason: vacancy.code(), explanation: vacancy.explanation() }
}

fn omission_view(album: Album, omission: Omission) -> OmissionView {
  claim explains(result, album.photographs[omission.photograph])

  OmissionView {
    photograph: uploads.view_of(album.photographs[omission.photograph]),
    reason: omission.reason.code(),
    explanation: omission.reason.explanation(),
  }
}

// ## What a view has to show

// The frame is as it was laid out, and its picture and size are those that were placed there.
spec fn shows_frame(shown: FrameView, album: Album, at: Int, slot: Placement?) -> Bool {
  album.layout.frames.get(at) is some(frame)
    and shown.number == at + 1
    and shown.page == frame.page
    and shown.width_mm == (slot?.size.width_mm else frame.width_mm)
    and shown.height_mm == (slot?.size.height_mm else frame.height_mm)
    and shown.sizes == [frame.main_size()] + frame.other_sizes
    and shown.lock == album.locks.get(at)
    and shown.picture?.upload == slot?.upload.id
    and shown.picture?.crop == slot?.crop
}

spec fn shows_plan(view: PlanView, album: Album, placements: [Placement?]) -> Bool {
  view.standard == album.layout.standard
    and view.frames.size == placements.size
    and every at, slot in placements { shows_frame(view.frames[at], album, at, slot) }
}

// The organizer sees what the printer is told to print.
spec fn shows_order(view: PlanView, album: Album, order: [ChosenPicture?]) -> Bool {
  view.frames.size == order.size and every at, choice in order {
    view.frames[at].picture?.upload == choice?.upload
      and view.frames[at].picture?.crop == choice?.crop
      and album.layout.frames.get(at) is some(frame)
      and view.frames[at].width_mm == (choice?.size?.width_mm else frame.width_mm)
      and view.frames[at].height_mm == (choice?.size?.height_mm else frame.height_mm)
  }
}

spec fn is_in_a_frame(view: PlanView, photograph: Photograph) -> Bool {
  any shown in view.frames {
    any sent in photograph.copies { shown.picture?.upload == sent.id }
  }
}

spec fn explains(omitted: OmissionView, photograph: Photograph) -> Bool {
  uploads.shows(omitted.photograph, photograph)
    and omitted.reason != ""
    and omitted.explanation != ""
}

spec fn accounts_for_favorites(view: PlanView, album: Album) -> Bool {
  every photograph in album.photographs {
    if photograph.is_favorite() {
      is_in_a_frame(view, photograph)
        or any omitted in view.omitted_favorites { explains(omitted, photograph) }
    }
  }
}

spec fn accounts_for_empty_frames(view: PlanView) -> Bool {
  every shown in view.frames {
    if shown.why_empty is some(why) {
      shown.picture is none and why.reason != "" and why.explanation != ""
    } else {
      shown.picture is not none
    }
  }
}

spec fn shows_a_sound_plan(view: PlanView, album: Album) -> Bool {
  any filled: Plan {
    plan.keeps_the_rules(album, filled.placements) and shows_plan(view, album, filled.placements)
  }
}
