// What the printer is told to print.
import error
import json { Json }
import ./orders { ChosenPicture }
import ./printing { Crop, Frame, Pixels, Standard }
import ./state { Original, State, Viewer }

data OriginalView is Json {
  upload: Text,
  url: Text,
  media_type: Text,
  bytes: Int,
  sha256: Text,
  orientation: Int,
  pixels: Pixels,
  crop: Crop,
}

data FrameView { number: Int, page: Int, width_mm: Int, height_mm: Int, original: OriginalView? }
FrameView is Json { writes_null = true }

// The fields are private, so that a handler can only send what `new` is proved to give it.
pub type OrderView { title: Text, revision: Int, standard: Standard, frames: List<FrameView> }
pub OrderView is Json

pub fn OrderView.new(state: State, viewer: Viewer, booklet_id: Str) -> OrderView {
  claim if succeeds {
    state.saved_booklet(booklet_id) is some(booklet)
      and booklet.print_order is some(order)
      and result.revision == booklet.revision
      and result.standard == booklet.album.layout.standard
      and result.frames.size == booklet.album.layout.frames.size
      and every at, frame in booklet.album.layout.frames {
        at < order.size
          and shows_frame(result.frames[at], at, frame, order[at])
          and shows_choice(result.frames[at].original, state, booklet_id, order[at])
      }
  }

  found = state.booklet(viewer, booklet_id, :collect)
  order = found.print_order
    else fail error.conflict("The booklet hasn't been sent to print.", code: "not_sent_to_print")

  var frames = List<FrameView>()
  for at, frame in found.album.layout.frames {
    original = order[at].map(chosen => {
      original_view(booklet_id, chosen, state.original(viewer, booklet_id, chosen.upload))
    })

    size = order[at]?.size_in(frame) else frame.main_size()
    frames.push(FrameView {
      number: at + 1,
      page: frame.page,
      width_mm: size.width_mm,
      height_mm: size.height_mm,
      original,
    })
  }

  OrderView {
    title: found.title,
    revision: found.revision,
    standard: found.album.layout.standard,
    frames,
  }
}

fn original_view(booklet_id: Str, chosen: ChosenPicture, original: Original) -> OriginalView {
  OriginalView {
    upload: chosen.upload,
    url: "/booklets/{booklet_id}/uploads/{chosen.upload}",
    media_type: original.measured.format.media_type,
    bytes: original.file.blob.size,
    sha256: original.file.sha256,
    orientation: original.measured.orientation,
    pixels: original.measured.pixels,
    crop: chosen.crop,
  }
}

// ## What a view has to show

spec fn shows_frame(shown: FrameView, at: Int, frame: Frame, choice: ChosenPicture?) -> Bool {
  shown.number == at + 1
    and shown.page == frame.page
    and shown.width_mm == (choice?.size?.width_mm else frame.width_mm)
    and shown.height_mm == (choice?.size?.height_mm else frame.height_mm)
}

spec fn shows_choice(
  shown: OriginalView?,
  state: State,
  booklet_id: Str,
  choice: ChosenPicture?,
) -> Bool {
  chosen = choice else return shown is none
  shown is some(view)
    and view.upload == chosen.upload
    and view.crop == chosen.crop
    and state.saved_original(booklet_id, chosen.upload) is some(original)
    and view.sha256 == original.file.sha256
    and view.pixels == original.measured.pixels
    and view.orientation == original.measured.orientation
}
