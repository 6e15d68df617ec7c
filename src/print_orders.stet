// The routes by which the organizer sends a booklet to print, and the printer collects it.
import error
import json { Json }
import server/http { Request, Response, SignedIn }
import server/verbs { Verbs }
import ./planner { Search }
import ./printing { Crop, Pixels, Standard }
import ./state { ChosenPicture, database, Original, viewer }

pub fn add_routes(edit router: http.Router<Text>) {
  router.with(
    http.Options { cpu: 10s },
    group => group.write("PUT /booklets/:booklet/print-order", approve),
  )
  router.read("GET /booklets/:booklet/print-order", show)
  router.write("DELETE /booklets/:booklet/print-order", withdraw)
}

// `revision` is that of the plan that the organizer looked at.
data Approval is Json { revision: Int }

fn approve(caller: SignedIn<Text>, request: Request, booklet: Str, approval: Approval) -> Response {
  seen = database.state().booklet(viewer(caller), booklet, :organize)
  seen.check_revision(approval.revision)

  // Planning is too slow to do inside the change, which checks that the album is still this one.
  plan = request.compute(() => planner.fill(seen.album, Search(seen.album)))
  database.write(request, caller, (state, tx) => {
    state.send_to_print(tx, booklet, seen.revision, plan)
    http.empty(204)
  })
}

fn withdraw(caller: SignedIn<Text>, request: Request, booklet: Str) -> Response {
  database.write(request, caller, (state, tx) => {
    state.withdraw_from_print(tx, booklet)
    http.empty(204)
  })
}

data OriginalView is Json {
  upload: Text,
  url: Text,
  media_type: Text,
  bytes: Int,
  sha256: Text,
  orientation: Int,
  pixels: Pixels,
  crop: Crop,
}

data FrameView { number: Int, page: Int, width_mm: Int, height_mm: Int, original: OriginalView? }
FrameView is Json { writes_null = true }

data OrderView is Json { title: Text, revision: Int, standard: Standard, frames: List<FrameView> }

fn original_view(booklet_id: Str, chosen: ChosenPicture, original: Original) -> OriginalView {
  OriginalView {
    upload: chosen.upload,
    url: "/booklets/{booklet_id}/uploads/{chosen.upload}",
    media_type: original.measured.format.media_type,
    bytes: original.file.blob.size,
    sha256: original.file.sha256,
    orientation: original.measured.orientation,
    pixels: original.measured.pixels,
    crop: chosen.crop,
  }
}

fn show(caller: SignedIn<Text>, request: Request, booklet: Str) -> OrderView {
  database.read(request, state => {
    found = state.booklet(viewer(caller), booklet, :collect)
    order = found.print_order
      else fail error.conflict("The booklet hasn't been sent to print.", code: "not_sent_to_print")

    var frames = List<FrameView>()
    for at, frame in found.album.layout.frames {
      original = order[at].map(chosen => {
        original_view(booklet, chosen, state.original(viewer(caller), booklet, chosen.upload))
      })

      frames.push(FrameView {
        number: at + 1,
        page: frame.page,
        width_mm: frame.width_mm,
        height_mm: frame.height_mm,
        original,
      })
    }

    OrderView {
      title: found.title,
      revision: found.revision,
      standard: found.album.layout.standard,
      frames,
    }
  })
}
