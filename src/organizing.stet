// The routes by which the organizer makes decisions about an album.
import json { Json }
import server/http { Request, Response, SignedIn }
import server/verbs { Verbs }
import ./album { Album, Changes, Frames, Layout, Lock, Refusal }
import ./printing { CropPercent, Dpi, Standard }
import ./state { database }

pub fn add_routes(edit router: http.Router<Text>) {
  router.write("PUT /booklets/:booklet/layout", set_layout)
  router.write("PUT /booklets/:booklet/locks/:frame", lock)
  router.write("DELETE /booklets/:booklet/locks/:frame", unlock)
  router.write("PATCH /booklets/:booklet/photographs/:upload", describe)
  router.write("PUT /booklets/:booklet/uploads/:upload/copy-of", mark_as_copy)
  router.write("DELETE /booklets/:booklet/uploads/:upload/copy-of", separate)
}

// Whatever is left out of the standard stays as the booklet has it.
data NewStandard { min_dpi: Dpi? = none, max_crop_percent: CropPercent? = none }
NewStandard is Json { null_is_none = false }

data NewLayout is Json { standard: NewStandard = NewStandard {}, frames: Frames }

fn NewStandard.applied_to(self, current: Standard) -> Standard {
  Standard {
    min_dpi: @min_dpi else current.min_dpi,
    max_crop_percent: @max_crop_percent else current.max_crop_percent,
  }
}

fn set_layout(caller: SignedIn<Text>, request: Request, booklet: Str, new: NewLayout) -> Response {
  claim before Album.set_layout(current, layout) {
    (was, now) = (current.layout.standard, layout.standard)
    (now.min_dpi == was.min_dpi or now.min_dpi == new.standard.min_dpi)
      and (now.max_crop_percent == was.max_crop_percent
        or now.max_crop_percent == new.standard.max_crop_percent)
  }

  database.write(request, caller, (state, tx) => {
    state.organize(tx, booklet, it => {
      standard = new.standard.applied_to(it.layout.standard)
      it.set_layout(Layout { standard, frames: new.frames })
    })

    http.empty(204)
  })
}

type FrameNumber = Int where it >= 1

fn lock(
  caller: SignedIn<Text>,
  request: Request,
  booklet: Str,
  frame: FrameNumber,
  wanted: Lock,
) -> Response {
  database.write(request, caller, (state, tx) => {
    state.organize(tx, booklet, it => it.lock(frame - 1, wanted))
    http.empty(204)
  })
}

fn unlock(caller: SignedIn<Text>, request: Request, booklet: Str, frame: FrameNumber) -> Response {
  claim before Album.unlock(_, at) { at == frame - 1 }

  database.write(request, caller, (state, tx) => {
    state.organize(tx, booklet, it => it.unlock(frame - 1))
    http.empty(204)
  })
}

fn describe(
  caller: SignedIn<Text>,
  request: Request,
  booklet: Str,
  upload: Str,
  changes: http.Later<Changes>,
) -> Response {
  database.write(request, caller, (state, tx) => {
    state.organize(tx, booklet, it => {
      _ = it.photograph(upload)  // An unknown upload gets 404, whatever the body is.
      it.describe(upload, changes.read())
    })

    http.empty(204)
  })
}

data OtherCopy is Json { upload: Text }

fn mark_as_copy(
  caller: SignedIn<Text>,
  request: Request,
  booklet: Str,
  upload: Str,
  other: OtherCopy,
) -> Response {
  database.write(request, caller, (state, tx) => {
    state.organize(tx, booklet, it => it.mark_as_copy(upload, other.upload))
    http.empty(204)
  })
}

fn separate(caller: SignedIn<Text>, request: Request, booklet: Str, upload: Str) -> Response {
  database.write(request, caller, (state, tx) => {
    state.organize(tx, booklet, it => it.separate(upload))
    http.empty(204)
  })
}
