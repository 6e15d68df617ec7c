// The routes by which the organizer makes decisions about an album.
import json { Json }
import server/http { Request, Response, SignedIn }
import server/verbs { Verbs }
import ./album { Album, Changes, Layout, Lock, Refusal }
import ./state { database }

pub fn add_routes(edit router: http.Router<Text>) {
  router.write("PUT /booklets/:booklet/layout", set_layout)
  router.write("PUT /booklets/:booklet/locks/:frame", lock)
  router.write("DELETE /booklets/:booklet/locks/:frame", unlock)
  router.write("PATCH /booklets/:booklet/photographs/:upload", describe)
  router.write("PUT /booklets/:booklet/uploads/:upload/copy-of", mark_as_copy)
  router.write("DELETE /booklets/:booklet/uploads/:upload/copy-of", separate)
}

fn set_layout(caller: SignedIn<Text>, request: Request, booklet: Str, layout: Layout) -> Response {
  database.write(request, caller, (state, tx) => {
    state.organize(tx, booklet, it => it.set_layout(layout))
    http.empty(204)
  })
}

type FrameNumber = Int where it >= 1

fn lock(
  caller: SignedIn<Text>,
  request: Request,
  booklet: Str,
  frame: FrameNumber,
  wanted: Lock,
) -> Response {
  database.write(request, caller, (state, tx) => {
    state.organize(tx, booklet, it => it.lock(frame - 1, wanted))
    http.empty(204)
  })
}

fn unlock(caller: SignedIn<Text>, request: Request, booklet: Str, frame: FrameNumber) -> Response {
  claim before Album.unlock(_, at) { at == frame - 1 }

  database.write(request, caller, (state, tx) => {
    state.organize(tx, booklet, it => it.unlock(frame - 1))
    http.empty(204)
  })
}

fn describe(
  caller: SignedIn<Text>,
  request: Request,
  booklet: Str,
  upload: Str,
  changes: http.Later<Changes>,
) -> Response {
  database.write(request, caller, (state, tx) => {
    state.organize(tx, booklet, it => {
      _ = it.details_of(upload)  // An unknown upload gets 404, whatever the body is.
      it.describe(upload, changes.read())
    })

    http.empty(204)
  })
}

data OtherCopy is Json { upload: Text }

fn mark_as_copy(
  caller: SignedIn<Text>,
  request: Request,
  booklet: Str,
  upload: Str,
  other: OtherCopy,
) -> Response {
  database.write(request, caller, (state, tx) => {
    state.organize(tx, booklet, it => it.mark_as_copy(upload, other.upload))
    http.empty(204)
  })
}

fn separate(caller: SignedIn<Text>, request: Request, booklet: Str, upload: Str) -> Response {
  database.write(request, caller, (state, tx) => {
    state.organize(tx, booklet, it => it.separate(upload))
    http.empty(204)
  })
}
