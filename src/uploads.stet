// The routes by which photographs are sent, looked at and deleted.
import error
import json { Json }
import server/attachments
import server/http { Request, Response, SignedIn }
import server/rules
import server/verbs { Verbs }
import ./album { Branch, Caption, Details, Photograph, Year }
import ./picture_files { Measured }
import ./printing { PixelCount, Pixels }
import ./state { database, Original, State, Viewer, viewer }

// Enough for an uncompressed scan of an 8 by 10 inch print at 600 dpi.
const max_file_bytes = 100 << 20

pub fn add_routes(edit router: http.Router<Text>) {
  large = http.Options {
    max_body: max_file_bytes,
    stream_body: true,
    time_limit: 1h,
    cpu: 5s,
    memory: 4 * max_file_bytes,
  }

  router.with(large, group => group.write_stream("POST /booklets/:booklet/uploads", receive))
  router.stream("GET /booklets/:booklet/uploads/:upload", download)
  router.write("DELETE /booklets/:booklet/uploads/:upload", delete)
  router.read("GET /booklets/:booklet/photographs", list)
}

data Description is http.Query {
  year: Year,
  branch: Branch,
  caption: Caption = "",
  width: PixelCount? = none,
  height: PixelCount? = none,
}

data Receipt is Json { id: Text, pixels: Pixels }

fn receive(
  caller: SignedIn<Text>,
  edit out: http.Stream,
  request: Request,
  booklet: Str,
  sent: Description,
) {
  // This refuses what it can before the file is read. The change below checks again.
  destination = database.state().booklet(viewer(caller), booklet, :contribute)
  destination.check_open()
  organizer = copy destination.organizer

  bytes = out.body()
  measured = request.compute(() => measure(bytes, sent))
  details = Details { year: sent.year, branch: sent.branch, caption: sent.caption }
  (id, is_new) = attachments.create_many(
    rules.caller(caller),
    organizer,
    database.upload_folder(),
    [bytes],
    database,
    (state, tx, files) => state.add_upload(
      edit tx,
      booklet,
      Original { file: files[0], measured },
      details,
    ),
  )

  out.send(http.json_of(if is_new { 201 } else { 200 }, Receipt { id, pixels: measured.pixels }))
}

fn measure(bytes: [u8], sent: Description) -> Measured {
  measured = picture_files.measure(bytes) catch reason {
    fail match reason {
      :unknown_format => error.new(415, "Send a JPEG, PNG or TIFF file.", code: "unknown_format")
      :damaged => error.new(422, "The file is damaged or cut short.", code: "damaged")
      :too_many_pixels =>
        error.new(422, "A picture may be 100,000 pixels across at most.", code: "too_many_pixels")
    }
  }

  Pixels { width, height } = measured.pixels
  if (sent.width else width) != width or (sent.height else height) != height {
    fail error.new(
      422,
      "Upright, the file is {width} by {height} pixels, and not the size that was given.",
      code: "wrong_size",
    )
  }

  measured
}

fn download(
  caller: SignedIn<Text>,
  edit out: http.Stream,
  request: Request,
  booklet: Str,
  upload: Str,
) {
  original = database.state().original(viewer(caller), booklet, upload)
  format = original.measured.format
  name = "{upload}.{format.extension}"
  attachments.send(
    request,
    database.upload_folder(),
    original.file,
    format.media_type,
    name,
    edit out,
  )
}

fn delete(caller: SignedIn<Text>, request: Request, booklet: Str, upload: Str) -> Response {
  database.write(request, caller, (state, tx) => {
    state.remove_upload(tx, booklet, upload)
    http.empty(204)
  })
}

data CopyView is Json { id: Text, pixels: Pixels, sender: Text }

pub data PhotographView is Json {
  year: Int,
  branch: Text,
  caption: Text,
  is_favorite: Bool,
  is_set_aside: Bool? = none,  // only in the organizer's list
  copies: List<CopyView>,
}

data PhotographList is Json { photographs: List<PhotographView> }

pub spec fn shows(view: PhotographView, photograph: Photograph) -> Bool {
  view.year == photograph.details.year
    and view.branch == photograph.details.branch
    and view.caption == photograph.details.caption
    and view.is_favorite == photograph.is_favorite()
    and view.copies.size == photograph.copies.size
    and every at, sent in photograph.copies { view.copies[at].id == sent.id }
}

pub fn view_of(photograph: Photograph) -> PhotographView {
  claim shows(result, photograph)

  Details { year, branch, caption } = photograph.details
  copies = photograph.copies.map(it => CopyView { id: it.id, pixels: it.pixels, sender: it.sender })
  PhotographView { year, branch, caption, is_favorite: photograph.is_favorite(), copies }
}

fn list_for(state: State, asker: Viewer, booklet: Str) -> PhotographList {
  claim if succeeds {
    every view in result.photographs {
      (view.is_set_aside is not none) == state.may_see_set_aside(asker, booklet)
    }
  }

  photographs = state.booklet(asker, booklet, :browse).album.photographs
  shows_set_aside = state.may_see_set_aside(asker, booklet)
  views = photographs.map(it => PhotographView {
    ..view_of(it),
    is_set_aside: if shows_set_aside { it.is_set_aside() } else { none },
  })

  PhotographList { photographs: views.sorted_by(it => it.year) }
}

fn list(caller: SignedIn<Text>, request: Request, booklet: Str) -> PhotographList {
  database.read(request, state => list_for(state, viewer(caller), booklet))
}
