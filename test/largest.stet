// Takes the built server through the largest booklet and the largest file that it allows, and
// checks that the printer can collect that file after a crash, that frames of four sizes are
// planned in time, even with their pictures set aside or emptied by a lock, that a mark can be
// taken back from the longest chain of them, and that the booklet can be deleted.
// slow/longest_texts.sh runs it with a long BRANCH and CAPTION for each upload, and
// slow/year_spreads.sh with the uploads spread over other numbers of YEARS.
import exec
import json { Json }
import random
import settings
import web

data Login is Json { name: Text, password: Text }
data Joined is Json { token: Text }
data Made is Json { id: Text }
data FrameSize is Json { width_mm: Int, height_mm: Int }
data Frame is Json { page: Int, width_mm: Int, height_mm: Int, other_sizes: List<FrameSize> = [] }
data Layout is Json { frames: List<Frame> }

const most_frames = 100
const most_uploads = 2_000
const largest_file = 100 << 20

// Starts the server, and waits until it says that it's ready.
fn start() -> exec.Child {
  program = settings.program("PROGRAM") else panic("PROGRAM isn't set")
  options = exec.Start { output: :pipe, overrides: exec.any_environment() }
  :started(server) = exec.start(program, options) else panic("the server didn't start")
  if Exec.stream(server, :output)?.next() is none { panic("the server didn't start") }
  server
}

// A PNG's header, and then filler up to `size` bytes.
fn png(width: Int, height: Int, size: Size) -> List<u8> {
  checksum: [u8] = [0, 0, 0, 0]
  filler = size - 57
  concat([
    [0x89, 'P', 'N', 'G', '\r', '\n', 0x1A, '\n'],
    u32(13).be_bytes(),
    "IHDR",
    u32(width).be_bytes(),
    u32(height).be_bytes(),
    [8, 0, 0, 0, 0],
    checksum,
    u32(filler).be_bytes(),
    "IDAT",
    List.filled(filler, u8(7)),
    checksum,
    u32(0).be_bytes(),
    "IEND",
    checksum,
  ])
}

fn send(api: web.Client, method: Str, path: Url, body: Text) {
  _ = api.request(path, web.Request { method, body: :bytes("application/json", body) })
}

fn delete(api: web.Client, path: Url) { _ = api.request(path, web.Request { method: "DELETE" }) }

fn get_in_time(api: web.Client, path: Url) -> json.Doc {
  began = Clock.monotonic()
  reply = api.get(path)
  if Clock.monotonic() - began > 5s { panic("an answer took over five seconds") }
  reply.json()
}

fn upload(api: web.Client, booklet: Str, year: Int, file: [u8]) -> Text {
  (branch, caption) = (Env.get("BRANCH") else "b", Env.get("CAPTION") else "")
  reply = api.post(
    "/booklets/{booklet}/uploads?year={year}&branch={branch}{year % 5}&caption={caption}",
    :bytes("image/png", file),
  )
  reply.parse_json<Made>().id
}

fn check_all_are_sharp(plan: json.Doc) {
  for frame in plan.at("frames").items() {
    if frame.at("picture").at("dpi").int() < 300 { panic("a picture is blurry") }
  }
}

// ## The steps, in the order that main takes them

// Returns a client that's signed in as a new organizer.
fn sign_up(url: Url) -> web.Client {
  var api = web.Client { site: web.site(url) }
  login = Login { name: "ann", password: "a long password" }
  api.auth = web.bearer_from_secret(api.post_json<Joined>("/join", json.encode(login)).token, url)
  api
}

fn lay_out_most_frames(api: web.Client, booklet: Str) -> List<Frame> {
  frames = List.filled_by(most_frames, at => Frame {
    page: at + 1,
    width_mm: 80 + at % 7 * 10,
    height_mm: 100,
  })

  send(api, "PUT", "/booklets/{booklet}/layout", json.encode(Layout { frames }))
  frames
}

fn lock_as_cover(api: web.Client, booklet: Str, cover: Str) {
  body = json.object().put("upload", cover).put("ignores_date", true).finish()
  send(api, "PUT", "/booklets/{booklet}/locks/1", body)
}

// Half of these are too small, and nine of those are favorites. Returns their ids.
fn upload_the_rest(api: web.Client, booklet: Str) -> List<Text> {
  years = (Env.get("YEARS") else "95").to_int() else panic("YEARS isn't a number")
  var ids = List<Text>(), rng = random.new(1)
  for at in 1..most_uploads {
    height = if at % 2 == 0 { 300 } else { 1500 }
    year = 1800 + rng.below(years)
    id = upload(api, booklet, year, png(height * (80 + rng.below(60)) / 100, height, 100 + at))
    ids.push(id)
    if at % 200 == 0 {
      send(api, "PATCH", "/booklets/{booklet}/photographs/{id}", `{"is_favorite":true}`)
    }
  }

  ids
}

fn plan_and_approve(api: web.Client, booklet: Str) {
  plan = api.get("/booklets/{booklet}/plan").json()
  check_all_are_sharp(plan)
  if plan.at("omitted_favorites").items().count() != 9 { panic("a favorite isn't explained") }
  wanted = api.get("/booklets/{booklet}/wanted").json()
  if wanted.at("wanted").items().count() != 9 { panic("the wrong copies are wanted") }

  approval = json.object().put("revision", plan.at("revision").int()).finish()
  send(api, "PUT", "/booklets/{booklet}/print-order", approval)
}

fn collect_the_cover(api: web.Client, booklet: Str, cover: Str, scan: [u8]) {
  order = api.get("/booklets/{booklet}/print-order").json()
  if order.at("frames").item(0).at("original").at("upload").text() != cover {
    panic("the order is lost")
  }

  collected =
    api.request("/booklets/{booklet}/uploads/{cover}", web.Request { max_body: largest_file })
  if collected.full_body() != scan { panic("the original has changed") }
}

fn plan_with_four_sizes(api: web.Client, booklet: Str, frames: [Frame]) {
  other_sizes: List<FrameSize> = [
    FrameSize { width_mm: 20, height_mm: 25 },
    FrameSize { width_mm: 25, height_mm: 25 },
    FrameSize { width_mm: 30, height_mm: 23 },
  ]
  layout = Layout { frames: frames.map(frame => Frame { ..frame, other_sizes }) }
  send(api, "PUT", "/booklets/{booklet}/layout", json.encode(layout))

  plan = get_in_time(api, "/booklets/{booklet}/plan")
  check_all_are_sharp(plan)

  // The small favorites now fit, so a larger copy of one could only give it a main size.
  if plan.at("omitted_favorites").items().count() != 0 { panic("a favorite is left out") }
  wanted = get_in_time(api, "/booklets/{booklet}/wanted")
  helps = wanted.at("wanted").items().map(it => copy it.at("helps").text())
  if helps.is_empty() or helps.any(it => it != "main_size") { panic("the wrong copies are wanted") }
}

// The upload in each frame but the first, which is locked.
fn unlocked_pictures(api: web.Client, booklet: Str) -> List<Text> {
  plan = get_in_time(api, "/booklets/{booklet}/plan")
  ids = plan.at("frames").items().map(it => copy it.at("picture").at("upload").text())
  copy ids[1..]
}

fn set_aside(api: web.Client, booklet: Str, ids: [Text], is_set_aside: Bool) {
  body = json.object().put("is_set_aside", is_set_aside).finish()
  for id in ids {
    send(api, "PATCH", "/booklets/{booklet}/photographs/{id}", body)
  }
}

fn plan_with_pictures_set_aside(api: web.Client, booklet: Str) {
  chosen = unlocked_pictures(api, booklet)
  set_aside(api, booklet, chosen, true)
  listed = get_in_time(api, "/booklets/{booklet}/photographs")
  flags = listed.at("photographs").items().map(it => it.at("is_set_aside").bool())
  if flags.count(it => it) != chosen.size { panic("the wrong photographs are set aside") }

  wanted = get_in_time(api, "/booklets/{booklet}/wanted")
  asked = wanted.at("wanted").items().map(it => copy it.at("upload").text())
  if (unlocked_pictures(api, booklet) + asked).any(id => chosen.has(id)) {
    panic("a photograph that's set aside is placed or asked for")
  }

  set_aside(api, booklet, chosen, false)
  if unlocked_pictures(api, booklet) != chosen { panic("a photograph wasn't brought back") }
}

// Gives the cover the last year that's allowed, and locks it again with its date.
fn plan_behind_a_late_cover(api: web.Client, booklet: Str, cover: Str) {
  delete(api, "/booklets/{booklet}/locks/1")
  send(api, "PATCH", "/booklets/{booklet}/photographs/{cover}", `{"year":2200}`)
  send(api, "PUT", "/booklets/{booklet}/locks/1", json.object().put("upload", cover).finish())

  plan = get_in_time(api, "/booklets/{booklet}/plan")
  empty = plan.at("frames").items().filter(it => it.at("picture").json() == "null")
  if empty.is_empty() or empty.any(it => it.at("why_empty").at("reason").text() != "locked_dates") {
    panic("an empty frame isn't explained")
  }

  _ = get_in_time(api, "/booklets/{booklet}/wanted")
}

// Marks each upload as a copy of the one before, and takes back the mark in the middle.
fn take_back_from_chain(api: web.Client, booklet: Str, ids: [Text]) {
  for at in 1..ids.size {
    body = json.object().put("upload", ids[at - 1]).finish()
    send(api, "PUT", "/booklets/{booklet}/uploads/{ids[at]}/copy-of", body)
  }

  half = ids.size / 2
  delete(api, "/booklets/{booklet}/uploads/{ids[half]}/copy-of")

  listed = api.get("/booklets/{booklet}/photographs").json()
  sizes = listed.at("photographs").items().map(it => it.at("copies").items().count())
  if sizes != [half, half] { panic("the wrong copies were parted") }
}

fn main() {
  url = settings.url("URL") else panic("URL isn't set")
  var server = start()
  api = sign_up(url)
  booklet = api.post_json<Made>("/booklets", `{"title":"Rose"}`).id
  frames = lay_out_most_frames(api, booklet)

  scan = png(4000, 5000, largest_file)
  cover = upload(api, booklet, 1950, scan)
  lock_as_cover(api, booklet, cover)
  ids = [cover] + upload_the_rest(api, booklet)
  plan_and_approve(api, booklet)

  _ = exec.stop(server, :kill, 0s)
  server = start()
  collect_the_cover(api, booklet, cover, scan)
  delete(api, "/booklets/{booklet}/print-order")

  plan_with_four_sizes(api, booklet, frames)
  plan_with_pictures_set_aside(api, booklet)
  plan_behind_a_late_cover(api, booklet, cover)
  take_back_from_chain(api, booklet, ids)
  delete(api, "/booklets/{booklet}")
  if exec.stop(server, :term, 10s) is not :exited(0) { panic("the server didn't stop cleanly") }
}
