// The helpers that the tests in scenes/ share. Those run the real server on a simulated network,
// disk and clock.
import json
import tasks
import server/scenarios { Reply, TestClient, anonymous, as_user }
import ./album { Album, Changes, Details, Lock, Photograph }
import ./sample_files { jpeg, png }

// ## The server and its people

pub fn with_server(scenario: fn()) { scenarios.run(main, scenario) }

pub fn sign_up(name: Str) -> TestClient {
  as_user(name).with_login(anonymous().post("/join", "name={name}&password={name}+password", :form))
}

// A booklet's path, and the people who work on it.
pub data Family { path: Text, organizer: TestClient, relative: TestClient, printer: TestClient }

// Returns the guest and their id.
pub fn invite(organizer: TestClient, path: Str, name: Str, role: Str) -> (TestClient, Text) {
  reply =
    organizer.post("{path}/guests", json.object().put("name", name).put("role", role).finish())
  (as_user(name).with_login(reply, token_at: "key"), reply.text_at("id"))
}

pub fn new_family(name: Str = "ann") -> Family { start_booklet(sign_up(name), name) }

pub fn start_booklet(organizer: TestClient, name: Str) -> Family {
  started = organizer.post("/booklets", json.object().put("title", "{name}'s mother").finish())
  path = "/booklets/{started.text_at("id")}"
  Family {
    path,
    organizer,
    relative: invite(organizer, path, "{name}'s cousin", "relative").0,
    printer: invite(organizer, path, "{name}'s printer", "printer").0,
  }
}

// ## Sending pictures

pub fn send(
  client: TestClient,
  path: Str,
  file: [u8],
  query: Str = "year=1950&branch=Hill",
) -> Reply {
  client.call_with_bytes("POST", "{path}/uploads?{query}", file)
}

// A relative sends a picture that the booklet doesn't have yet. Returns its id.
pub fn Family.upload(self, year: Int, width: Int, height: Int, branch: Str = "Hill") -> Text {
  reply =
    send(@relative, @path, jpeg(width, height, "{year} {branch}"), "year={year}&branch={branch}")
  expect reply.status() == 201
  reply.text_at("id")
}

// A relative sends several different pictures of 1950. Returns their ids.
pub fn Family.upload_many(self, count: Size, width: Int, height: Int, branch: Str) -> List<Text> {
  List.filled_by(count, nth => {
    file = jpeg(width, height, "{branch} {nth}")
    send(@relative, @path, file, "year=1950&branch={branch}").text_at("id")
  })
}

// ## The organizer's requests

// A frame's widths and heights in mm, with the main size first.
pub type Sizes = List<(Int, Int)>

pub const one_size: Sizes = [(150, 100)]
pub const three_sizes: Sizes = [(150, 100), (70, 100), (75, 50)]

pub fn size_json(size: (Int, Int)) -> Text { "\{\"width_mm\":{size.0},\"height_mm\":{size.1}}" }

// Sends a layout of these frames, one to a page, and of this JSON as the standard if there is any.
// It's written by hand, so that it can hold what a Layout can't.
pub fn Family.offer(self, frames: [Sizes], standard: Str? = none) -> Reply {
  items = List.filled_by(
    frames.size,
    at => json.object()
      .put("page", at + 1)
      .put("width_mm", frames[at][0].0)
      .put("height_mm", frames[at][0].1)
      .raw("other_sizes", "[{frames[at][1..].map(size_json).join(",")}]")
      .finish(),
  )
  layout = if standard is some(given) {
    json.object().raw("standard", given)
  } else {
    json.object()
  }

  @organizer.put("{@path}/layout", layout.raw("frames", "[{items.join(",")}]").finish())
}

// Offers this many frames of 150 by 100 mm.
pub fn Family.lay_out(self, count: Size) -> Reply { @offer(List.filled(count, one_size)) }

pub fn Family.favor(self, id: Str) {
  expect @organizer.patch("{@path}/photographs/{id}", `{"is_favorite":true}`).status() == 204
}

pub fn Family.set_aside(self, id: Str, is_set_aside: Bool = true) -> Reply {
  body = json.object().put("is_set_aside", is_set_aside).finish()
  @organizer.patch("{@path}/photographs/{id}", body)
}

pub fn Family.mark_as_copy(self, id: Str, other: Str) -> Reply {
  @organizer.put("{@path}/uploads/{id}/copy-of", json.object().put("upload", other).finish())
}

pub fn Family.separate(self, id: Str) -> Reply { @organizer.delete("{@path}/uploads/{id}/copy-of") }

pub fn Family.lock(self, frame: Int, id: Str) -> Reply {
  @organizer.put("{@path}/locks/{frame}", json.object().put("upload", id).finish())
}

pub fn Family.lock_at(self, frame: Int, id: Str, size: (Int, Int)) -> Reply {
  body = json.object().put("upload", id).raw("size", size_json(size)).finish()
  @organizer.put("{@path}/locks/{frame}", body)
}

pub fn Family.approve(self, revision: Int) -> Reply {
  @organizer.put("{@path}/print-order", json.object().put("revision", revision).finish())
}

// Sends two requests at once. The test is run again for other orders of the server's tasks.
pub fn at_once(first: fn() -> Reply, second: fn() -> Reply) -> List<Reply> {
  simulate(only: [], () => tasks.map_index(2, i => if i == 0 { first() } else { second() }))
}

// ## Reading the replies

pub fn statuses_of(replies: [Reply]) -> List<Int> { replies.map(it => it.status()) }

pub fn Family.plan(self) -> Reply { @organizer.get("{@path}/plan") }

// What `describe` makes of each item of one of a reply's lists.
fn items<T: Owned>(
  reply: Reply,
  list: Str,
  describe: fn(json.Node) -> T fails json.Error,
) -> List<T> {
  json.parse(reply.body).at(list).items().map(it => describe(it))
}

// Each frame's size, and then its upload and resolution if it has a picture.
pub fn Family.frames(self) -> List<Text> {
  items(@plan(), "frames", frame => {
    size = "{frame.at("width_mm").int()}x{frame.at("height_mm").int()}"
    picture = frame.at("picture")
    if picture.json() == "null" { return size }
    "{size} {picture.at("upload").text()} {picture.at("dpi").int()}"
  })
}

// The year of each frame's picture.
pub fn Family.years(self) -> List<Int> {
  items(@plan(), "frames", it => it.at("picture").at("year").int())
}

// The branch of each frame's picture.
pub fn Family.branches(self) -> List<Text> {
  items(@plan(), "frames", it => copy it.at("picture").at("branch").text())
}

// Why each frame is empty, or a dash if it isn't.
pub fn Family.reasons_empty(self) -> List<Text> {
  items(@plan(), "frames", frame => {
    why = frame.at("why_empty")
    if why.json() == "null" { "-" } else { copy why.at("reason").text() }
  })
}

// Each omitted favorite's first copy, with the reason and the explanation.
pub fn Family.omissions(self) -> List<Text> {
  items(@plan(), "omitted_favorites", omitted => {
    id = omitted.at("photograph").at("copies").item(0).at("id").text()
    "{id} {omitted.at("reason").text()}: {omitted.at("explanation").text()}"
  })
}

// Each photograph's copies and details, with a star if it's a favorite.
pub fn Family.photographs(self) -> List<Text> {
  items(@relative.get("{@path}/photographs"), "photographs", listed => {
    ids = listed.at("copies").items().map(it => copy it.at("id").text())
    texts = ["branch", "caption"].map(it => copy listed.at(it).text())
    star = if listed.at("is_favorite").bool() { "*" } else { "" }
    "{ids.join("+")} {listed.at("year").int()} {texts.join(" ")}{star}"
  })
}

// What the organizer's list says of each photograph, in life order.
pub fn Family.are_set_aside(self) -> List<Bool> {
  items(@organizer.get("{@path}/photographs"), "photographs", it => it.at("is_set_aside").bool())
}

// ## Booklets to start from

// Lays out three frames, and sends a wedding picture, its scan and a favorite of a retirement.
pub fn Family.wedding_and_retirement(self) -> (Text, Text, Text) {
  _ = @lay_out(3)
  a = send(@relative, @path, jpeg(1800, 1200), "year=1962&branch=Hill&caption=Wedding")
  b = send(@relative, @path, jpeg(3600, 2400), "year=1963&branch=Diaz&caption=Wedding+scan")
  c = send(@relative, @path, jpeg(2400, 1600), "year=1990&branch=Lee&caption=Retirement")
  @favor(c.text_at("id"))
  (a.text_at("id"), b.text_at("id"), c.text_at("id"))
}

// A family whose booklet has a locked picture and a spare one, so that every route has something to
// name.
pub fn busy_family(name: Str) -> Family {
  family = new_family(name)
  _ = family.lay_out(2)
  expect family.lock(1, family.upload(1940, 3000, 2000)).status() == 204
  _ = family.upload(1941, 300, 200)
  family
}

// Builds this album through the routes. Returns the file that was sent for each upload's id.
pub fn Family.rebuild(self, model: Album) -> Map<Text, List<u8>> {
  expect @organizer.put("{@path}/layout", json.encode(model.layout)).status() == 204
  var ids = Map<Text, Text>(), files = Map<Text, List<u8>>()
  for photograph in model.photographs {
    for sent in photograph.copies {
      file = png(sent.pixels.width, sent.pixels.height, exif: "upload {sent.id}")
      id = send(@relative, @path, file).text_at("id")
      ids[sent.id] = id
      files[id] = file
      expect @mark_as_copy(id, ids[photograph.copies[0].id]).status() == 204
    }

    Details { year, branch, .. } = photograph.details
    (is_favorite, is_set_aside) = (photograph.is_favorite(), photograph.is_set_aside())
    changes = Changes { year, branch, caption: photograph.copies[0].id, is_favorite, is_set_aside }
    address = "{@path}/photographs/{ids[photograph.copies[0].id]}"
    expect @organizer.patch(address, json.encode(changes)).status() == 204
  }

  for at, lock in model.locks {
    body = json.encode(Lock { ..lock, upload: ids[lock.upload] })
    expect @organizer.put("{@path}/locks/{at + 1}", body).status() == 204
  }

  files
}

// `rebuild` captions each photograph with the model's id for it.
pub fn photograph_at(reply: Reply, item: Str, model: Album) -> Photograph {
  found = model.photographs.first_where(it => it.copies[0].id == reply.text_at("{item}.caption"))
    else panic("there's no such photograph")
  expect reply.int_at("{item}.year") == found.details.year
  expect reply.text_at("{item}.branch") == found.details.branch
  expect reply.json_at("{item}.is_favorite") == "{found.is_favorite()}"
  found
}
