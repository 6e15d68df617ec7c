// These tests run the real server on a simulated network, disk and clock.
import json
import tasks
import server/scenarios { Reply, TestClient, anonymous, as_user, kill, power_loss, start }
import ./album { Album, Changes, Details, Lock, Photograph }
import ./printing
import ./sample_files { jpeg, png }

// ## The server and its people

pub fn with_server(scenario: fn()) { scenarios.run(main, scenario) }

pub fn sign_up(name: Str) -> TestClient {
  as_user(name).with_login(anonymous().post("/join", "name={name}&password={name}+password", :form))
}

// A booklet's path, and the people who work on it.
pub data Family { path: Text, organizer: TestClient, relative: TestClient, printer: TestClient }

// Returns the guest and their id.
pub fn invite(organizer: TestClient, path: Str, name: Str, role: Str) -> (TestClient, Text) {
  reply =
    organizer.post("{path}/guests", json.object().put("name", name).put("role", role).finish())
  (as_user(name).with_login(reply, token_at: "key"), reply.text_at("id"))
}

pub fn new_family(name: Str = "ann") -> Family { start_booklet(sign_up(name), name) }

pub fn start_booklet(organizer: TestClient, name: Str) -> Family {
  started = organizer.post("/booklets", json.object().put("title", "{name}'s mother").finish())
  path = "/booklets/{started.text_at("id")}"
  Family {
    path,
    organizer,
    relative: invite(organizer, path, "{name}'s cousin", "relative").0,
    printer: invite(organizer, path, "{name}'s printer", "printer").0,
  }
}

// ## Sending pictures

pub fn send(
  client: TestClient,
  path: Str,
  file: [u8],
  query: Str = "year=1950&branch=Hill",
) -> Reply {
  client.call_with_bytes("POST", "{path}/uploads?{query}", file)
}

// A relative sends a picture that the booklet doesn't have yet. Returns its id.
pub fn Family.upload(self, year: Int, width: Int, height: Int, branch: Str = "Hill") -> Text {
  reply =
    send(@relative, @path, jpeg(width, height, "{year} {branch}"), "year={year}&branch={branch}")
  expect reply.status() == 201
  reply.text_at("id")
}

// A relative sends several different pictures of 1950. Returns their ids.
pub fn Family.upload_many(self, count: Size, width: Int, height: Int, branch: Str) -> List<Text> {
  List.filled_by(count, nth => {
    file = jpeg(width, height, "{branch} {nth}")
    send(@relative, @path, file, "year=1950&branch={branch}").text_at("id")
  })
}

// ## The organizer's requests

// Gives the booklet this many frames of 150 by 100 mm, one to a page.
pub fn Family.lay_out(self, count: Size) -> Reply {
  frames =
    List.filled_by(count, at => printing.Frame { page: at + 1, width_mm: 150, height_mm: 100 })
  @organizer.put("{@path}/layout", json.object().put("frames", frames).finish())
}

pub fn size_json(size: (Int, Int)) -> Text { "\{\"width_mm\":{size.0},\"height_mm\":{size.1}}" }

// Sets a frame for each list of sizes, whose first is the main one. They're all on page 1.
pub fn Family.offer(self, frames: [List<(Int, Int)>], min_dpi: Int = 300) -> Reply {
  items = frames.map(
    sizes => json.object()
      .put("page", 1)
      .put("width_mm", sizes[0].0)
      .put("height_mm", sizes[0].1)
      .raw("other_sizes", "[{sizes[1..].map(size_json).join(",")}]")
      .finish()
  )
  layout = json.object().object("standard", json.object().put("min_dpi", min_dpi))
  @organizer.put("{@path}/layout", layout.raw("frames", "[{items.join(",")}]").finish())
}

pub const three_sizes: List<(Int, Int)> = [(150, 100), (70, 100), (75, 50)]

pub fn Family.favor(self, id: Str) {
  expect @organizer.patch("{@path}/photographs/{id}", `{"is_favorite":true}`).status() == 204
}

pub fn Family.set_aside(self, id: Str, is_set_aside: Bool = true) -> Reply {
  body = json.object().put("is_set_aside", is_set_aside).finish()
  @organizer.patch("{@path}/photographs/{id}", body)
}

pub fn Family.mark_as_copy(self, id: Str, other: Str) -> Reply {
  @organizer.put("{@path}/uploads/{id}/copy-of", json.object().put("upload", other).finish())
}

pub fn Family.separate(self, id: Str) -> Reply { @organizer.delete("{@path}/uploads/{id}/copy-of") }

pub fn Family.lock(self, frame: Int, id: Str) -> Reply {
  @organizer.put("{@path}/locks/{frame}", json.object().put("upload", id).finish())
}

pub fn Family.lock_at(self, frame: Int, id: Str, size: (Int, Int)) -> Reply {
  body = json.object().put("upload", id).raw("size", size_json(size)).finish()
  @organizer.put("{@path}/locks/{frame}", body)
}

pub fn Family.approve(self, revision: Int) -> Reply {
  @organizer.put("{@path}/print-order", json.object().put("revision", revision).finish())
}

// ## Reading the replies

pub fn Family.plan(self) -> Reply { @organizer.get("{@path}/plan") }

// Each frame's size, and then its upload and resolution if it has a picture.
pub fn Family.frames(self) -> List<Text> {
  shown = @plan()
  List.filled_by(shown.int_at("frames.size"), at => {
    size = "{shown.int_at("frames.{at}.width_mm")}x{shown.int_at("frames.{at}.height_mm")}"
    picture = "frames.{at}.picture"
    if shown.json_at(picture) == "null" { return size }
    "{size} {shown.text_at("{picture}.upload")} {shown.int_at("{picture}.dpi")}"
  })
}

// The year of each frame's picture.
pub fn Family.years(self) -> List<Int> {
  shown = @plan()
  List.filled_by(shown.int_at("frames.size"), at => shown.int_at("frames.{at}.picture.year"))
}

pub fn Family.omissions(self) -> List<Text> {
  shown = @plan()
  List.filled_by(shown.int_at("omitted_favorites.size"), at => {
    item = "omitted_favorites.{at}"
    id = shown.text_at("{item}.photograph.copies.0.id")
    "{id} {shown.text_at("{item}.reason")}: {shown.text_at("{item}.explanation")}"
  })
}

// Each photograph's copies and details, with a star if it's a favorite.
pub fn Family.photographs(self) -> List<Text> {
  listed = @relative.get("{@path}/photographs")
  List.filled_by(listed.int_at("photographs.size"), at => {
    item = "photographs.{at}"
    count = listed.int_at("{item}.copies.size")
    ids = List.filled_by(count, nth => listed.text_at("{item}.copies.{nth}.id"))
    texts = ["branch", "caption"].map(it => listed.text_at("{item}.{it}"))
    star = if listed.json_at("{item}.is_favorite") == "true" { "*" } else { "" }
    "{ids.join("+")} {listed.int_at("{item}.year")} {texts.join(" ")}{star}"
  })
}

// What the organizer's list says of each photograph, in life order.
pub fn Family.are_set_aside(self) -> List<Bool> {
  listed = @organizer.get("{@path}/photographs")
  List.filled_by(
    listed.int_at("photographs.size"),
    at => json.decode<Bool>(listed.json_at("photographs.{at}.is_set_aside")),
  )
}

// ## Booklets to start from

// Lays out three frames, and sends a wedding picture, its scan and a favorite of a retirement.
pub fn Family.wedding_and_retirement(self) -> (Text, Text, Text) {
  _ = @lay_out(3)
  a = send(@relative, @path, jpeg(1800, 1200), "year=1962&branch=Hill&caption=Wedding")
  b = send(@relative, @path, jpeg(3600, 2400), "year=1963&branch=Diaz&caption=Wedding+scan")
  c = send(@relative, @path, jpeg(2400, 1600), "year=1990&branch=Lee&caption=Retirement")
  @favor(c.text_at("id"))
  (a.text_at("id"), b.text_at("id"), c.text_at("id"))
}

// A family whose booklet has a locked picture and a spare one, so that every route has something to
// name.
pub fn busy_family(name: Str) -> Family {
  family = new_family(name)
  _ = family.lay_out(2)
  expect family.lock(1, family.upload(1940, 3000, 2000)).status() == 204
  _ = family.upload(1941, 300, 200)
  family
}

// Builds this album through the routes. Returns the file that was sent for each upload's id.
pub fn Family.rebuild(self, model: Album) -> Map<Text, List<u8>> {
  expect @organizer.put("{@path}/layout", json.encode(model.layout)).status() == 204
  var ids = Map<Text, Text>(), files = Map<Text, List<u8>>()
  for photograph in model.photographs {
    for sent in photograph.copies {
      file = png(sent.pixels.width, sent.pixels.height, exif: "upload {sent.id}")
      id = send(@relative, @path, file).text_at("id")
      ids[sent.id] = id
      files[id] = file
      expect @mark_as_copy(id, ids[photograph.copies[0].id]).status() == 204
    }

    Details { year, branch, is_favorite, is_set_aside, .. } = photograph.details
    changes = Changes { year, branch, caption: photograph.copies[0].id, is_favorite, is_set_aside }
    address = "{@path}/photographs/{ids[photograph.copies[0].id]}"
    expect @organizer.patch(address, json.encode(changes)).status() == 204
  }

  for at, lock in model.locks {
    body = json.encode(Lock { ..lock, upload: ids[lock.upload] })
    expect @organizer.put("{@path}/locks/{at + 1}", body).status() == 204
  }

  files
}

// `rebuild` captions each photograph with the model's id for it.
pub fn photograph_at(reply: Reply, item: Str, model: Album) -> Photograph {
  found = model.photographs.first_where(it => it.copies[0].id == reply.text_at("{item}.caption"))
    else panic("there's no such photograph")
  expect reply.int_at("{item}.year") == found.details.year
  expect reply.text_at("{item}.branch") == found.details.branch
  expect reply.json_at("{item}.is_favorite") == "{found.details.is_favorite}"
  found
}

// ## Scenes

test "a photograph that's set aside is kept, and only the organizer's list says so" with scenarios {
  with_server(() => {
    family = new_family()
    Family { path, relative, .. } = family
    file = png(1800, 1200)
    _ = family.upload(1950, 1800, 1200)
    x = send(relative, path, file, "year=1960&branch=Hill").text_at("id")
    before = relative.get("{path}/photographs")
    expect family.are_set_aside() == [false, false]
    expect before.int_at("photographs.size") == 2 and not before.contains("aside")

    expect family.set_aside(x).status() == 204
    for _ in 0..2 {
      expect family.are_set_aside() == [false, true]
      expect relative.get("{path}/photographs").body == before.body
      expect relative.get("{path}/uploads/{x}").bytes() == file
      power_loss()
      start([])
    }

    expect family.set_aside(x, false).status() == 204
    expect family.are_set_aside() == [false, false]
  })
}

test "only the organizer sets a photograph aside, with true or false, alone or with other fields"
    with scenarios {
  with_server(() => {
    family = new_family()
    Family { path, organizer, relative, printer } = family
    _ = family.lay_out(1)
    w = family.upload(1950, 1800, 1200)
    address = "{path}/photographs/{w}"
    for guest in [relative, printer] {
      expect guest.patch(address, `{"is_set_aside":true}`).status() == 403
    }

    expect organizer.patch(address, `{"is_set_aside":"yes"}`).status() == 400
    expect family.frames() == ["150x100 {w} 304"]

    expect organizer.patch(address, `{"is_set_aside":true,"year":1951}`).status() == 204
    for value in ["null", "0", `"false"`] {
      expect organizer.patch(address, "\{\"is_set_aside\":{value}}").status() == 400
    }

    expect family.are_set_aside() == [true] and family.photographs() == ["{w} 1951 Hill "]
  })
}

test "another photograph takes the frame of one that's set aside, until it's brought back"
    with scenarios {
  with_server(() => {
    family = new_family()
    _ = family.offer([[(150, 100), (70, 100)]])
    (w, u) = (family.upload(1950, 1800, 1200), family.upload(1950, 1200, 1800))
    expect family.frames() == ["150x100 {w} 304"]
    expect family.set_aside(w).status() == 204
    expect family.frames() == ["70x100 {u} 435"]
    _ = family.set_aside(w, false)
    expect family.frames() == ["150x100 {w} 304"]
  })
}

test "a photograph that's set aside leaves a frame empty, and the printer can't get it"
    with scenarios {
  with_server(() => {
    family = new_family()
    Family { path, printer, .. } = family
    _ = family.lay_out(2)
    (w, x) = (family.upload(1950, 1800, 1200), family.upload(1960, 1800, 1200))
    _ = family.set_aside(x)
    expect family.frames() == ["150x100 {w} 304", "150x100"]
    kill()
    start([])
    expect family.frames() == ["150x100 {w} 304", "150x100"]

    expect family.approve(family.plan().int_at("revision")).status() == 204
    order = printer.get("{path}/print-order")
    expect order.text_at("frames.0.original.upload") == w
    expect order.json_at("frames.1.original") == "null"
    expect printer.get("{path}/uploads/{x}").status() == 403
    expect family.set_aside(w).text_at("error") == "sent_to_print"
  })
}

test "a photograph that's set aside isn't asked for, and those that would replace it are"
    with scenarios {
  with_server(() => {
    family = new_family()
    Family { path, relative, .. } = family
    _ = family.lay_out(1)
    (w, t) = (family.upload(1950, 1800, 1200), family.upload(1950, 600, 400))
    expect relative.get("{path}/wanted").int_at("wanted.size") == 0

    _ = family.set_aside(w)
    expect family.frames() == ["150x100"]
    wanted = relative.get("{path}/wanted")
    expect wanted.int_at("wanted.size") == 1 and wanted.text_at("wanted.0.upload") == t
    expect wanted.json_at("wanted.0.needed") == `{"width":1773,"height":1182}`
    expect wanted.text_at("wanted.0.helps") == "include"

    _ = family.set_aside(t)
    expect relative.get("{path}/wanted").int_at("wanted.size") == 0
  })
}

test "a photograph stays set aside when it's sent again, or its caption changes" with scenarios {
  with_server(() => {
    family = new_family()
    Family { path, organizer, relative, .. } = family
    _ = family.lay_out(1)
    w = send(organizer, path, jpeg(1800, 1200)).text_at("id")
    _ = family.set_aside(w)
    again = send(relative, path, jpeg(1800, 1200))
    expect again.status() == 200 and again.text_at("id") == w
    expect family.frames() == ["150x100"]

    expect organizer.patch("{path}/photographs/{w}", `{"caption":"Ward 4"}`).status() == 204
    expect family.are_set_aside() == [true] and family.frames() == ["150x100"]
  })
}

test "a favorite that's set aside is explained, before any other reason" with scenarios {
  with_server(() => {
    family = new_family()
    _ = family.lay_out(each(0, 1))
    id = family.upload(1950, 1800, 1200)
    family.favor(id)
    before = family.omissions()
    _ = family.set_aside(id)
    expect family.omissions() == ["{id} set_aside: You've set it aside."]

    _ = family.set_aside(id, false)
    expect family.omissions() == before and not family.plan().contains("aside")
  })
}

test "when a photograph is set aside during an approval, one of them is refused" with scenarios {
  with_server(() => {
    family = new_family()
    _ = family.lay_out(1)
    id = family.upload(1950, 1800, 1200)
    seen = family.plan().int_at("revision")
    statuses = simulate(only: [], () => tasks.map_index(2, i => {
      reply = if i == 0 { family.approve(seen) } else { family.set_aside(id) }
      reply.status()
    }))

    is_printed = family.printer.get("{family.path}/uploads/{id}").status() == 200
    expect statuses == if is_printed { [204, 409] } else { [409, 204] }
    expect family.are_set_aside() == [not is_printed]
  })
}

test "a locked photograph isn't set aside, by any copy or by a mark, until it's unlocked"
    with scenarios {
  with_server(() => {
    family = new_family()
    (a, b, c) = family.wedding_and_retirement()
    _ = family.mark_as_copy(b, a)
    expect family.lock(2, a).status() == 204 and family.set_aside(c).status() == 204
    before = (family.photographs(), family.plan().body)
    for refused in [
      family.set_aside(a),
      family.set_aside(b),
      family.mark_as_copy(c, b),
      family.mark_as_copy(a, c),
    ] {
      expect refused.status() == 409 and refused.text_at("error") == "locked"
    }

    expect family.set_aside(a, false).status() == 204
    expect (family.photographs(), family.plan().body) == before

    _ = family.organizer.delete("{family.path}/locks/2")
    expect family.set_aside(b).status() == 204 and family.are_set_aside() == [true, true]
  })
}

test "no copy of a photograph that's set aside can be locked until it's brought back"
    with scenarios {
  with_server(() => {
    family = new_family()
    (a, b, _) = family.wedding_and_retirement()
    _ = family.mark_as_copy(b, a)
    _ = family.set_aside(a)
    cover = json.encode(Lock { upload: a, ignores_date: true })
    for refused in [family.lock(1, b), family.organizer.put("{family.path}/locks/1", cover)] {
      expect refused.status() == 409 and refused.text_at("error") == "set_aside"
    }

    _ = family.set_aside(a, false)
    expect family.lock(1, b).status() == 204
  })
}

test "when a photograph is locked and set aside at once, only one happens" with scenarios {
  with_server(() => {
    family = new_family()
    _ = family.lay_out(1)
    id = family.upload(1950, 1800, 1200)
    statuses = simulate(only: [], () => tasks.map_index(2, i => {
      reply = if i == 0 { family.lock(1, id) } else { family.set_aside(id) }
      reply.status()
    }))

    is_locked = family.plan().json_at("frames.0.lock") != "null"
    expect statuses == if is_locked { [204, 409] } else { [409, 204] }
    expect family.are_set_aside() == [not is_locked]
  })
}
