import bytes
import ./sample_albums { album_of, favor, set_aside, upload }

// Each photograph's copies and year, with a star if it's a favorite.
fn Album.summary(self) -> Text {
  lines = @photographs.map(it => {
    star = if it.is_favorite() { "*" } else { "" }
    "{it.copies.map(sent => sent.id).join("+")} {it.details.year}{star}"
  })

  lines.join(", ")
}

fn three_uploads() -> Album {
  album_of([upload("a", 1950), upload("b", 1960), upload("c", 1970)])
}

test "copies become one photograph, which is a favorite if any of them was" {
  var album = three_uploads()
  favor(edit album, "a")
  album.mark_as_copy("a", "b")
  expect album.summary() == "b+a 1960*, c 1970"
  album.mark_as_copy("b", "a")
  expect album.summary() == "b+a 1960*, c 1970"
  album.mark_as_copy("a", "c")
  expect album.summary() == "c+b+a 1970*"
}

test "separating either of two copies gives each its year and place back, and only one is a favorite" {
  var album = three_uploads()
  favor(edit album, "a")
  album.mark_as_copy("a", "b")
  album.separate(each("a", "b"))
  album.separate("c")
  expect album.summary() == "a 1950*, b 1960, c 1970"
}

test "a photograph that was brought back isn't set aside again when its copies are separated" {
  var album = three_uploads()
  set_aside(edit album, each("a", "b"))
  album.mark_as_copy("a", "b")
  expect album.photograph("a").is_set_aside()
  set_aside(edit album, "a", false)
  album.separate(each("a", "b"))
  expect album.photographs.all(it => not it.is_set_aside())
}

test "a photograph goes with its last copy" {
  var album = three_uploads()
  album.mark_as_copy("a", "b")
  album.remove("b")
  expect album.summary() == "a 1960, c 1970"
  album.remove("a")
  expect album.summary() == "c 1970"
  expect album.remove("a") fails :no_such_upload
}

test "a mistaken mark can be taken back after the copy that it named is deleted" {
  var album = three_uploads()
  album.add(upload("d", 1980))
  for (one, other) in [("b", "a"), ("d", "c"), ("a", "c")] { album.mark_as_copy(one, other) }
  album.remove("c")
  album.separate("a")
  expect album.summary() == "a+b 1950, d 1970"
}

test "marks that are taken back in any order leave the photographs in the order they arrived" {
  var album = three_uploads()
  for id in ["a", "b"] { album.mark_as_copy(id, "c") }
  album.add(upload("d", 1940))
  for id in each(["a", "b"], ["b", "a"]) { album.separate(id) }
  expect album.summary() == "a 1950, b 1960, c 1970, d 1940"
}

// An album whose one photograph has these copies, as it was saved before marks were.
fn joined_in_version_1(
  uploads: [Upload],
  is_favorite: Bool = false,
  is_set_aside: Bool = false,
) -> Album {
  copies = uploads.map(it => {
    Details { year, branch, caption } = it.as_sent
    as_sent = OldDetails { year, branch, caption, is_favorite: false }
    OldUpload { id: it.id, pixels: it.pixels, sender: it.sender, as_sent }
  })

  details = OldDetails { ..copies[0].as_sent, is_favorite, is_set_aside }
  from_version_2(from_version_1(AlbumV1 { photographs: [OldPhotograph { details, copies }] }))
}

test "in an album that an earlier version saved, each copy has its photograph's values" {
  (is_favorite, is_set_aside) = (each(false, true), each(false, true))
  uploads: List<Upload> = [upload("a", 1950), upload("b", 1960)]
  var album = joined_in_version_1(uploads, is_favorite, is_set_aside)
  joined = album.photograph("b")
  expect joined.details == uploads[0].as_sent
  expect (joined.is_favorite(), joined.is_set_aside()) == (is_favorite, is_set_aside)
  album.separate(each("a", "b"))
  expect album.photographs.map(it => (it.is_favorite(), it.is_set_aside()))
    == [(is_favorite, is_set_aside), (is_favorite, is_set_aside)]
}

// The builds of those versions wrote these. In each, a to d were sent, of 1950 to 1980. Then a was
// corrected to 1951, made a favorite and marked as a copy of c, and d was set aside.
const saved_in_version_1: [u8] = embed "samples/album_version_1.bin"
const saved_in_version_2: [u8] = embed "samples/album_version_2.bin"

test "an album that an earlier build wrote opens, and gives back all that was saved of a mark" {
  (saved, separated) = each(
    (saved_in_version_1, "b 1960, c 1970*, d 1980, a 1951*"),
    (saved_in_version_2, "a 1951*, b 1960, c 1970, d 1980"),
  )
  var album = bytes.read_row<Album>(saved) else panic("it can't be read")
  expect album.summary() == "b 1960, c+a 1970*, d 1980"
  expect album.photographs.map(it => it.is_set_aside()) == [false, false, true]
  album.separate("a")
  expect album.summary() == separated
}

test "an album takes 2,000 uploads, counting copies" {
  var album = album_of(List.filled_by(2_000, i => upload("{i}", 1950)))
  album.mark_as_copy("0", "1")
  expect album.add(upload("more", 1950)) fails :too_many_uploads
}

type Name = a | b | c
type Mark = join(Name, Name) | separate(Name)

test "however copies are marked, each upload is in exactly one photograph" (marks: List<Mark>) {
  var album = three_uploads()
  for mark in marks {
    match mark {
      :join(one, other) => album.mark_as_copy(one.name, other.name)
      :separate(one) => album.separate(one.name)
    }

    expect album.photographs.flat_map(it => it.copies.map(sent => sent.id)).sorted()
      == ["a", "b", "c"]
    expect album.photographs.all(it => not it.copies.is_empty())
  }
}

type Sent = a | b | c | d | e | f

// An upload that's deleted is sent again, so that there are always six.
type Step = mark(Sent, Sent) | separate(Sent) | delete(Sent) | correct(Sent, Year)

// The first few of six uploads are one photograph, as it was saved before marks were.
fn album_with_old_copies(count: Size) -> Album {
  uploads = Sent.all.map(it => upload(it.name, 1950 + Int(it)))
  var album = joined_in_version_1(uploads[..count])
  for sent in uploads[count..] { album.add(sent) }
  album
}

fn Album.take_step(edit self, step: Step) {
  match step {
    :mark(one, other) => @mark_as_copy(one.name, other.name)
    :separate(one) => @separate(one.name)
    :delete(one) => {
      @remove(one.name)
      @add(upload(one.name, 1960 + Int(one)))
    }
    :correct(one, year) =>
      @describe(one.name, Changes { year, branch: "Branch of {year}", caption: "Taken in {year}" })
  }
}

fn Album.copies_of(self, sent: Sent) -> List<Text> {
  @photograph(sent.name).copies.map(it => it.id)
}

// A slow model, written from the rules for copies in NOTES.md. It has no photographs, only ties,
// oldest first. `owner` is the upload that was marked, if the tie can be taken back.
data Tie { ends: List<Sent>, owner: Sent? = none }
data Ties { all: List<Tie> }

fn Ties.copies_of(self, sent: Sent) -> List<Sent> {
  var found: List<Sent> = [sent]
  for _ in Sent.all {
    for tie in @all {
      if tie.ends.any(end => found.has(end)) { found.extend(tie.ends) }
    }

    found = Sent.all.filter(it => found.has(it))
  }

  found
}

fn Ties.leave_alone(edit self, sent: Sent) {
  first = @all.remove(@all.find_where(it => it.ends.has(sent)) else return)
  heir = first.ends.filter(end => end != sent)[0]
  for edit tie in @all {
    tie.ends = tie.ends.map(end => if end == sent { heir } else { end })
    if tie.owner == sent { tie.owner = none }
  }
}

fn Ties.take_step(edit self, step: Step) {
  match step {
    :mark(one, other) => if not @copies_of(one).has(other) {
      @all.push(Tie { ends: [one, other], owner: one })
    }
    :separate(one) => if @all.find_last_where(it => it.owner == one) is some(at) {
      _ = @all.remove(at)
    } else {
      @leave_alone(one)
    }
    :delete(one) => @leave_alone(one)
    :correct(_, _) => {}
  }
}

type OldCopyCount = Int where 1 <= it <= 4

test "uploads are copies just if the marks that stand link them" (
  old_copies: OldCopyCount,
  steps: List<Step>,
) {
  var album = album_with_old_copies(old_copies)
  var model = Ties { all: Sent.all[1..old_copies].map(it => Tie { ends: [it, :a] }) }
  for step in steps {
    album.take_step(step)
    model.take_step(step)
    for sent in Sent.all {
      expect album.copies_of(sent).sorted() == model.copies_of(sent).map(it => copy it.name)
    }
  }
}

// What a PATCH gives to the photograph that has this copy.
data Given { to: Sent, is_favorite: Bool?, is_set_aside: Bool? }

fn Album.give(edit self, given: Given) {
  Given { to, is_favorite, is_set_aside } = given
  @describe(to.name, Changes { is_favorite, is_set_aside })
}

// All that the plan and the replies are made from.
fn Album.contents(self) -> List<(Details, List<Upload>)> {
  @photographs.map(it => (it.details, it.copies))
}

test "a mark that's taken back at once leaves the photographs as they were, and in their order" (
  old_copies: OldCopyCount,
  steps: List<(Given?, Step)>,
) {
  var before = album_with_old_copies(old_copies)
  for (given, step) in steps {
    if given is some(values) { before.give(values) }
    before.take_step(step)
  }

  for one in Sent.all {
    for other in Sent.all.filter(it => not before.copies_of(one).has(it.name)) {
      var after = copy before
      after.mark_as_copy(one.name, other.name)
      after.separate(one.name)
      expect after.contents() == before.contents()
    }
  }
}

test "a photograph's first copy keeps its details, and the other side gets its own back" (
  old_copies: OldCopyCount,
  steps: List<Step>,
) {
  var album = album_with_old_copies(old_copies)

  // What each upload had when it was last a photograph's first copy, or else what it was sent with.
  var own = Map.of(album.photographs.flat_map(it => it.copies), it => (it.id, it.as_sent))
  for step in steps {
    for photograph in album.photographs { own[photograph.copies[0].id] = photograph.details }
    album.take_step(step)
    if step is :separate(_) {
      for photograph in album.photographs {
        expect photograph.details == own[photograph.copies[0].id]
      }
    }
  }
}

test "a photograph keeps nothing of a copy that has left it or been deleted" (
  old_copies: OldCopyCount,
  steps: List<Step>,
) {
  var album = album_with_old_copies(old_copies)
  for step in steps {
    album.take_step(step)
    for photograph in album.photographs {
      named = photograph.joined.keys() + photograph.links.flat_map(it => [it.upload, it.other])
      expect named.all(id => photograph.copies.any(sent => sent.id == id))
    }
  }
}

test "an album keeps nothing of an upload that's deleted" {
  var album = three_uploads()
  album.give(Given { to: :a, is_favorite: true, is_set_aside: true })
  album.mark_as_copy("a", "b")
  album.remove("a")
  kept = Upload { ..upload("b", 1960), is_favorite: true, is_set_aside: true }
  expect album.photograph("b") == Photograph { details: kept.as_sent, arrival: 1, copies: [kept] }
}

test "a photograph is a favorite, or set aside, just if one of its copies was given true" (
  old_copies: OldCopyCount,
  steps: List<(Given?, Step)>,
) {
  var album = album_with_old_copies(old_copies)
  var favorites = Map.of(Sent.all, it => (copy it.name, false)), aside = copy favorites
  for (given, step) in steps {
    if given is some(values) {
      album.give(values)
      for id in album.copies_of(values.to) {
        favorites[id] = values.is_favorite else favorites[id]
        aside[id] = values.is_set_aside else aside[id]
      }
    }

    if step is :delete(one) {
      for id in album.copies_of(one) {
        if favorites[one.name] { favorites[id] = true }
        if aside[one.name] { aside[id] = true }
      }

      // What's sent again after a deletion is a new photograph.
      favorites[one.name] = false
      aside[one.name] = false
    }

    album.take_step(step)
    for sent in Sent.all {
      (photograph, copies) = (album.photograph(sent.name), album.copies_of(sent))
      expect photograph.is_favorite() == copies.any(id => favorites[id])
      expect photograph.is_set_aside() == copies.any(id => aside[id])
    }
  }
}
