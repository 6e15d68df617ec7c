// These tests break each rule that `State.rules` runs, on purpose. The routes never do, so nothing
// else would notice if a rule were weakened or removed.
import tasks
import ./printing { Crop, FrameSize }
import ./sample_albums

fn add_sample(edit state: State, organizer: Str, id: Str) {
  state.booklets.put(id, Booklet { organizer, title: "Rose" })
}

fn add_upload(edit state: State, id: Str) {
  change_album(edit state, it => it.add(sample_albums.upload(id, 1950, 900, 600)))
  put_original(edit state, id, "file {id}")
}

fn put_original(edit state: State, id: Str, contents: Str) {
  measured = Measured {
    format: :jpeg,
    pixels: printing.Pixels { width: 900, height: 600 },
    orientation: 1,
  }

  state.originals.put(("rose", id), Original { file: attachments.fake_file(contents), measured })
}

fn change_album(edit state: State, change: fn(edit Album) fails Refusal) {
  _ = state.booklets.update("rose", booklet => {
    booklet.album.edit_value(change)
    booklet.revision += 1
  }) catch _ {
    panic("it was refused")
  }
}

fn set_aside(edit state: State, id: Str) {
  change_album(edit state, it => sample_albums.set_aside(edit it, id))
}

fn invite(edit state: State, id: Str, role: GuestRole = :relative) {
  state.guests.put(("rose", id), Guest { name: id, role, key_hash: id })
}

// Ann organizes the booklet "rose". Cy is a relative, and Pat is the printer.
fn sample_state() -> State {
  var state = State {}
  add_sample(edit state, "ann", "rose")
  invite(edit state, "cy")
  invite(edit state, "pat", :printer)
  add_upload(edit state, "first")
  state
}

// The first rule that the edit breaks.
fn rule_broken(before: State, user_id: Str, make_edit: fn(edit State)) -> Text? {
  var after = copy before, tx = saved_state.fake_tx(user_id, Moment.epoch())
  make_edit(edit after)
  saved_state.run_rules(before, after, edit tx)
  tx.broken_rule.map(broken => "{broken.text()}")
}

fn is_allowed(before: State, user_id: Str, make_edit: fn(edit State)) -> Bool {
  rule_broken(before, user_id, make_edit) is none
}

const who_may_change = "only its organizer can change a booklet, though a relative may add to it"

test "only its organizer can change a booklet" {
  before = sample_state()
  expect is_allowed(before, "ann", state => state.booklets.remove("rose"))
  expect not is_allowed(before, "bo", state => state.booklets.remove("rose"))
  expect rule_broken(before, each("ann", "bo"), state => add_sample(edit state, "bo", "rose"))
    == who_may_change
  expect not is_allowed(before, "bo", state => add_sample(edit state, "ann", "other"))
  expect rule_broken(before, each("bo", "cy", "pat"), state => order(edit state, []))
    == who_may_change
}

test "an organizer has at most 1,000 booklets" {
  before = sample_state()
  expect is_allowed(
    before,
    "ann",
    state => for i in 1..1_000 { add_sample(edit state, "ann", "{i}") },
  )
  expect not is_allowed(
    before,
    "ann",
    state => for i in 0..1_000 { add_sample(edit state, "ann", "{i}") },
  )
}

test "a removed organizer's booklets are deleted, and nobody else's are" {
  var state = sample_state(), tx = saved_state.fake_tx("ann", Moment.epoch())
  add_sample(edit state, "bo", "other")
  add_sample(edit state, "ann", "second")
  while state.erase_next_booklet(edit tx, "ann") {}
  expect state.booklets.all().keys() == ["other"]
    and state.guests.size() == 0
    and state.originals.size() == 0
}

test "a change erases one booklet at most" {
  var before = sample_state()
  add_sample(edit before, "ann", "other")
  expect is_allowed(before, "ann", state => state.erase_booklet("rose"))
  expect rule_broken(
    before,
    "ann",
    state => for id in ["rose", "other"] { state.erase_booklet(id) },
  ) == "a change erases one booklet at most"
}

// Every other family's writes wait for a change, so the store asks for 10,000 rows in one at most.
test "a busy organizer's rows aren't all erased in one change" {
  var state = State {}, tx = saved_state.fake_tx("ann", Moment.epoch())
  for booklet in 0..25 {
    add_sample(edit state, "ann", "{booklet}")
    for at in 0..max_guests_per_booklet {
      id = "{booklet} {at}"
      state.guests.put(("{booklet}", id), Guest { name: id, role: :relative, key_hash: id })
    }
  }

  before = state.guests.size()
  _ = state.erase_next_booklet(edit tx, "ann")
  expect 0 < before - state.guests.size() <= 10_000
}

test "only its organizer can change a booklet's guests" {
  before = sample_state()
  user = each("ann", "bo", "cy", "pat")
  expect is_allowed(before, user, state => invite(edit state, "dee")) == (user == "ann")
  expect is_allowed(before, user, state => state.guests.remove(("rose", "cy"))) == (user == "ann")
}

test "a booklet has at most 500 guests" {
  before = sample_state()
  expect is_allowed(before, "ann", state => for i in 2..500 { invite(edit state, "{i}") })
  expect not is_allowed(before, "ann", state => for i in 2..501 { invite(edit state, "{i}") })
}

test "a relative can add photographs, and change nothing else" {
  before = sample_state()
  expect is_allowed(before, "cy", state => add_upload(edit state, "second"))
  expect not is_allowed(before, each("bo", "pat"), state => add_upload(edit state, "second"))
  expect not is_allowed(before, "cy", state => change_album(edit state, it => it.remove("first")))
  expect rule_broken(before, "cy", state => set_aside(edit state, "first")) == who_may_change
  layout = album.Layout { standard: printing.Standard { min_dpi: 72 }, frames: [] }
  expect not is_allowed(
    before,
    "cy",
    state => change_album(edit state, it => it.set_layout(layout)),
  )
  expect not is_allowed(before, "cy", state => state.booklets.remove("rose"))
}

test "a relative can't give a copy a value, even one that its photograph has already" {
  var before = sample_state()
  changes = each(album.Changes { is_favorite: true }, album.Changes { is_set_aside: true })
  add_upload(edit before, "second")
  change_album(edit before, it => {
    it.describe("first", changes)
    it.mark_as_copy("second", "first")
  })

  expect rule_broken(
    before,
    "cy",
    state => change_album(edit state, it => it.describe("second", changes)),
  ) == who_may_change
}

test "a relative's new photograph can't be a favorite, or set aside" {
  changes = each(album.Changes { is_favorite: true }, album.Changes { is_set_aside: true })
  expect rule_broken(sample_state(), "cy", state => {
    add_upload(edit state, "second")
    change_album(edit state, it => it.describe("second", changes))
  }) == who_may_change
}

test "an original is never altered, and only the organizer deletes one" {
  before = sample_state()
  user = each("ann", "bo", "cy", "pat")
  expect not is_allowed(before, user, state => put_original(edit state, "first", "another file"))
  expect is_allowed(before, user, state => state.originals.remove(("rose", "first")))
    == (user == "ann")
}

test "a locked picture keeps every rule, and a relative can't unlock it" {
  var before = sample_state()
  frames = [printing.Frame { page: 1, width_mm: 60, height_mm: 40 }]
  change_album(edit before, it => {
    it.set_layout(album.Layout { frames })
    it.lock(0, album.Lock { upload: "first" })
  })

  expect is_allowed(before, "ann", state => change_album(edit state, it => it.unlock(0)))
  expect rule_broken(before, "cy", state => change_album(edit state, it => it.unlock(0)))
    == who_may_change
  expect not is_allowed(before, "ann", state => change_album(edit state, it => it.remove("first")))
  expect rule_broken(before, "ann", state => set_aside(edit state, "first"))
    == "a locked picture keeps every rule"
}

type Slip =
  | unlocks_another
  | swaps_the_picture
  | changes_the_size
  | changes_the_main_size
  | drops_the_frame
  | moves_the_frame
  | deletes_the_picture
  | starts_again

test "a lock stays unless the organizer unlocks it, and does nothing else" {
  var before = sample_state()
  for id in ["second", "spare"] { add_upload(edit before, id) }
  smaller = printing.Frame { page: 1, width_mm: 30, height_mm: 20 }
  frame = printing.Frame {
    page: 1,
    width_mm: 60,
    height_mm: 40,
    other_sizes: [smaller.main_size()],
  }

  change_album(edit before, it => {
    it.set_layout(album.Layout { frames: [frame, frame] })
    it.lock(0, album.Lock { upload: "first" })
    it.lock(1, album.Lock { upload: "second" })
  })

  expect is_allowed(before, "ann", state => change_album(edit state, it => it.unlock(1)))
  expect is_allowed(before, "ann", state => add_upload(edit state, "late"))

  slip = each(Slip.all)
  expect rule_broken(before, "ann", state => change_album(edit state, it => {
    it.unlock(1)
    match slip {
      :unlocks_another => it.unlock(0)
      :swaps_the_picture => it.lock(1, album.Lock { upload: "spare" })
      :changes_the_size => it.lock(1, album.Lock { upload: "second", size: smaller.main_size() })
      :changes_the_main_size => {
        it.set_layout(album.Layout { frames: [frame, smaller] })
        it.lock(1, album.Lock { upload: "second" })
      }
      :drops_the_frame => it.set_layout(album.Layout { frames: [frame] })
      :moves_the_frame => {
        it.set_layout(album.Layout { frames: [frame, printing.Frame { ..frame, page: 2 }] })
        it.lock(1, album.Lock { upload: "second" })
      }
      :deletes_the_picture => it.remove("second")
      :starts_again => it = Album()
    }
  })) == "a lock stays unless the organizer unlocks it"
}

test "a booklet doesn't change while it's at the printer" {
  var before = sample_state()
  _ = before.booklets.update("rose", it => it.print_order = some([]))
  rule = "a booklet doesn't change while it's at the printer"
  expect rule_broken(before, each("ann", "cy"), state => add_upload(edit state, "second")) == rule
  expect rule_broken(before, "ann", state => order(edit state, [""])) == rule

  user = each("ann", "cy")
  expect is_allowed(
    before,
    user,
    state => _ = state.booklets.update("rose", it => it.print_order = none),
  ) == (user == "ann")
}

test "each change to an album has a new revision" {
  before = sample_state()
  expect rule_broken(before, each("ann", "cy"), state => {
    add_upload(edit state, "second")
    _ = state.booklets.update("rose", it => it.revision -= 1)
  }) == "each change to an album has a new revision"

  expect rule_broken(
    before,
    "ann",
    state => _ = state.booklets.update("rose", it => it.revision = 0),
  ) == "each change to an album has a new revision"
}

// Orders these uploads, each in this crop and size. "" leaves a frame empty.
fn order(
  edit state: State,
  ids: [Str],
  crop: Crop = Crop { left: 0, top: 0, width: 900, height: 600 },
  size: FrameSize? = none,
) {
  chosen =
    ids.map(id => if id == "" { none } else { some(ChosenPicture { upload: id, crop, size }) })
  _ = state.booklets.update("rose", it => it.print_order = chosen)
}

test "a print order keeps every rule" {
  var before = sample_state()
  for id in ["second", "later"] { add_upload(edit before, id) }
  frame = printing.Frame { page: 1, width_mm: 60, height_mm: 40 }
  poster = printing.Frame { page: 2, width_mm: 600, height_mm: 400 }
  change_album(edit before, it => {
    it.set_layout(album.Layout { frames: [frame, frame, poster] })
    it.describe("later", album.Changes { year: 1960 })
    it.lock(1, album.Lock { upload: "second" })
  })

  expect is_allowed(before, "ann", state => order(edit state, [each("first", ""), "second", ""]))
  for ids in [
    ["", "second", "later"],  // blurry
    ["second", "second", ""],
    ["later", "second", ""],
    ["first", "later", ""],  // without the locked picture
    ["missing", "second", ""],
  ] {
    expect rule_broken(before, "ann", state => order(edit state, ids))
      == "a print order keeps every rule"
  }

  var without_first = copy before
  set_aside(edit without_first, "first")
  expect rule_broken(without_first, "ann", state => order(edit state, ["first", "second", ""]))
    == "a print order keeps every rule"

  corner = Crop { left: 0, top: 0, width: 750, height: 500 }
  expect not is_allowed(before, "ann", state => order(edit state, ["", "second", ""], corner))
  expect not is_allowed(before, "ann", state => order(edit state, ["", "second"]))

  // The poster would be sharp at this size, but doesn't offer it.
  size = frame.main_size()
  expect is_allowed(before, "ann", state => order(edit state, ["", "second", ""], size: size))
  expect not is_allowed(
    before,
    "ann",
    state => order(edit state, ["", "second", "later"], size: size),
  )
}

// Fills "rose" to every limit, with the longest texts that it takes.
fn largest_state() -> State {
  var state = sample_state()
  name = "🌹".repeat(100)
  var longest = sample_albums.upload("", 1950, 900, 600, branch: name)
  longest.sender = name
  longest.as_sent.caption = name.repeat(3)
  ids = List.filled_by(album.max_uploads - 1, at => "{at}")
  change_album(edit state, it => for id in ids { it.add(Upload { ..longest, id }) })
  for id in ids { put_original(edit state, id, "file {id}") }
  for at in 2..max_guests_per_booklet { invite(edit state, "{at}") }
  state
}

// A rule looks up a role for each row that a change touches, and the printer's order looks up an
// original for each frame. So if a lookup copied the album, they'd do that thousands of times.
test "no lookup copies an album, whoever asks" {
  set_time_limit(2m)
  state = largest_state()
  for id in ["ann", "cy", "pat", "bo"] {
    // The album takes over 7 MB.
    has_role = tasks.isolated(limits: tasks.Limits { memory: 1 << 20 }, () => {
      viewer = Viewer { id }
      _ = state.booklet_ids(viewer)
      for action in Action.all {
        _ = state.answers(viewer, Question { booklet_id: "rose", upload_id: "first", action })
      }

      state.role(id, "rose") is not none
    })

    expect has_role == (id != "bo")
  }
}
