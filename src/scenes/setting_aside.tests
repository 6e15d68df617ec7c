// Keeping a photograph out of the booklet without deleting it.
import json
import server/scenarios { kill, power_loss, start }
import ../album { Lock }
import ../main { Family, at_once, new_family, send, statuses_of, with_server }
import ../sample_files { jpeg, png }

test "a photograph that's set aside is kept, and only the organizer's list says so" with scenarios {
  with_server(() => {
    family = new_family()
    Family { path, relative, .. } = family
    file = png(1800, 1200)
    _ = family.upload(1950, 1800, 1200)
    x = send(relative, path, file, "year=1960&branch=Hill").text_at("id")
    before = relative.get("{path}/photographs")
    expect family.are_set_aside() == [false, false]
    expect before.int_at("photographs.size") == 2 and not before.contains("aside")

    expect family.set_aside(x).status() == 204
    for _ in 0..2 {
      expect family.are_set_aside() == [false, true]
      expect relative.get("{path}/photographs").body == before.body
      expect relative.get("{path}/uploads/{x}").bytes() == file
      power_loss()
      start([])
    }

    expect family.set_aside(x, false).status() == 204
    expect family.are_set_aside() == [false, false]
  })
}

test "only the organizer sets a photograph aside, with true or false, alone or with other fields"
    with scenarios {
  with_server(() => {
    family = new_family()
    Family { path, organizer, relative, printer } = family
    _ = family.lay_out(1)
    w = family.upload(1950, 1800, 1200)
    address = "{path}/photographs/{w}"
    for guest in [relative, printer] {
      expect guest.patch(address, `{"is_set_aside":true}`).status() == 403
    }

    expect organizer.patch(address, `{"is_set_aside":"yes"}`).status() == 400
    expect family.frames() == ["150x100 {w} 304"]

    expect organizer.patch(address, `{"is_set_aside":true,"year":1951}`).status() == 204
    for value in ["null", "0", `"false"`] {
      expect organizer.patch(address, "\{\"is_set_aside\":{value}}").status() == 400
    }

    expect family.are_set_aside() == [true] and family.photographs() == ["{w} 1951 Hill "]
  })
}

test "another photograph takes the frame of one that's set aside, until it's brought back"
    with scenarios {
  with_server(() => {
    family = new_family()
    _ = family.offer([[(150, 100), (70, 100)]])
    (w, u) = (family.upload(1950, 1800, 1200), family.upload(1950, 1200, 1800))
    expect family.frames() == ["150x100 {w} 304"]
    expect family.set_aside(w).status() == 204
    expect family.frames() == ["70x100 {u} 435"]
    _ = family.set_aside(w, false)
    expect family.frames() == ["150x100 {w} 304"]
  })
}

test "a photograph that's set aside leaves a frame empty, and the printer can't get it"
    with scenarios {
  with_server(() => {
    family = new_family()
    Family { path, printer, .. } = family
    _ = family.lay_out(2)
    (w, x) = (family.upload(1950, 1800, 1200), family.upload(1960, 1800, 1200))
    _ = family.set_aside(x)
    expect family.frames() == ["150x100 {w} 304", "150x100"]
    kill()
    start([])
    expect family.frames() == ["150x100 {w} 304", "150x100"]

    expect family.approve(family.plan().int_at("revision")).status() == 204
    order = printer.get("{path}/print-order")
    expect order.text_at("frames.0.original.upload") == w
    expect order.json_at("frames.1.original") == "null"
    expect printer.get("{path}/uploads/{x}").status() == 403
    expect family.set_aside(w).text_at("error") == "sent_to_print"
  })
}

test "a photograph that's set aside isn't asked for, and those that would replace it are"
    with scenarios {
  with_server(() => {
    family = new_family()
    Family { path, relative, .. } = family
    _ = family.lay_out(1)
    (w, t) = (family.upload(1950, 1800, 1200), family.upload(1950, 600, 400))
    expect relative.get("{path}/wanted").int_at("wanted.size") == 0

    _ = family.set_aside(w)
    expect family.frames() == ["150x100"]
    wanted = relative.get("{path}/wanted")
    expect wanted.int_at("wanted.size") == 1 and wanted.text_at("wanted.0.upload") == t
    expect wanted.json_at("wanted.0.needed") == `{"width":1773,"height":1182}`
    expect wanted.text_at("wanted.0.helps") == "include"

    _ = family.set_aside(t)
    expect relative.get("{path}/wanted").int_at("wanted.size") == 0
  })
}

test "a photograph stays set aside when it's sent again, or its caption changes" with scenarios {
  with_server(() => {
    family = new_family()
    Family { path, organizer, relative, .. } = family
    _ = family.lay_out(1)
    w = send(organizer, path, jpeg(1800, 1200)).text_at("id")
    _ = family.set_aside(w)
    again = send(relative, path, jpeg(1800, 1200))
    expect again.status() == 200 and again.text_at("id") == w
    expect family.frames() == ["150x100"]

    expect organizer.patch("{path}/photographs/{w}", `{"caption":"Ward 4"}`).status() == 204
    expect family.are_set_aside() == [true] and family.frames() == ["150x100"]
  })
}

test "a favorite that's set aside is explained, before any other reason" with scenarios {
  with_server(() => {
    family = new_family()
    _ = family.lay_out(each(0, 1))
    id = family.upload(1950, 1800, 1200)
    family.favor(id)
    before = family.omissions()
    _ = family.set_aside(id)
    expect family.omissions() == ["{id} set_aside: You've set it aside."]

    _ = family.set_aside(id, false)
    expect family.omissions() == before and not family.plan().contains("aside")
  })
}

test "when a photograph is set aside during an approval, one of them is refused" with scenarios {
  with_server(() => {
    family = new_family()
    _ = family.lay_out(1)
    id = family.upload(1950, 1800, 1200)
    seen = family.plan().int_at("revision")
    statuses = statuses_of(at_once(() => family.approve(seen), () => family.set_aside(id)))
    is_printed = family.printer.get("{family.path}/uploads/{id}").status() == 200
    expect statuses == if is_printed { [204, 409] } else { [409, 204] }
    expect family.are_set_aside() == [not is_printed]
  })
}

// ## Locks

test "a locked photograph isn't set aside, by any copy or by a mark, until it's unlocked"
    with scenarios {
  with_server(() => {
    family = new_family()
    (a, b, c) = family.wedding_and_retirement()
    _ = family.mark_as_copy(b, a)
    expect family.lock(2, a).status() == 204 and family.set_aside(c).status() == 204
    before = (family.photographs(), family.plan().body)
    for refused in [
      family.set_aside(a),
      family.set_aside(b),
      family.mark_as_copy(c, b),
      family.mark_as_copy(a, c),
    ] {
      expect refused.status() == 409 and refused.text_at("error") == "locked"
    }

    expect family.set_aside(a, false).status() == 204
    expect (family.photographs(), family.plan().body) == before

    _ = family.organizer.delete("{family.path}/locks/2")
    expect family.set_aside(b).status() == 204 and family.are_set_aside() == [true, true]
  })
}

test "no copy of a photograph that's set aside can be locked until it's brought back"
    with scenarios {
  with_server(() => {
    family = new_family()
    (a, b, _) = family.wedding_and_retirement()
    _ = family.mark_as_copy(b, a)
    _ = family.set_aside(a)
    cover = json.encode(Lock { upload: a, ignores_date: true })
    for refused in [family.lock(1, b), family.organizer.put("{family.path}/locks/1", cover)] {
      expect refused.status() == 409 and refused.text_at("error") == "set_aside"
    }

    _ = family.set_aside(a, false)
    expect family.lock(1, b).status() == 204
  })
}

test "when a photograph is locked and set aside at once, only one happens" with scenarios {
  with_server(() => {
    family = new_family()
    _ = family.lay_out(1)
    id = family.upload(1950, 1800, 1200)
    statuses = statuses_of(at_once(() => family.lock(1, id), () => family.set_aside(id)))
    is_locked = family.plan().json_at("frames.0.lock") != "null"
    expect statuses == if is_locked { [204, 409] } else { [409, 204] }
    expect family.are_set_aside() == [not is_locked]
  })
}
