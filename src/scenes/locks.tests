// Locking a picture in a frame.
import json
import server/scenarios { kill, start }
import ../main {
  Family, Sizes, at_once, new_family, size_json, statuses_of, three_sizes, with_server,
}

test "a lock that would break a rule is refused" with scenarios {
  with_server(() => {
    family = new_family()
    _ = family.lay_out(3)
    id = family.upload(1960, 3000, 2000)
    expect family.lock(2, id).status() == 204 and family.lock(2, id).status() == 204
    expect family.lock(1, family.upload(1950, 600, 400)).text_at("error") == "too_small"
    expect family.lock(1, family.upload(1950, 3000, 3000)).text_at("error") == "cropped_too_much"
    expect family.lock(1, id).text_at("error") == "used_twice"
    expect family.lock(1, family.upload(1961, 3000, 2000)).text_at("message")
      == "The pictures locked in frames 1 and 2 would be out of date order."
    for frame in [0, 4] { expect family.lock(frame, id).status() == 404 }
    expect family.lock(1, "missing").status() == 404
    expect family.plan().json_at("frames.0.lock") == "null"
  })
}

test "a change that would disturb a lock is refused until it's unlocked" with scenarios {
  with_server(() => {
    family = new_family()
    Family { path, organizer, .. } = family
    _ = family.lay_out(2)
    (early, late) = (family.upload(1950, 3000, 2000), family.upload(1960, 3000, 2000))
    expect family.lock(1, early).status() == 204 and family.lock(2, late).status() == 204
    before = family.plan().body

    layout = `{"standard":{"min_dpi":300},"frames":[{"page":1,"width_mm":150,"height_mm":100},{"page":2,"width_mm":150,"height_mm":100}]}`
    expect organizer.put("{path}/layout", layout).status() == 204
    expect organizer.put("{path}/layout", layout.replace("300", "600")).text_at("error")
      == "too_small"
    expect organizer.put("{path}/layout", layout.replace(`"page":2`, `"page":3`)).text_at("error")
      == "locked"
    expect family.lay_out(1).text_at("error") == "locked"
    expect family.lock(2, early).text_at("error") == "locked"
    expect organizer.delete("{path}/uploads/{late}").text_at("error") == "locked"
    expect family.mark_as_copy(late, early).text_at("error") == "used_twice"
    expect organizer.patch("{path}/photographs/{late}", `{"year":1949}`).text_at("error")
      == "out_of_order"
    expect family.plan().body == before

    expect organizer.delete("{path}/locks/2").status() == 204
    expect organizer.delete("{path}/uploads/{late}").status() == 204
  })
}

test "when an upload is locked and deleted at once, only one happens" with scenarios {
  with_server(() => {
    family = new_family()
    _ = family.lay_out(1)
    id = family.upload(1950, 3000, 2000)
    statuses = statuses_of(
      at_once(() => family.lock(1, id), () => family.organizer.delete("{family.path}/uploads/{id}"))
    )
    expect statuses == [204, 409] or statuses == [404, 204]
    expect family.plan().contains(id) == (statuses[0] == 204)
  })
}

// ## A lock's size

test "a lock takes the first size that prints well, and keeps it until it's unlocked"
    with scenarios {
  with_server(() => {
    family = new_family()
    _ = family.offer([three_sizes])
    small = family.upload(1950, 900, 600)
    expect family.lock(1, small).status() == 204
    expect family.frames() == ["75x50 {small} 304"]
    expect family.plan().json_at("frames.0.lock.size") == size_json((75, 50))
    expect family.relative.get("{family.path}/wanted").int_at("wanted.size") == 0

    lenient = `{"min_dpi":150}`
    expect family.offer([three_sizes], lenient).status() == 204
    expect family.frames() == ["75x50 {small} 304"]

    before = family.plan().body
    expect family.lock(1, small).status() == 204
    expect family.lock_at(1, small, (75, 50)).status() == 204
    for refused in [
      family.lock_at(1, small, (150, 100)),
      family.offer([[(150, 100), (70, 100)]], lenient),
    ] {
      expect refused.status() == 409 and refused.text_at("error") == "locked"
    }

    expect family.plan().body == before
    expect family.offer([[(150, 100), (75, 50)]], lenient).status() == 204
    expect family.frames() == ["75x50 {small} 304"]

    _ = family.organizer.delete("{family.path}/locks/1")
    expect family.frames() == ["150x100 {small} 152"]
  })
}

test "a lock's size has to be one that the frame offers and the picture prints well at"
    with scenarios {
  with_server(() => {
    family = new_family()
    _ = family.offer([three_sizes])
    (upright, wide) = (family.upload(1950, 1200, 1800), family.upload(1960, 1800, 1200))
    refusals = [
      (family.lock_at(1, upright, (150, 100)), "cropped_too_much"),
      (family.lock_at(1, wide, (120, 80)), "size_not_offered"),
      (family.lock(1, family.upload(1950, 400, 600)), "too_small"),
      (family.lock(1, family.upload(1950, 3000, 3000)), "cropped_too_much"),
    ]
    for (reply, code) in refusals {
      expect reply.status() == 409 and reply.text_at("error") == code
    }

    expect family.lock_at(1, wide, (0, 50)).status() == 400

    expect family.lock_at(1, wide, (75, 50)).status() == 204
    expect family.frames() == ["75x50 {wide} 609"]
  })
}

test "a lock in a frame of one size keeps that size when the frame gets a new main one"
    with scenarios {
  with_server(() => {
    family = new_family()
    _ = family.offer([[(75, 50)]])
    wide = family.upload(1960, 1800, 1200)
    _ = family.lock(1, wide)
    before = family.plan()
    expect before.json_at("frames.0.lock")
      == json.object().put("upload", wide).put("ignores_date", false).finish()
    expect family.lock_at(1, wide, (75, 50)).status() == 204
    expect family.offer([[(75, 50)]]).status() == 204
    expect family.offer([[(150, 100)]]).status() == 409
    expect family.plan().body == before.body

    expect family.offer([three_sizes]).status() == 204
    kill()
    start([])
    expect family.frames() == ["75x50 {wide} 609"]
    expect family.approve(family.plan().int_at("revision")).status() == 204
    order = family.printer.get("{family.path}/print-order")
    expect (order.int_at("frames.0.width_mm"), order.int_at("frames.0.height_mm")) == (75, 50)
  })
}

test "the plan shows a lock's size if it was given one, or once its frame has offered another"
    with scenarios {
  with_server(() => {
    family = new_family()
    _ = family.lay_out(2)
    (w, x) = (family.upload(1950, 1800, 1200), family.upload(1960, 1800, 1200))
    expect statuses_of([family.lock(1, w), family.lock_at(2, x, (150, 100))]) == [204, 204]
    main_size = size_json((150, 100))
    expect not family.plan().json_at("frames.0.lock").contains("size")
    expect family.plan().json_at("frames.1.lock.size") == main_size

    expect family.offer(List<Sizes>.filled(2, [(150, 100), (75, 50)])).status() == 204
    for at in 0..2 {
      expect family.plan().json_at("frames.{at}.lock.size") == main_size
    }

    expect family.lay_out(2).status() == 204
    kill()
    start([])
    for at in 0..2 {
      expect family.plan().json_at("frames.{at}.lock.size") == main_size
    }
  })
}

test "when a size is locked and withdrawn at once, only one happens" with scenarios {
  with_server(() => {
    family = new_family()
    _ = family.offer([three_sizes])
    wide = family.upload(1960, 1800, 1200)
    statuses = statuses_of(
      at_once(() => family.lock_at(1, wide, (75, 50)), () => family.offer([[(150, 100)]]))
    )
    expect (statuses, family.frames()) == ([204, 409], ["75x50 {wide} 609"])
      or (statuses, family.frames()) == ([409, 204], ["150x100 {wide} 304"])
  })
}
