// Marking uploads as copies of each other, and taking those marks back.
import server/scenarios { kill, start }
import ../main { Family, at_once, new_family, statuses_of, with_server }

test "the organizer marks favorites and copies, and corrects a year" with scenarios {
  with_server(() => {
    family = new_family()
    Family { path, organizer, relative, .. } = family
    (small, large) = (family.upload(1950, 300, 200), family.upload(1955, 3000, 2000))
    family.favor(small)
    expect family.mark_as_copy(large, "missing").status() == 404
    expect family.mark_as_copy(large, small).status() == 204
    expect organizer.patch("{path}/photographs/{large}", `{"year":1952}`).status() == 204
    expect organizer.patch("{path}/photographs/{large}", `{"year":52}`).status() == 400
    expect relative.patch("{path}/photographs/{large}", `{"year":1900}`).status() == 403

    listed = relative.get("{path}/photographs")
    expect listed.int_at("photographs.size") == 1
      and listed.int_at("photographs.0.copies.size") == 2
    expect listed.int_at("photographs.0.year") == 1952
    expect listed.json_at("photographs.0.is_favorite") == "true"

    expect organizer.delete("{path}/uploads/{large}/copy-of").status() == 204
    expect relative.get("{path}/photographs").int_at("photographs.1.year") == 1955
  })
}

// ## Taking a mark back

test "taking back a mistaken mark leaves the true copies together" with scenarios {
  with_server(() => {
    family = new_family()
    (a, b, c) = family.wedding_and_retirement()
    _ = family.mark_as_copy(b, a)
    _ = family.mark_as_copy(a, c)
    expect family.separate(a).status() == 204
    expect family.photographs() == ["{a}+{b} 1962 Hill Wedding", "{c} 1990 Lee Retirement*"]

    plan = family.plan()
    expect plan.text_at("frames.0.picture.upload") == b
    expect plan.text_at("frames.1.picture.upload") == c
    expect plan.json_at("frames.2.picture") == "null"
  })
}

test "taking back a mark gives back a corrected year, even after a restart" with scenarios {
  with_server(() => {
    family = new_family()
    (a, b, c) = family.wedding_and_retirement()
    _ = family.mark_as_copy(b, a)
    _ = family.organizer.patch("{family.path}/photographs/{a}", `{"year":1958}`)
    _ = family.mark_as_copy(a, c)
    d = family.upload(1964, 900, 600)
    _ = family.mark_as_copy(d, b)

    kill()
    start([])
    expect family.separate(a).status() == 204
    expect family.photographs() == ["{a}+{b}+{d} 1958 Hill Wedding", "{c} 1990 Lee Retirement*"]
  })
}

test "an upload's marks are taken back latest first, and a repeated one doesn't count"
    with scenarios {
  with_server(() => {
    family = new_family()
    (a, b, c) = family.wedding_and_retirement()
    for other in [b, c, b] { expect family.mark_as_copy(a, other).status() == 204 }
    _ = family.separate(a)
    expect family.photographs() == ["{b}+{a} 1963 Diaz Wedding scan", "{c} 1990 Lee Retirement*"]
    _ = family.separate(a)
    expect family.photographs()
      == ["{a} 1962 Hill Wedding", "{b} 1963 Diaz Wedding scan", "{c} 1990 Lee Retirement*"]
  })
}

test "an upload with no mark of its own leaves alone" with scenarios {
  with_server(() => {
    family = new_family()
    (a, b, c) = family.wedding_and_retirement()
    for id in [b, c] { _ = family.mark_as_copy(id, a) }
    _ = family.separate(a)
    expect family.photographs() == ["{a} 1962 Hill Wedding", "{b}+{c} 1963 Diaz Wedding scan*"]
  })
}

test "a mark isn't taken back if a lock would then be out of date order" with scenarios {
  with_server(() => {
    family = new_family()
    (a, b, c) = family.wedding_and_retirement()
    _ = family.mark_as_copy(b, a)
    _ = family.mark_as_copy(a, c)
    e = family.upload(1975, 1800, 1200)
    expect family.lock(1, e).status() == 204 and family.lock(2, b).status() == 204
    before = (family.photographs(), family.plan().body)

    refused = family.separate(a)
    expect refused.status() == 409 and refused.text_at("error") == "out_of_order"
    expect (family.photographs(), family.plan().body) == before

    _ = family.organizer.delete("{family.path}/locks/2")
    expect family.separate(a).status() == 204
    expect family.photographs()
      == ["{a}+{b} 1962 Hill Wedding", "{e} 1975 Hill ", "{c} 1990 Lee Retirement*"]
  })
}

test "when a mark is taken back as another is made, true copies end up together" with scenarios {
  with_server(() => {
    family = new_family()
    (a, b, c) = family.wedding_and_retirement()
    _ = family.mark_as_copy(a, c)
    replies = at_once(() => family.separate(a), () => family.mark_as_copy(b, a))
    expect statuses_of(replies) == [204, 204]
    expect family.photographs() == ["{a}+{b} 1962 Hill Wedding", "{c} 1990 Lee Retirement*"]
  })
}

test "taking a mistaken mark back leaves the favorite its frame" with scenarios {
  with_server(() => {
    family = new_family()
    _ = family.lay_out(1)
    [w, x] = family.upload_many(2, 1800, 1200, "Hill") else panic("two were sent")
    family.favor(x)
    expect family.mark_as_copy(x, w).status() == 204 and family.separate(x).status() == 204
    expect family.photographs() == ["{w} 1950 Hill ", "{x} 1950 Hill *"]
    expect family.frames() == ["150x100 {x} 304"] and family.omissions() == []
  })
}

test "taking a mistaken mark back doesn't give the frame to the other picture" with scenarios {
  with_server(() => {
    family = new_family()
    _ = family.lay_out(1)
    [w, x] = family.upload_many(2, 1800, 1200, "Hill") else panic("two were sent")
    before = family.frames()
    for (one, other) in [(w, x), (x, w)] {
      expect family.mark_as_copy(one, other).status() == 204
        and family.separate(one).status() == 204
      expect family.frames() == before
    }
  })
}

// ## Each copy's own values

test "a mark sets aside the whole photograph, until it's taken back" with scenarios {
  with_server(() => {
    family = new_family()
    _ = family.lay_out(1)
    (w, x) = (family.upload(1950, 1800, 1200), family.upload(1960, 1800, 1200))
    _ = family.set_aside(w)
    expect family.frames() == ["150x100 {x} 304"]
    _ = family.mark_as_copy(w, x)
    expect family.frames() == ["150x100"]
    _ = family.separate(w)
    expect family.are_set_aside() == [true, false]
    expect family.frames() == ["150x100 {x} 304"]
  })
}

test "each copy keeps what it was given, even after a restart, and passes it on if it's deleted"
    with scenarios {
  with_server(() => {
    family = new_family()
    _ = family.lay_out(2)
    (w, x) = (family.upload(1950, 1800, 1200), family.upload(1960, 1800, 1200))
    _ = family.set_aside(w)
    _ = family.mark_as_copy(x, w)
    expect family.frames() == ["150x100", "150x100"]

    kill()
    start([])
    _ = family.separate(x)
    expect family.are_set_aside() == [true, false]
    expect family.frames() == ["150x100 {x} 304", "150x100"]

    _ = family.mark_as_copy(x, w)
    family.favor(x)
    _ = family.separate(x)
    expect family.photographs() == ["{w} 1950 Hill *", "{x} 1960 Hill *"]
    expect family.are_set_aside() == [true, false]

    _ = family.mark_as_copy(x, w)
    expect family.organizer.delete("{family.path}/uploads/{w}").status() == 204
    expect family.are_set_aside() == [true]
  })
}

test "a deleted favorite leaves true to each of its copies, and a PATCH takes it from each"
    with scenarios {
  with_server(() => {
    family = new_family()
    Family { path, organizer, .. } = family
    [w, x, y] =
      [1950, 1960, 1970].map(year => family.upload(year, 1800, 1200)) else panic("three were sent")
    family.favor(w)
    for id in [x, y] { _ = family.mark_as_copy(id, w) }
    expect organizer.delete("{path}/uploads/{w}").status() == 204
    expect family.photographs() == ["{x}+{y} 1950 Hill *"]
    _ = family.separate(y)
    expect family.photographs() == ["{x} 1950 Hill *", "{y} 1970 Hill *"]

    _ = family.mark_as_copy(y, x)
    expect organizer.patch("{path}/photographs/{y}", `{"is_favorite":false}`).status() == 204
    _ = family.separate(y)
    expect family.photographs() == ["{x} 1950 Hill ", "{y} 1970 Hill "]
  })
}

test "a PATCH gives the copies only the values that it names, even if the photograph has them"
    with scenarios {
  with_server(() => {
    family = new_family()
    (w, x) = (family.upload(1950, 1800, 1200), family.upload(1960, 1800, 1200))
    family.favor(w)
    _ = family.set_aside(w)
    _ = family.mark_as_copy(x, w)
    (body, star, is_set_aside) = each(
      (`{"year":1950}`, "", false),
      (`{"is_favorite":true}`, "*", false),
      (`{"is_set_aside":true}`, "", true),
    )
    expect family.organizer.patch("{family.path}/photographs/{w}", body).status() == 204
    _ = family.separate(x)
    expect family.photographs() == ["{w} 1950 Hill *", "{x} 1960 Hill {star}"]
    expect family.are_set_aside() == [true, is_set_aside]
  })
}
