// Organizers' accounts, their booklets and their guests' keys.
import server/scenarios { anonymous, becomes_true, day, kill, power_loss, start, wait }
import ../main { Family, invite, new_family, send, sign_up, start_booklet, with_server }
import ../sample_files { jpeg }

test "a guest's key finds their booklet until it's revoked" with scenarios {
  with_server(() => {
    Family { path, organizer, .. } = new_family()
    _ = organizer.post("/booklets", `{"title":"Another family"}`)
    (dee, id) = invite(organizer, path, "Dee", "relative")
    expect organizer.get("{path}/guests").int_at("guests.size") == 3
    expect organizer.get("/booklets").int_at("booklets.size") == 2
    expect dee.get("/booklets").int_at("booklets.size") == 1
    expect dee.get("/booklets").text_at("booklets.0.title") == "ann's mother"

    expect organizer.delete("{path}/guests/{id}").status() == 204
    expect dee.get("/booklets").status() == 401
  })
}

test "a guest can't organize, and their key ends with the booklet" with scenarios {
  with_server(() => {
    Family { path, organizer, relative, printer } = new_family()
    for guest in [relative, printer] {
      expect guest.post("/booklets", `{"title":"Mine"}`).status() == 403
      expect guest.post("{path}/guests", `{"name":"Eve","role":"relative"}`).status() == 403
      expect guest.delete(path).status() == 403
    }

    expect organizer.delete(path).status() == 204
    expect relative.get("/booklets").status() == 401
  })
}

test "a guest's key is no account" with scenarios {
  with_server(() => {
    Family { path, organizer, relative, printer } = new_family()
    for guest in [relative, printer] {
      expect guest.delete("/me").status() == 403
      expect guest.post("/logout", "").status() == 409
    }

    expect organizer.get("{path}/guests").int_at("guests.size") == 2
    expect anonymous().get("/booklets").status() == 401
    expect anonymous().post("/booklets", `{"title":"Mine"}`).status() == 401
  })
}

test "a booklet is started once for each idempotency key, even across a crash" with scenarios {
  with_server(() => {
    ann = sign_up("ann").with_header("idempotency-key", "k")
    id = ann.post("/booklets", `{"title":"Rose"}`).text_at("id")
    kill()
    start([])
    expect ann.post("/booklets", `{"title":"Rose"}`).text_at("id") == id
  })
}

test "an old session needs the password to delete the account" with scenarios {
  with_server(() => {
    ann = sign_up("ann")
    wait(day)
    expect ann.delete("/me").status() == 403
    expect ann.call("DELETE", "/me", `{"password":"ann password"}`).status() == 204
  })
}

test "deleting a picture, a booklet or an account erases the files, and no others" with scenarios {
  with_server(() => {
    (ours, theirs) = (new_family("ann"), new_family("bo"))
    id = send(ours.relative, ours.path, jpeg(9, 6, "our picture")).text_at("id")
    _ = send(theirs.relative, theirs.path, jpeg(9, 6, "their picture"))
    expect scenarios.count_files_containing("our picture") == 1

    (path, status) = each(("{ours.path}/uploads/{id}", 404), (ours.path, 401), ("/me", 401))
    expect ours.organizer.delete(path).status() == 204
    expect becomes_true(1h, () => scenarios.count_files_containing("our picture") == 0)
    expect ours.relative.get("{ours.path}/uploads/{id}").status() == status
    expect scenarios.count_files_containing("their picture") == 1
  })
}

test "all of a deleted account's booklets are erased, even if the power fails partway"
    with scenarios {
  with_server(() => {
    organizer = sign_up("ann")
    for _ in 0..3 {
      Family { path, relative, .. } = start_booklet(organizer, "ann")
      expect send(relative, path, jpeg(9, 6, "a picture in {path}")).status() == 201
    }

    scenarios.set_disk_fault(:slow(1s))
    expect organizer.delete("/me").status() == 204
    expect becomes_true(1m, () => scenarios.stored_rows("booklets").size < 3)
    expect not scenarios.stored_rows("booklets").is_empty()
    power_loss()
    scenarios.set_disk_fault(:ok)
    start([])
    expect becomes_true(1h, () => scenarios.count_files_containing("a picture in") == 0)
    expect scenarios.stored_rows("booklets").is_empty()
  })
}

test "a guest can't download a picture once the organizer's account is deleted" with scenarios {
  with_server(() => {
    family = new_family()
    id = family.upload(1950, 3000, 2000)

    // The booklets are erased after the reply, and this makes that take a while.
    scenarios.set_disk_fault(:slow(1s))
    expect family.organizer.delete("/me").status() == 204
    expect family.relative.get("{family.path}/uploads/{id}").status() == 401
  })
}
