// What one family, or one guest, can learn of what they weren't shown.
import server/scenarios { anonymous }
import server/two_worlds
import ../main { Family, busy_family, invite, new_family, send, with_server }
import ../sample_files { jpeg, png }

test "another family can't get a file, or learn that it was sent" with scenarios {
  with_server(() => {
    (ours, theirs) = (new_family("ann"), new_family("bo"))
    id = ours.upload(1950, 900, 600)
    for stranger in [theirs.organizer, theirs.relative] {
      expect stranger.get("{ours.path}/uploads/{id}").status() == 404
      expect stranger.get("{theirs.path}/uploads/{id}").status() == 404
    }

    expect theirs.upload(1950, 900, 600) != id
  })
}

test "another family can't tell that a picture was sent" with scenarios {
  set_time_limit(5m)
  two_worlds.run(with_server, worlds => {
    (ours, theirs) = (new_family("ann"), busy_family("bo"))
    _ = worlds.secretly(
      owner: ours.organizer,
      outsiders: [theirs.organizer, theirs.relative, theirs.printer, anonymous()],
      () => send(ours.relative, ours.path, jpeg(3000, 2000)),
    )
  })
}

test "a guest can't tell who else was invited, or that their organizer has another booklet"
    with scenarios {
  set_time_limit(5m)
  two_worlds.run(with_server, worlds => {
    Family { path, organizer, relative, printer } = busy_family("ann")
    _ = worlds.secretly(owner: organizer, outsiders: [relative, printer], () => {
      _ = invite(organizer, path, "Dee", "relative")
      organizer.post("/booklets", `{"title":"Another family"}`)
    })

    id = relative.get("{path}/photographs").text_at("photographs.1.copies.0.id")
    for guest in [relative, printer] { _ = guest.delete("{path}/uploads/{id}") }
  })
}

test "a guest can't tell that a photograph was set aside, unless it changes the requests"
    with scenarios {
  set_time_limit(5m)
  two_worlds.run(with_server, worlds => {
    family = busy_family("ann")
    Family { path, organizer, relative, printer } = family

    // The one open frame comes after a lock of 1940, so this picture doesn't compete for it.
    id = family.upload(1930, 1800, 1200)
    _ = worlds.secretly(
      owner: organizer,
      outsiders: [relative, printer],
      () => family.set_aside(id),
    )
    for guest in [relative, printer] { _ = guest.delete("{path}/uploads/{id}") }
  })
}

test "the printer learns nothing of a picture that isn't in the order" with scenarios {
  set_time_limit(5m)
  two_worlds.run(with_server, worlds => {
    family = busy_family("ann")
    Family { path, organizer, relative, printer } = family
    _ = worlds.secretly_either(
      owner: organizer,
      outsiders: [printer],
      () => send(relative, path, jpeg(300, 200), "year=1960&branch=Hill&caption=Wedding"),
      () => send(relative, path, png(200, 300), "year=1970&branch=Diaz&caption=Hospital"),
    )
    _ = family.approve(family.plan().int_at("revision"))
  })
}
