// Sending, listing and deleting pictures.
import tasks
import server/scenarios
import ../main { Family, at_once, new_family, send, statuses_of, with_server }
import ../sample_files { jpeg, png }

test "an upload is measured, listed in life order, and kept as it was sent" with scenarios {
  with_server(() => {
    family = new_family()
    Family { path, organizer, relative, printer } = family
    _ = family.upload(1980, 640, 480)
    file = png(3000, 2000)
    id = send(relative, path, file, "year=1950&branch=Hill&caption=Wedding&width=3000&height=2000")
      .text_at("id")

    listed = relative.get("{path}/photographs")
    expect listed.text_at("photographs.0.caption") == "Wedding"
    expect listed.json_at("photographs.0.copies.0.pixels") == `{"width":3000,"height":2000}`
    expect listed.text_at("photographs.0.copies.0.sender") == "ann's cousin"
    expect organizer.get("{path}/uploads/{id}").bytes() == file

    expect printer.get("{path}/photographs").status() == 403
    expect printer.get("{path}/uploads/{id}").status() == 403
    expect send(printer, path, jpeg(1, 1)).status() == 403
    expect relative.delete("{path}/uploads/{id}").status() == 403

    expect organizer.delete("{path}/uploads/{id}").status() == 204
    expect organizer.get("{path}/uploads/{id}").status() == 404
    expect organizer.get("{path}/photographs").int_at("photographs.size") == 1
  })
}

test "a bad upload is refused, and isn't kept" with scenarios {
  with_server(() => {
    Family { path, relative, .. } = new_family()
    file = jpeg(640, 480)
    expect send(relative, path, "a letter").status() == 415
    expect send(relative, path, file[..file.size - 1]).text_at("error") == "damaged"
    expect send(relative, path, file, "year=1950&branch=Hill&width=4000&height=3000")
        .text_at("message")
      == "Upright, the file is 640 by 480 pixels, and not the size that was given."
    for query in ["year=50&branch=Hill", "year=1950&branch=+", "year=1950", "branch=Hill"] {
      expect send(relative, path, file, query).status() == 400
    }

    expect relative.get("{path}/photographs").int_at("photographs.size") == 0
  })
}

test "a JPEG that's cut short is refused, even if a comment looks like its end" with scenarios {
  with_server(() => {
    Family { path, relative, .. } = new_family()
    file = sample_files.jpeg_with_comment(1800, 1200, [0xFF, 0xD9])
    expect send(relative, path, file).status() == 201

    refused = send(relative, path, file[..file.size - 20])
    expect refused.status() == 422 and refused.text_at("error") == "damaged"
    expect relative.get("{path}/photographs").int_at("photographs.size") == 1

    expect send(relative, path, concat([file, "video".repeat(200)])).status() == 201
  })
}

test "a file that two people send at once is kept once" with scenarios {
  with_server(() => {
    Family { path, organizer, relative, .. } = new_family()
    file = jpeg(9, 6)
    replies = at_once(() => send(organizer, path, file), () => send(relative, path, file))
    expect statuses_of(replies).sorted() == [200, 201]
    expect replies[0].text_at("id") == replies[1].text_at("id")
    expect relative.get("{path}/photographs").int_at("photographs.size") == 1
  })
}

test "whatever fails, an acknowledged upload is kept and a retry doesn't add it twice"
    with scenarios {
  with_server(() => {
    Family { path, relative, .. } = new_family()
    files = [jpeg(9, 6), png(6, 9)]
    replies = simulate(() => tasks.map_index(2, i => send(relative, path, files[i])))
    for i, file in files {
      retried = send(relative, path, file)
      if replies[i].end is :status(201) { expect retried.text_at("id") == replies[i].text_at("id") }
      expect relative.get("{path}/uploads/{retried.text_at("id")}").bytes() == file
    }

    expect relative.get("{path}/photographs").int_at("photographs.size") == 2
  })
}
