// Asking relatives for better copies.
import json
import server/scenarios
import ../better_copies
import ../main { Family, new_family, photograph_at, three_sizes, with_server }
import ../planner { Search }
import ../sample_albums

test "a tiny favorite is explained, and a better copy is asked for until one takes its place"
    with scenarios {
  with_server(() => {
    family = new_family()
    Family { path, relative, printer, .. } = family
    _ = family.lay_out(1)
    _ = family.upload(1980, 3000, 2000)
    tiny = family.upload(1962, 640, 480, "Diaz")
    family.favor(tiny)

    expect family.plan().text_at("omitted_favorites.0.photograph.copies.0.id") == tiny
    expect family.plan().text_at("omitted_favorites.0.reason") == "too_small"
    expect family.plan().text_at("omitted_favorites.0.explanation").contains("1772 by 1329 pixels")

    wanted = relative.get("{path}/wanted")
    expect wanted.int_at("wanted.size") == 1 and wanted.text_at("wanted.0.upload") == tiny
    expect wanted.text_at("wanted.0.branch") == "Diaz"
    expect wanted.json_at("wanted.0.needed") == `{"width":1772,"height":1329}`
    expect printer.get("{path}/wanted").status() == 403

    scan = family.upload(1962, 1772, 1329)
    _ = family.mark_as_copy(scan, tiny)
    expect relative.get("{path}/wanted").int_at("wanted.size") == 0
    expect family.plan().text_at("frames.0.picture.upload") == scan
    expect family.plan().int_at("omitted_favorites.size") == 0
  })
}

test "a favorite that's too small for every size is asked for at the least that would do"
    with scenarios {
  with_server(() => {
    family = new_family()
    _ = family.offer([three_sizes])
    family.favor(family.upload(1950, 600, 400))
    expect family.frames() == ["150x100"]
    expect family.plan().text_at("omitted_favorites.0.reason") == "too_small"
    expect family.plan().text_at("omitted_favorites.0.explanation").contains("886 by 591")

    wanted = family.relative.get("{family.path}/wanted")
    expect wanted.int_at("wanted.size") == 1
    expect wanted.json_at("wanted.0.needed") == `{"width":886,"height":591}`
    expect wanted.text_at("wanted.0.helps") == "include"
  })
}

test "a picture at a small size is still asked for, until a scan gives it the main one"
    with scenarios {
  with_server(() => {
    family = new_family()
    _ = family.offer([three_sizes])
    small = family.upload(1950, 900, 600)
    expect family.frames() == ["75x50 {small} 304"]

    wanted = family.relative.get("{family.path}/wanted")
    expect wanted.int_at("wanted.size") == 1 and wanted.text_at("wanted.0.upload") == small
    expect wanted.json_at("wanted.0.needed") == `{"width":1773,"height":1182}`
    expect wanted.text_at("wanted.0.helps") == "main_size"

    scan = family.upload(1950, 1800, 1200)
    _ = family.mark_as_copy(scan, small)
    expect family.frames() == ["150x100 {scan} 304"]
    expect family.relative.get("{family.path}/wanted").int_at("wanted.size") == 0
  })
}

test "for any album, relatives are sent every request for a better copy" (seed: u64)
    with scenarios {
  set_time_limit(2m)
  with_server(() => {
    family = new_family()
    model = sample_albums.random_albums(seed)
        .max_by(it => better_copies.wanted(it, Search(it)).size)
      else panic("there are several")
    files = family.rebuild(model)
    requests = better_copies.wanted(model, Search(model))
    reply = family.relative.get("{family.path}/wanted")
    expect reply.int_at("wanted.size") == requests.size
    for at, request in requests {
      expect photograph_at(reply, "wanted.{at}", model) == model.photographs[request.photograph]
      expect files[reply.text_at("wanted.{at}.upload")].contains("upload {request.upload.id}")
      expect reply.text_at("wanted.{at}.sender") == "ann's cousin"
      expect reply.json_at("wanted.{at}.pixels") == json.encode(request.upload.pixels)
      expect reply.json_at("wanted.{at}.needed") == json.encode(request.needed)
      expect reply.text_at("wanted.{at}.helps") == request.helps.name
    }
  })
}

test "nobody is asked for a copy while the booklet is at the printer" with scenarios {
  with_server(() => {
    family = new_family()
    Family { path, organizer, relative, .. } = family
    _ = family.lay_out(1)
    _ = family.upload(1950, 600, 400)
    asked = relative.get("{path}/wanted")
    expect asked.json_at("wanted.0.needed") == `{"width":1773,"height":1182}`

    expect family.approve(family.plan().int_at("revision")).status() == 204
    for caller in [relative, organizer] {
      reply = caller.get("{path}/wanted")
      expect reply.status() == 200 and reply.int_at("wanted.size") == 0
      expect reply.json_at("is_sent_to_print") == "true"
    }

    _ = organizer.delete("{path}/print-order")
    expect relative.get("{path}/wanted").body == asked.body
    expect asked.json_at("is_sent_to_print") == "false"
  })
}
