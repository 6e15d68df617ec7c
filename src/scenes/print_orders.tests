// Approving a plan, and what the printer then collects.
import codec
import json
import sha256
import server/scenarios { Reply, kill, power_loss, start }
import ../album { Layout, Photograph }
import ../main {
  Family, at_once, new_family, photograph_at, send, size_json, statuses_of, three_sizes,
  with_server,
}
import ../picture_files
import ../printing
import ../sample_albums
import ../sample_files { jpeg, png, tiff }
import ../slow_model { best_score, looks_good, printed_dpi, sizes_of }

fn size_at(reply: Reply, at: Int) -> printing.FrameSize {
  (width_mm, height_mm) =
    (reply.int_at("frames.{at}.width_mm"), reply.int_at("frames.{at}.height_mm"))
  printing.FrameSize { width_mm, height_mm }
}

// The plan and the order both have the layout's frames, with the same pictures, sizes and crops.
fn expect_order_matches(plan: Reply, order: Reply, layout: Layout) {
  expect order.int_at("revision") == plan.int_at("revision")
  for reply in [plan, order] {
    expect reply.json_at("standard") == json.encode(layout.standard)
    expect reply.int_at("frames.size") == layout.frames.size
    for at, frame in layout.frames {
      expect ["number", "page"].map(it => reply.int_at("frames.{at}.{it}")) == [at + 1, frame.page]
    }
  }

  for at, frame in layout.frames {
    expect plan.json_at("frames.{at}.sizes") == json.encode(sizes_of(frame))
    expect size_at(order, at) == size_at(plan, at) and sizes_of(frame).has(size_at(order, at))
    (picture, original) = ("frames.{at}.picture", "frames.{at}.original")
    expect (order.json_at(original) == "null") == (plan.json_at(picture) == "null")
    if plan.json_at(picture) == "null" {
      expect size_at(order, at) == sizes_of(frame)[0]
      continue
    }

    for field in ["upload", "crop"] {
      expect order.json_at("{original}.{field}") == plan.json_at("{picture}.{field}")
    }
  }
}

test "the printer gets the approved originals, and no others" with scenarios {
  with_server(() => {
    family = new_family()
    Family { path, organizer, relative, printer } = family
    _ = family.lay_out(2)
    file = jpeg(2250, 3000, exif: tiff(1, 1, orientation: 6))
    (chosen, tiny) = (send(relative, path, file).text_at("id"), family.upload(1960, 300, 200))
    expect printer.get("{path}/print-order").text_at("error") == "not_sent_to_print"
    expect family.approve(family.plan().int_at("revision")).status() == 204

    power_loss()
    start([])
    order = printer.get("{path}/print-order")
    expect order.json_at("frames.0.original.crop")
      == `{"left":0,"top":125,"width":3000,"height":2000}`
    expect order.int_at("frames.0.original.orientation") == 6
    expect order.text_at("frames.0.original.sha256") == codec.hex(sha256.sha256(file))
    expect order.json_at("frames.1.original") == "null"
    expect printer.get(order.text_at("frames.0.original.url")).bytes() == file
    expect printer.get("{path}/uploads/{tiny}").status() == 403
    expect relative.get("{path}/print-order").status() == 403

    expect printer.delete("{path}/print-order").status() == 403
    expect organizer.delete("{path}/print-order").status() == 204
    expect printer.get("{path}/uploads/{chosen}").status() == 403
  })
}

test "a TIFF that the organizer sends reaches the printer with its type, name and bytes"
    with scenarios {
  with_server(() => {
    family = new_family()
    Family { path, organizer, printer, .. } = family
    _ = family.lay_out(1)
    refused = send(organizer, path, png(100_001, 1))
    expect refused.status() == 422 and refused.text_at("error") == "too_many_pixels"

    file = tiff(1800, 1200)
    id = send(organizer, path, file).text_at("id")
    expect organizer.get("{path}/photographs").text_at("photographs.0.copies.0.sender")
      == "The organizer"
    expect family.approve(family.plan().int_at("revision")).status() == 204

    order = printer.get("{path}/print-order")
    expect order.text_at("frames.0.original.media_type") == "image/tiff"
    download = printer.get(order.text_at("frames.0.original.url"))
    expect download.header("content-type") == "image/tiff"
    expect download.header("content-disposition").contains("filename=\"{id}.tif\"")
    expect download.bytes() == file
  })
}

test "the printer gets the sizes and crops that were approved, even after a restart"
    with scenarios {
  with_server(() => {
    family = new_family()
    _ = family.offer([three_sizes, three_sizes])
    (upright, wide) = (family.upload(1950, 1200, 1800), family.upload(1960, 1800, 1200))
    placed = ["70x100 {upright} 435", "150x100 {wide} 304"]
    expect family.frames() == placed
    for at in 0..2 { expect family.plan().int_at("frames.{at}.sizes.size") == 3 }
    expect family.approve(family.plan().int_at("revision")).status() == 204

    kill()
    start([])
    expect family.frames() == placed
    (plan, order) = (family.plan(), family.printer.get("{family.path}/print-order"))
    for at, (size, crop) in [
      ((70, 100), `{"left":0,"top":42,"width":1200,"height":1715}`),
      ((150, 100), `{"left":0,"top":0,"width":1800,"height":1200}`),
    ] {
      expect json.encode(size_at(order, at)) == size_json(size)
      expect plan.json_at("frames.{at}.picture.crop") == crop
      expect order.json_at("frames.{at}.original.crop") == crop
    }
  })
}

test "for any album, the printer gets the best plan, whole, as the organizer saw it" (seed: u64)
    with scenarios {
  set_time_limit(2m)
  with_server(() => {
    family = new_family()
    model = sample_albums.random_albums(seed).max_by(it => best_score(it) else (0, 0, 0))
      else panic("there are several")
    files = family.rebuild(model)
    plan = family.plan()
    expect family.approve(plan.int_at("revision")).status() == 204
    order = family.printer.get("{family.path}/print-order")
    expect_order_matches(plan, order, model.layout)

    var placed = List<Photograph>(), mains = 0
    for at, frame in model.layout.frames {
      (picture, original) = ("frames.{at}.picture", "frames.{at}.original")
      expect (plan.json_at("frames.{at}.lock") != "null") == model.locks.has(at)
      if model.locks.get(at) is some(lock) {
        expect files[order.text_at("{original}.upload")].contains("upload {lock.upload}")
        expect size_at(order, at) == (lock.size else sizes_of(frame)[0])
      }

      if order.json_at(original) == "null" { continue }
      placed.push(photograph_at(plan, picture, model))
      if size_at(order, at) == sizes_of(frame)[0] { mains += 1 }

      file = family.printer.get(order.text_at("{original}.url")).bytes()
      expect file == files[plan.text_at("{picture}.upload")]
      expect order.text_at("{original}.sha256") == codec.hex(sha256.sha256(file))
      expect order.int_at("{original}.bytes") == file.size
      expect order.text_at("{original}.media_type") == "image/png"

      pixels = picture_files.measure(file).pixels
      expect order.json_at("{original}.pixels") == json.encode(pixels)
      expect looks_good(model.layout.standard, pixels, size_at(order, at))
      expect plan.int_at("{picture}.dpi") == printed_dpi(pixels, size_at(order, at))
    }

    expect best_score(model) == (placed.size, placed.count(it => it.is_favorite()), mains)
    omitted = List.filled_by(
      plan.int_at("omitted_favorites.size"),
      at => photograph_at(plan, "omitted_favorites.{at}.photograph", model),
    )
    expect omitted == model.photographs.filter(it => it.is_favorite() and not placed.has(it))
  })
}

test "only the plan that the organizer saw is approved, and then nothing changes it"
    with scenarios {
  with_server(() => {
    family = new_family()
    Family { path, organizer, relative, .. } = family
    _ = family.lay_out(2)
    seen = family.plan().int_at("revision")
    id = family.upload(1950, 3000, 2000)
    expect family.approve(seen).text_at("error") == "changed"
    for _ in 0..2 {
      expect family.approve(family.plan().int_at("revision")).status() == 204
    }

    expect family.plan().json_at("is_sent_to_print") == "true"

    refused = [
      send(relative, path, jpeg(9, 6)),
      family.lay_out(1),
      organizer.delete("{path}/uploads/{id}"),
    ]
    expect refused.all(reply => reply.text_at("error") == "sent_to_print")
    _ = organizer.delete("{path}/print-order")
    expect send(relative, path, jpeg(9, 6)).status() == 201
  })
}

test "a request that changes nothing leaves the plan's revision, so it can still be approved"
    with scenarios {
  with_server(() => {
    family = new_family()
    Family { path, organizer, .. } = family
    _ = family.lay_out(2)
    w = family.upload(1950, 1800, 1200)
    family.favor(w)
    expect family.lock(1, w).status() == 204
    seen = family.plan().int_at("revision")

    replies = [
      organizer.patch("{path}/photographs/{w}", `{"is_favorite":true,"year":1950}`),
      family.lock(1, w),
      organizer.delete("{path}/locks/2"),
      family.separate(w),
      family.mark_as_copy(w, w),
      family.lay_out(2),
    ]
    expect replies.all(reply => reply.status() == 204)
    expect family.plan().int_at("revision") == seen
    expect family.approve(seen).status() == 204
  })
}

test "when an upload arrives during an approval, one of them is refused" with scenarios {
  with_server(() => {
    family = new_family()
    _ = family.lay_out(1)
    seen = family.plan().int_at("revision")
    statuses = statuses_of(
      at_once(
        () => family.approve(seen),
        () => send(family.relative, family.path, jpeg(3000, 2000)),
      )
    )
    expect statuses == [204, 409] or statuses == [409, 201]
  })
}

test "whatever fails, an acknowledged approval is kept, and it's the plan that was seen"
    with scenarios {
  set_time_limit(5m)
  with_server(() => {
    family = new_family()
    layout = Layout { frames: [sample_albums.landscape, sample_albums.portrait] }
    _ = family.organizer.put("{family.path}/layout", json.encode(layout))
    _ = family.upload(1950, 3000, 2250)
    plan = family.plan()
    approval = simulate(() => family.approve(plan.int_at("revision")))
    if approval.end is not :status(204) {
      expect family.approve(plan.int_at("revision")).status() == 204
    }

    expect_order_matches(plan, family.printer.get("{family.path}/print-order"), layout)
  })
}
