// Which pictures the plan has, and how it explains what it lacks.
import json
import server/scenarios
import ../album { Layout, Lock }
import ../main { Family, new_family, send, three_sizes, with_server }
import ../sample_albums
import ../sample_files { jpeg }

test "the plan shows each frame's picture, resolution and crop" with scenarios {
  with_server(() => {
    family = new_family()
    expect family.lay_out(3).status() == 204
    (late, early) = (family.upload(1990, 3000, 2250), family.upload(1950, 1800, 1200))
    _ = family.upload(1970, 640, 480)

    plan = family.plan()
    expect plan.text_at("frames.0.picture.upload") == early
      and plan.int_at("frames.0.picture.dpi") == 304
    expect plan.text_at("frames.1.picture.upload") == late
    expect plan.json_at("frames.1.picture.crop")
      == `{"left":0,"top":125,"width":3000,"height":2000}`
    expect plan.json_at("frames.2")
      == `{"number":3,"page":3,"width_mm":150,"height_mm":100,"sizes":[{"width_mm":150,"height_mm":100}],"picture":null,"lock":null,"why_empty":{"reason":"nothing_fits","explanation":"No picture that's left would print well here."}}`
    expect family.relative.get("{family.path}/plan").status() == 403
  })
}

test "a favorite counts for more than a main size" with scenarios {
  with_server(() => {
    family = new_family()
    _ = family.offer([three_sizes])
    (upright, wide) = (family.upload(1950, 1200, 1800), family.upload(1960, 1800, 1200))
    expect family.frames() == ["150x100 {wide} 304"]
    family.favor(upright)
    expect family.frames() == ["70x100 {upright} 435"]
    family.favor(wide)
    expect family.frames() == ["150x100 {wide} 304"]
    expect family.omissions().size == 1
      and family.omissions()[0].starts_with("{upright} crowded_out")
  })
}

test "pictures of one year go where they have the main size, but life order comes first"
    with scenarios {
  with_server(() => {
    family = new_family()
    Family { path, organizer, relative, .. } = family
    _ = family.offer([[(150, 100), (70, 100)], [(70, 100), (150, 100)]])
    (upright, wide) = (family.upload(1950, 1200, 1800), family.upload(1950, 1800, 1200))
    expect family.frames() == ["150x100 {wide} 304", "70x100 {upright} 435"]
    expect relative.get("{path}/wanted").int_at("wanted.size") == 0

    _ = organizer.patch("{path}/photographs/{upright}", `{"year":1949}`)
    expect family.frames() == ["70x100 {upright} 435", "150x100 {wide} 304"]
    expect relative.get("{path}/wanted").int_at("wanted.size") == 0
  })
}

// ## Branches and decades

test "a branch's tiny pictures don't shut its good ones out" with scenarios {
  with_server(() => {
    family = new_family()
    sizes: List<(Int, Int)> = [(150, 100), (45, 30)]
    _ = family.offer(List.filled(4, sizes))
    _ = family.upload_many(4, 600, 400, "Hill")
    for branch in ["Hill", "Lee"] { _ = family.upload_many(4, 1800, 1200, branch) }
    expect family.branches().sorted() == ["Hill", "Hill", "Lee", "Lee"]
    expect family.frames().all(it => it.starts_with("150x100"))
  })
}

test "a branch's pictures of a shape that few frames have don't shut its others out"
    with scenarios {
  with_server(() => {
    family = new_family()
    _ = family.offer(List.filled_by(6, at => [if at == 0 { (100, 150) } else { (150, 100) }]))
    _ = family.upload_many(6, 1200, 1800, "Hill")
    for branch in ["Hill", "Lee"] { _ = family.upload_many(5, 1800, 1200, branch) }
    expect family.branches().sorted() == ["Hill", "Hill", "Hill", "Lee", "Lee", "Lee"]
  })
}

test "a branch's locked pictures count toward its share" with scenarios {
  with_server(() => {
    family = new_family()
    _ = family.lay_out(4)
    hills = family.upload_many(4, 1800, 1200, "Hill")
    _ = family.upload_many(4, 1800, 1200, "Lee")
    for at in 0..2 { expect family.lock(at + 1, hills[at]).status() == 204 }
    expect family.branches() == ["Hill", "Hill", "Lee", "Lee"]
  })
}

test "a branch is the same whatever its case, or the spaces around it" with scenarios {
  with_server(() => {
    family = new_family()
    _ = family.lay_out(4)
    for nth, branch in ["Müller", "Müller", "MÜLLER", " müller ", "Lee", "Lee"] {
      query = "year=1950&branch={branch.percent_encode()}"
      expect send(family.relative, family.path, jpeg(1800, 1200, "{nth}"), query).status() == 201
    }

    expect family.branches().count(it => it == "Lee") == 2
  })
}

test "each further frame goes to the decade that's farthest from those shown" with scenarios {
  with_server(() => {
    family = new_family()
    for nth in 0..9 { _ = family.upload(1930 + 10 * nth, 1800, 1200) }
    expected: List<List<Int>> = [
      [1930],
      [1930, 1950, 1970, 2010],
      [1930, 1950, 1970, 1990, 2010],
      [1930, 1940, 1950, 1970, 1990, 2010],
    ]
    for years in expected {
      _ = family.lay_out(years.size)
      expect family.years() == years
    }
  })
}

test "the booklet shows the whole life, when every branch has sent every decade" with scenarios {
  with_server(() => {
    family = new_family()
    branches: List<Text> = ["Diaz", "Hill", "Lee", "Roy", "Wu"]
    decades = List.filled_by(9, nth => 1930 + 10 * nth)
    for branch in branches {
      for year in decades { _ = family.upload(year, 1800, 1200, branch) }
    }

    _ = family.lay_out(10)
    expect family.branches().sorted() == (branches + branches).sorted()
    expect Set.of(family.years()).keys() == decades

    _ = family.lay_out(3)
    expect (family.years()[0], family.years()[2]) == (1930, 2010)
    expect Set.of(family.branches()).size == 3
  })
}

// ## Explanations

test "the organizer is sent every kind of reason, in words" with scenarios {
  with_server(() => {
    family = new_family()
    ids = [(1950, 3000, 3000), (1951, 300, 200), (1952, 900, 600), (1990, 1200, 1800)].map(
      ((year, width, height)) => family.upload(year, width, height)
    ) + [family.upload(1970, 3000, 2000), family.upload(1971, 3000, 2000)]
    for id in ids { family.favor(id) }
    expect family.omissions() == ids.map(id => "{id} no_frames: The booklet has no frames yet.")

    frames = [sample_albums.portrait, sample_albums.small, sample_albums.landscape]
    _ = family.organizer.put("{family.path}/layout", json.encode(Layout { frames }))
    expect family.lock(2, family.upload(1960, 900, 600)).status() == 204
    expect family.plan().text_at("frames.2.picture.upload") == ids[4]
    expect family.omissions() == [
      "{ids[0]} wrong_shape: Every frame would crop too much of it. It needs a frame closer to its shape.",
      "{ids[1]} too_small: It's too small to print well. The smallest frame of its shape needs a copy of 886 by 591 pixels.",
      "{ids[2]} frames_locked: It only prints well in frame 2, where you've locked something else.",
      "{ids[3]} out_of_order: It would print well in frame 1, but be out of date order with a locked picture.",
      "{ids[5]} crowded_out: It would print well in frame 3, but with the pictures in date order, that would push out another favorite or leave one more frame empty. Lock it in to include it anyway.",
    ]
  })
}

test "the frames that a cover empties say which lock is in the way" with scenarios {
  with_server(() => {
    family = new_family()
    Family { path, organizer, .. } = family
    _ = family.lay_out(10)
    for nth in 0..10 { _ = family.upload(1930 + 8 * nth, 1800, 1200) }
    cover = family.upload(2020, 1800, 1200)
    expect family.lock(1, cover).status() == 204
    expect family.frames()[1..].all(it => it == "150x100")
    expect family.reasons_empty() == ["-"] + List<Text>.filled(9, "locked_dates")

    plan = family.plan()
    for at in 1..10 {
      explanation = plan.text_at("frames.{at}.why_empty.explanation")
      expect explanation.contains("frame 1.") and explanation.contains("ignores_date")
    }

    _ = organizer.delete("{path}/locks/1")
    undated = json.encode(Lock { upload: cover, ignores_date: true })
    expect organizer.put("{path}/locks/1", undated).status() == 204
    expect family.years().size == 10 and family.reasons_empty().all(it => it == "-")
  })
}

test "an empty frame names each lock that's in the way, and no other" with scenarios {
  with_server(() => {
    family = new_family()
    _ = family.lay_out(3)
    [w, x, y] =
      [1950, 1960, 1990].map(year => family.upload(year, 1800, 1200)) else panic("three were sent")
    expect family.lock(2, w).status() == 204 and family.lock(3, x).status() == 204
    expect family.reasons_empty() == ["locked_dates", "-", "-"]
    explanation = "frames.0.why_empty.explanation"
    expect family.plan().text_at(explanation).contains("locked in frame 2 and frame 3.")

    address = "{family.path}/photographs/{y}"
    _ = family.organizer.patch(address, `{"year":1955}`)
    expect family.plan().text_at(explanation).contains("locked in frame 2.")
    _ = family.organizer.patch(address, `{"year":1950}`)
    expect family.plan().text_at("frames.0.picture.upload") == y
  })
}

test "an empty frame says whether anything fits, even after an approval, but not to the printer"
    with scenarios {
  with_server(() => {
    family = new_family()
    _ = family.offer([[(150, 100)], [(100, 150)], [(90, 90)]])
    (late, early) = (family.upload(1990, 1800, 1200), family.upload(1950, 1200, 1800))
    expect family.reasons_empty()[..2].sorted() == ["-", "out_of_order"]
    expect family.reasons_empty()[2] == "nothing_fits"

    _ = family.set_aside(early)
    expect family.frames()[0] == "150x100 {late} 304"
    expect family.reasons_empty() == ["-", "nothing_fits", "nothing_fits"]
    expect family.approve(family.plan().int_at("revision")).status() == 204
    expect family.reasons_empty() == ["-", "nothing_fits", "nothing_fits"]

    order = family.printer.get("{family.path}/print-order")
    expect order.status() == 200 and not order.contains("why_empty")
  })
}
