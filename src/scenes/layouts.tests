// The frames, their sizes and the print standard.
import json
import server/scenarios
import ../main {
  Family, at_once, new_family, one_size, start_booklet, statuses_of, three_sizes, with_server,
}
import ../printing

test "a layout sets the standard, and has to make sense" with scenarios {
  with_server(() => {
    family = new_family()
    Family { path, organizer, .. } = family
    id = family.upload(1970, 640, 480)
    lenient = `{"standard":{"min_dpi":100},"frames":[{"page":1,"width_mm":150,"height_mm":100}]}`
    expect organizer.put("{path}/layout", lenient).status() == 204
    expect family.plan().text_at("frames.0.picture.upload") == id

    backward =
      `{"frames":[{"page":2,"width_mm":9,"height_mm":9},{"page":1,"width_mm":9,"height_mm":9}]}`
    no_standard = lenient.replace(`{"min_dpi":100}`, "null")
    no_dpi = lenient.replace(`dpi":100`, `dpi":null`)
    for bad in [backward, lenient.replace("150", "0"), no_standard, no_dpi] {
      expect organizer.put("{path}/layout", bad).status() == 400
    }

    expect family.lay_out(100).status() == 204 and family.lay_out(101).status() == 400
  })
}

test "a frame may offer three other sizes, which needn't fit inside its main one" with scenarios {
  with_server(() => {
    family = new_family()
    expect family.offer([[(150, 100), (100, 150), (2_000, 2_000), (1, 1)]]).status() == 204
    expect family.plan().json_at("frames.0.sizes")
      == `[{"width_mm":150,"height_mm":100},{"width_mm":100,"height_mm":150},{"width_mm":2000,"height_mm":2000},{"width_mm":1,"height_mm":1}]`
  })
}

test "too many sizes, a repeated size or one that's out of range is refused" with scenarios {
  with_server(() => {
    family = new_family()
    _ = family.offer([three_sizes])
    before = family.plan().body
    refused: List<List<(Int, Int)>> = [
      [(70, 100), (75, 50), (60, 40), (30, 20)],
      [(150, 100)],
      [(70, 100), (75, 50), (70, 100)],
      [(0, 50)],
      [(75, 2_001)],
    ]
    for others in refused { expect family.offer([[(150, 100)] + others]).status() == 400 }
    expect family.plan().body == before
  })
}

// The plan's resolution and share of cropping.
fn Family.standard(self) -> (Int, Int) {
  shown = @plan()
  (shown.int_at("standard.min_dpi"), shown.int_at("standard.max_crop_percent"))
}

// Lays out one frame, with this JSON as the standard.
fn Family.set_standard(self, standard: Str) { expect @offer([one_size], standard).status() == 204 }

test "a layout keeps whatever it leaves out of the standard" with scenarios {
  with_server(() => {
    family = new_family()
    family.set_standard(`{"min_dpi":600,"max_crop_percent":5}`)
    id = family.upload(1950, 1800, 1200)
    expect family.frames() == ["150x100"]

    expect family.lay_out(1).status() == 204
    expect family.standard() == (600, 5) and family.frames() == ["150x100"]

    family.set_standard(`{"min_dpi":300}`)
    expect family.standard() == (300, 5) and family.frames() == ["150x100 {id} 304"]

    another = start_booklet(family.organizer, "bo")
    expect another.lay_out(1).status() == 204 and another.standard() == (300, 20)
  })
}

test "a standard that a locked picture wouldn't meet is refused whole" with scenarios {
  with_server(() => {
    family = new_family()
    _ = family.lay_out(1)
    expect family.lock(1, family.upload(1950, 1800, 1200)).status() == 204
    refused = family.offer([one_size], `{"min_dpi":600,"max_crop_percent":5}`)
    expect refused.status() == 409 and refused.text_at("error") == "too_small"
    expect family.standard() == (300, 20)

    family.set_standard(`{"max_crop_percent":5}`)
    expect family.standard() == (300, 5)
  })
}

// A field that's none is left out.
data GivenStandard is json.Json { min_dpi: printing.Dpi?, max_crop_percent: printing.CropPercent? }

test "after any layouts, each part of the standard is the last that was given" (
  layouts: [GivenStandard?; 4],
) with scenarios {
  set_time_limit(2m)
  with_server(() => {
    family = new_family()
    var dpi = 300, percent = 20
    for standard in layouts {
      if standard is some(given) {
        family.set_standard(json.encode(given))
        dpi = given.min_dpi else dpi
        percent = given.max_crop_percent else percent
      } else {
        expect family.lay_out(2).status() == 204
      }

      expect family.standard() == (dpi, percent)
    }
  })
}

test "when two parts of the standard are given at once, both are kept" with scenarios {
  with_server(() => {
    family = new_family()
    replies = at_once(
      () => family.offer([one_size], `{"min_dpi":600}`),
      () => family.offer([one_size], `{"max_crop_percent":5}`),
    )
    expect statuses_of(replies) == [204, 204]
    expect family.standard() == (600, 5)
  })
}
