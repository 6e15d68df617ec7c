import ./sample_albums {
  album_of, crowded_albums, favor, landscape, offering, random_albums, small, upload,
}
import ./slow_model { is_in_date_order, merit, unused }

test "a booklet at the printer shows what was ordered, whatever the planner would choose now" {
  var album = album_of([upload("a", 1950), upload("b", 1960)], [landscape])
  for id in ["a", "b"] { favor(edit album, id) }
  var booklet = Booklet { organizer: "ann", title: "Rose", album: Frozen.of(album) }
  expect PlanView(booklet).frames[0].picture?.upload == "a"

  // An earlier version might have broken the tie the other way.
  crop = Crop { left: 0, top: 0, width: 3000, height: 2000 }
  booklet.print_order = some([ChosenPicture { upload: "b", crop }])
  shown = PlanView(booklet)
  expect shown.frames[0].picture?.upload == "b"
  expect shown.omitted_favorites.map(it => it.photograph.year) == [1950]
}

test "a booklet at the printer shows the size that was ordered, or in an old order the main one" {
  album = album_of([upload("a", 1950)], [offering(landscape, [small])])
  crop = Crop { left: 0, top: 0, width: 3000, height: 2000 }
  for (size, expected) in [(some(small.main_size()), (75, 50, 1016)), (none, (150, 100, 508))] {
    print_order: List<ChosenPicture?> = [ChosenPicture { upload: "a", crop, size }]
    booklet = Booklet { organizer: "ann", title: "Rose", album: Frozen.of(album), print_order }
    shown = PlanView(booklet).frames[0]
    expect (shown.width_mm, shown.height_mm, shown.picture?.dpi else 0) == expected
  }
}

// The numbers of the locked frames that any of these photographs would be out of date order with,
// if it were in the frame at `at`.
fn locks_in_the_way(album: Album, chosen: [Int?], at: Int, photographs: [Int]) -> List<Int> {
  blocking = album.locks.keys().sorted().filter(locked => photographs.any(photograph => {
    var pair = List<Int?>.filled(chosen.size, none)
    pair[locked] = chosen[locked]
    pair[at] = photograph
    not is_in_date_order(album, pair)
  }))

  blocking.map(locked => locked + 1)
}

test "each empty frame has the first reason that applies, and names the locks in the way" (
  seed: u64,
) {
  for album in random_albums(seed) + crowded_albums(seed) {
    booklet = Booklet { organizer: "ann", title: "Rose", album: Frozen.of(album) }
    view = PlanView(booklet)
    chosen = view.frames.map(frame => {
      id = frame.picture?.upload
      album.photographs.find_where(it => it.copies.any(sent => sent.id == id)).map(at => Int(at))
    })

    sent = json.parse(json.encode(view))
    for at, slot in chosen {
      why = sent.at("frames").item(at).at("why_empty")
      expect (why.json() == "null") == (slot is not none)
      if slot is not none { continue }

      (reason, explanation) = (why.at("reason").text(), why.at("explanation").text())
      fitting = unused(album, chosen).filter(photograph => merit(album, photograph, at) is not none)
      locks = locks_in_the_way(album, chosen, at, fitting)
      expect explanation.words().filter_map(word => word.trim_chars(ascii_set(",.")).to_int())
        == locks
      expect explanation.contains("ignores_date") == not locks.is_empty()
      expect (reason == "nothing_fits") == fitting.is_empty()
      expect (reason == "locked_dates") == not locks.is_empty()
      expect (reason == "out_of_order") == (locks.is_empty() and not fitting.is_empty())
      for photograph in fitting {
        var added = copy chosen
        added[at] = photograph
        expect not is_in_date_order(album, added)
      }
    }
  }
}
