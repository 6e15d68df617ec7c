import ./sample_albums { album_of, favor, landscape, offering, small, upload }
import ./state { ChosenPicture }

test "a booklet at the printer shows what was ordered, whatever the planner would choose now" {
  var album = album_of([upload("a", 1950), upload("b", 1960)], [landscape])
  for id in ["a", "b"] { favor(edit album, id) }
  var booklet = Booklet { organizer: "ann", title: "Rose", album: Frozen.of(album) }
  expect PlanView(booklet).frames[0].picture?.upload == "a"

  // An earlier version might have broken the tie the other way.
  crop = Crop { left: 0, top: 0, width: 3000, height: 2000 }
  booklet.print_order = some([ChosenPicture { upload: "b", crop }])
  shown = PlanView(booklet)
  expect shown.frames[0].picture?.upload == "b"
  expect shown.omitted_favorites.map(it => it.photograph.year) == [1950]
}

test "a booklet at the printer shows the size that was ordered, or in an old order the main one" {
  album = album_of([upload("a", 1950)], [offering(landscape, [small])])
  crop = Crop { left: 0, top: 0, width: 3000, height: 2000 }
  for (size, expected) in [(some(small.main_size()), (75, 50, 1016)), (none, (150, 100, 508))] {
    print_order: List<ChosenPicture?> = [ChosenPicture { upload: "a", crop, size }]
    booklet = Booklet { organizer: "ann", title: "Rose", album: Frozen.of(album), print_order }
    shown = PlanView(booklet).frames[0]
    expect (shown.width_mm, shown.height_mm, shown.picture?.dpi else 0) == expected
  }
}
