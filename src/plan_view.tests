import ./sample_albums { album_of, favor, landscape, upload }
import ./state { ChosenPicture }

test "a booklet at the printer shows what was ordered, whatever the planner would choose now" {
  var album = album_of([upload("a", 1950), upload("b", 1960)], [landscape])
  for id in ["a", "b"] { favor(edit album, id) }
  var booklet = Booklet { organizer: "ann", title: "Rose", album: Frozen.of(album) }
  expect PlanView(booklet).frames[0].picture?.upload == "a"

  // An earlier version might have broken the tie the other way.
  crop = Crop { left: 0, top: 0, width: 3000, height: 2000 }
  booklet.print_order = some([ChosenPicture { upload: "b", crop }])
  shown = PlanView(booklet)
  expect shown.frames[0].picture?.upload == "b"
  expect shown.omitted_favorites.map(it => it.photograph.year) == [1950]
}
