import ./sample_albums { album_of, favor, upload }

// Each photograph's copies and year, with a star if it's a favorite.
fn Album.summary(self) -> Text {
  lines = @photographs.map(it => {
    star = if it.details.is_favorite { "*" } else { "" }
    "{it.copies.map(sent => sent.id).join("+")} {it.details.year}{star}"
  })

  lines.join(", ")
}

fn three_uploads() -> Album {
  album_of([upload("a", 1950), upload("b", 1960), upload("c", 1970)])
}

test "copies become one photograph, which is a favorite if any of them was" {
  var album = three_uploads()
  favor(edit album, "a")
  album.mark_as_copy("a", "b")
  expect album.summary() == "b+a 1960*, c 1970"
  album.mark_as_copy("b", "a")
  expect album.summary() == "b+a 1960*, c 1970"
  album.mark_as_copy("a", "c")
  expect album.summary() == "c+b+a 1970*"
}

test "separating either of two copies gives each its year back, and loses no favorite" {
  var album = three_uploads()
  favor(edit album, "a")
  album.mark_as_copy("a", "b")
  album.separate(each("a", "b"))
  album.separate("c")
  expect album.summary() == "b 1960*, c 1970, a 1950*"
}

test "a photograph goes with its last copy" {
  var album = three_uploads()
  album.mark_as_copy("a", "b")
  album.remove("b")
  expect album.summary() == "a 1960, c 1970"
  album.remove("a")
  expect album.summary() == "c 1970"
  expect album.remove("a") fails :no_such_upload
}

test "an album takes 2,000 uploads, counting copies" {
  var album = album_of(List.filled_by(2_000, i => upload("{i}", 1950)))
  album.mark_as_copy("0", "1")
  expect album.add(upload("more", 1950)) fails :too_many_uploads
}

type Name = a | b | c
type Mark = join(Name, Name) | separate(Name)

test "however copies are marked, each upload is in exactly one photograph" (marks: List<Mark>) {
  var album = three_uploads()
  for mark in marks {
    match mark {
      :join(one, other) => album.mark_as_copy(one.name, other.name)
      :separate(one) => album.separate(one.name)
    }

    expect album.photographs.flat_map(it => it.copies.map(sent => sent.id)).sorted()
      == ["a", "b", "c"]
    expect album.photographs.all(it => not it.copies.is_empty())
  }
}
