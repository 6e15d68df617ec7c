// Albums as earlier versions saved them.
part of album

// Its photographs had no numbers, and their copies no values of their own.
type AlbumV1 {
  layout: Layout = Layout { frames: [] },
  photographs: List<Photograph> = [],
  locks: Map<Int, Lock> = Map(),
}

pub AlbumV1 is store.Row

// The photographs keep their order, and each copy gets its photograph's values.
fn upgraded(take saved: AlbumV1) -> Album {
  var album = Album { layout: saved.layout, locks: saved.locks }
  for arrival, photograph in saved.photographs {
    give(edit album.favorite_copies, photograph.copies, photograph.details.is_favorite)
    give(edit album.set_aside_copies, photograph.copies, photograph.details.is_set_aside)
    album.photographs.push(Photograph { ..photograph, arrival })
  }

  album.next_arrival = album.photographs.size
  album
}
