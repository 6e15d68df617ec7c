// Albums as earlier versions saved them, and how each becomes the next. Nothing else uses these.
part of album

// ## Version 1
// Its photographs had no numbers, and their copies no values of their own.

// Only in a photograph's own details did the last two mean anything.
data OldDetails {
  year: Year,
  branch: Branch,
  caption: Caption,
  is_favorite: Bool,
  is_set_aside: Bool = false,
}

data OldUpload { id: Text, pixels: Pixels, sender: Text, as_sent: OldDetails }

data OldPhotograph {
  details: OldDetails,
  copies: List<OldUpload>,
  links: List<Link> = [],
  before_joining: Map<Text, OldDetails> = Map(),
  arrival: Int = 0,
}

type AlbumV1 {
  layout: Layout = Layout { frames: [] },
  photographs: List<OldPhotograph> = [],
  locks: Map<Int, Lock> = Map(),
}

pub AlbumV1 is store.Row

// The photographs keep their order, and each copy gets its photograph's values.
fn from_version_1(take saved: AlbumV1) -> AlbumV2 {
  var album = AlbumV2 { layout: saved.layout, locks: saved.locks }
  for arrival, photograph in saved.photographs {
    give(edit album.favorite_copies, photograph.copies, photograph.details.is_favorite)
    give(edit album.set_aside_copies, photograph.copies, photograph.details.is_set_aside)
    album.photographs.push(OldPhotograph { ..photograph, arrival })
  }

  album.next_arrival = album.photographs.size
  album
}

// `ids` are the uploads that have true.
fn give(edit ids: Set<Text>, copies: [OldUpload], value: Bool) {
  claim every id: Text {
    ids.has(id) == if copies.any(it => it.id == id) { value } else { (old ids).has(id) }
  }

  for sent in copies {
    if value { ids.add(sent.id) } else { _ = ids.swap_remove(sent.id) }
  }
}

// ## Version 2
// The album kept the copies' values, and the numbers of the photographs that were joined to others.

type AlbumV2 {
  layout: Layout = Layout { frames: [] },
  photographs: List<OldPhotograph> = [],
  locks: Map<Int, Lock> = Map(),
  favorite_copies: Set<Text> = Set(),
  set_aside_copies: Set<Text> = Set(),
  joined_arrivals: Map<Text, Int> = Map(),
  next_arrival: Int = 0,
}

pub AlbumV2 is store.Row {
  version = 2
  fn upgrade(take old: AlbumV1) -> AlbumV2 { from_version_1(old) }
}

fn from_version_2(take saved: AlbumV2) -> Album {
  photographs = saved.photographs.map(it => saved.upgraded_photograph(it))
  Album { layout: saved.layout, photographs, locks: saved.locks, next_arrival: saved.next_arrival }
}

fn AlbumV2.upgraded_photograph(self, saved: OldPhotograph) -> Photograph {
  copies = saved.copies.map(it => Upload {
    id: it.id,
    pixels: it.pixels,
    sender: it.sender,
    as_sent: it.as_sent.upgraded(),
    is_favorite: @favorite_copies.has(it.id),
    is_set_aside: @set_aside_copies.has(it.id),
  })

  var joined = Map<Text, BeforeJoining>()
  for id, details in saved.before_joining {
    joined[id] = BeforeJoining { details: details.upgraded(), arrival: @joined_arrivals.get(id) }
  }

  Photograph {
    details: saved.details.upgraded(),
    arrival: saved.arrival,
    copies,
    links: saved.links,
    joined,
  }
}

fn OldDetails.upgraded(self) -> Details {
  Details { year: @year, branch: @branch, caption: @caption }
}
