// What the locks leave for the other pictures.
import ./album { Album }
import ./plan { Placement }

pub type Opening = locked(Placement) | open(Years)

// The years of the nearest locked pictures on either side, where there are any.
pub data Years { earliest: Int? = none, latest: Int? = none }

pub fn Opening.admits(self, year: Int) -> Bool {
  self is :open(years) and (years.earliest else year) <= year <= (years.latest else year)
}

// There's one for each frame.
pub fn openings_of(album: Album) -> List<Opening> {
  var openings = List<Opening>(), earliest: Int? = none
  for at, frame in album.layout.frames {
    lock = album.locks.get(at) else {
      openings.push(:open(Years { earliest }))
      continue
    }

    (photograph, upload) = album.find(lock.upload) else panic("a locked upload can't be deleted")
    openings.push(:locked(Placement(photograph, upload, lock.size_in(frame))))
    if lock.ignores_date { continue }

    year = album.photographs[photograph].details.year
    earliest = year
    for edit opening in openings {
      if edit opening is :open(years) and years.latest is none { years.latest = year }
    }
  }

  openings
}

// Their positions in the album.
pub fn locked_photographs(openings: [Opening]) -> List<Size> {
  openings.filter_map(it => if it is :locked(placed) { placed.photograph } else { none })
}
