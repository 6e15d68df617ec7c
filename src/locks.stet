// The pictures that the organizer has fixed in their frames. A change that would disturb one is
// refused, so the organizer has to unlock it first.
part of album

// A lock that ignores the date is for a picture such as the cover's. Any other divides the booklet
// into the years before it and those after.
pub data Lock is Json { upload: Text, ignores_date: Bool = false }

// These hold frames' positions.
pub type LockConflict =
  | disturbed(Int)
  | too_small(Int)
  | cropped_too_much(Int)
  | used_twice(Int, Int)
  | out_of_order(Int, Int)

// Every lock is still there, on a frame of the same page and size.
pub spec fn keeps_locks(was: Album, now: Album) -> Bool {
  every at, lock in was.locks {
    now.locks.get(at) == lock and now.layout.frames.get(at) == was.layout.frames.get(at)
  }
}

pub fn Album.lock(edit self, at: Int, take lock: Lock) {
  claim if succeeds { @locks.get(at) == old lock }

  if @layout.frames.get(at) is none { fail Refusal.no_such_frame }
  _ = @photograph_of(lock.upload)
  if @locks.get(at) is some(current) and current != lock { fail Refusal.lock(:disturbed(at)) }
  @locks[at] = lock
}

pub fn Album.unlock(edit self, at: Int) {
  claim every other: Int { other == at or @locks.get(other) == (old @locks).get(other) }

  if @layout.frames.get(at) is none { fail Refusal.no_such_frame }
  _ = @locks.swap_remove(at)
}

// The position of the photograph that has this upload, and the upload.
pub fn Album.find(self, id: Str) -> (Size, Upload)? {
  claim if result is some((_, found)) { found.id == id }

  for at, photograph in @photographs {
    if photograph.copies.first_where(upload => upload.id == id) is some(found) {
      return (at, found)
    }
  }

  none
}

// A lock doesn't excuse a picture from any rule. access.stet asks this after every change.
pub fn Album.lock_conflict(self) -> LockConflict? {
  var frame_of = Map<Int, Int>(), latest: (Int, Year)? = none
  for at, frame in @layout.frames {
    lock = @locks.get(at) else continue
    (photograph, upload) = @find(lock.upload) else return :disturbed(at)
    size = frame.main_size()
    if not @layout.standard.suits_shape(upload.pixels, size) { return :cropped_too_much(at) }
    if not @layout.standard.is_sharp(upload.pixels, size) { return :too_small(at) }
    if frame_of.get(photograph) is some(other) { return :used_twice(other, at) }
    frame_of[photograph] = at

    if lock.ignores_date { continue }
    year = @photographs[photograph].details.year
    if latest is some((other, other_year)) and other_year > year { return :out_of_order(other, at) }
    latest = (at, year)
  }

  none
}
