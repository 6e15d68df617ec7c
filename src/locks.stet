// The pictures that the organizer has fixed in their frames. A change that would disturb one is
// refused, so the organizer has to unlock it first.
part of album

// A lock that ignores the date is for a picture such as the cover's. Any other divides the booklet
// into the years before it and those after. An album fills in the size as soon as the frame offers
// more than one.
pub data Lock is Json { upload: Text, ignores_date: Bool = false, size: FrameSize? = none }

pub fn Lock.size_in(self, frame: Frame) -> FrameSize { @size else frame.main_size() }

// These hold frames' positions.
pub type LockConflict =
  | disturbed(Int)
  | size_not_offered(Int)
  | too_small(Int)
  | cropped_too_much(Int)
  | used_twice(Int, Int)
  | out_of_order(Int, Int)

// What Album's methods are proved to keep: every lock is still there, on the same page and at the
// same size, and its frame hasn't withdrawn that size. `moves_no_lock`, in state_rules.stet, is the
// store's own check, which runs on every save and leaves that last part to `lock_conflict`.
pub spec fn keeps_locks_on_offer(was: Album, now: Album) -> Bool {
  every at, lock in was.locks {
    now.locks.get(at) is some(kept)
      and ((kept == lock and now.layout.frames.get(at) == was.layout.frames.get(at))
        or (kept.upload == lock.upload
          and kept.ignores_date == lock.ignores_date
          and was.layout.frames.get(at) is some(old_frame)
          and now.layout.frames.get(at) is some(new_frame)
          and new_frame.page == old_frame.page
          and (kept.size else new_frame.main_size()) == (lock.size else old_frame.main_size())
          and new_frame.offers(kept.size else new_frame.main_size())))
  }
}

pub fn Album.lock(edit self, at: Int, take lock: Lock) {
  claim if succeeds {
    @locks.get(at) is some(saved)
      and @layout.frames.get(at) is some(frame)
      and saved.upload == (old lock).upload
      and saved.ignores_date == (old lock).ignores_date
      and ((old lock).size is none or (old lock).size == saved.size_in(frame))
  }

  // Repeating a lock changes nothing.
  claim if (old @locks).has(at) { identical(self, old self) }

  frame = @layout.frames.get(at) else fail Refusal.no_such_frame
  (photograph, upload) = @find(lock.upload) else fail Refusal.no_such_upload
  if @locks.get(at) is some(current) {
    is_repeat = lock.upload == current.upload
      and lock.ignores_date == current.ignores_date
      and (lock.size is none or lock.size == current.size_in(frame))
    if is_repeat { return }
    fail Refusal.lock(:disturbed(at))
  }

  if @photographs[photograph].is_set_aside() { fail Refusal.set_aside }
  if lock.size is none and not frame.other_sizes.is_empty() {
    lock.size = size_to_lock(@layout.standard, upload.pixels, frame)
  }

  @locks[at] = lock
}

// The first size at which the picture prints well. If there's none, it's one that comes closest, so
// that `lock_conflict` says what's wrong.
fn size_to_lock(standard: Standard, pixels: Pixels, frame: Frame) -> FrameSize {
  sizes = frame.sizes()
  sizes.first_where(size => standard.accepts(pixels, size))
    else sizes.first_where(size => standard.suits_shape(pixels, size))
    else frame.main_size()
}

pub fn Album.unlock(edit self, at: Int) {
  claim every other: Int { other == at or @locks.get(other) == (old @locks).get(other) }

  if @layout.frames.get(at) is none { fail Refusal.no_such_frame }
  _ = @locks.swap_remove(at)
}

// The position of the photograph that has this upload, and the upload.
pub fn Album.find(self, id: Str) -> (Size, Upload)? {
  claim if result is some((_, found)) { found.id == id }

  for at, photograph in @photographs {
    if photograph.copies.first_where(upload => upload.id == id) is some(found) {
      return (at, found)
    }
  }

  none
}

// A lock doesn't excuse a picture from any rule. access.stet asks this after every change.
pub fn Album.lock_conflict(self) -> LockConflict? {
  var frame_of = Map<Int, Int>(), latest: (Int, Year)? = none
  for at, frame in @layout.frames {
    lock = @locks.get(at) else continue
    (photograph, upload) = @find(lock.upload) else return :disturbed(at)
    if @photographs[photograph].is_set_aside() { return :disturbed(at) }
    size = lock.size_in(frame)
    if not frame.offers(size) { return :size_not_offered(at) }
    if not @layout.standard.suits_shape(upload.pixels, size) { return :cropped_too_much(at) }
    if not @layout.standard.is_sharp(upload.pixels, size) { return :too_small(at) }
    if frame_of.get(photograph) is some(other) { return :used_twice(other, at) }
    frame_of[photograph] = at

    if lock.ignores_date { continue }
    year = @photographs[photograph].details.year
    if latest is some((other, other_year)) and other_year > year { return :out_of_order(other, at) }
    latest = (at, year)
  }

  none
}
