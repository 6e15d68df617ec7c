// A booklet's contents: the photographs that the family has sent, and what the organizer has
// decided about them.
part links, locks, old_albums

import graph
import json { Json }
import unicode
import server/store
import ./printing { Frame, FrameSize, Pixels, Standard }

pub const max_uploads = 2_000
pub const max_frames = 100

pub type Year = Int where 1800 <= it <= 2200
pub type Branch = Text where it.char_count() <= 100 and not unicode.trim(it).is_empty()
pub type Caption = Text where it.char_count() <= 300

pub data Details { year: Year, branch: Branch, caption: Caption }

// What the organizer changes of a photograph. Whatever is none stays as it is.
pub data Changes {
  year: Year? = none,
  branch: Branch? = none,
  caption: Caption? = none,
  is_favorite: Bool? = none,
  is_set_aside: Bool? = none,
}

pub Changes is Json { null_is_none = false }

// One file that someone sent, and what they said about it. Only the organizer's two choices change.
pub data Upload {
  id: Text,
  pixels: Pixels,
  sender: Text,
  as_sent: Details,
  is_favorite: Bool = false,
  is_set_aside: Bool = false,
}

// One picture, however many times it was sent. It's named by the id of any of its copies.
pub data Photograph {
  details: Details,
  arrival: Int,  // its number in the album's order, which breaks the plan's ties
  copies: List<Upload>,
  links: List<Link> = [],  // Those that name the same upload are oldest first.

  // The photographs that were joined to this one, each by the id of what was its first copy.
  joined: Map<Text, BeforeJoining> = Map(),
}

// All that a photograph gives up as it's joined to another, and gets back if they're separated. The
// arrival is none if it was joined before those were saved.
pub data BeforeJoining { details: Details, arrival: Int? }

pub fn Photograph.is_favorite(self) -> Bool {
  claim result == any sent in @copies { sent.is_favorite }

  @copies.any(it => it.is_favorite)
}

pub fn Photograph.is_set_aside(self) -> Bool {
  claim result == any sent in @copies { sent.is_set_aside }

  @copies.any(it => it.is_set_aside)
}

// The frame's first size at which any copy prints well.
pub fn Photograph.size_in(self, frame: Frame, standard: Standard) -> FrameSize? {
  if @prints_at(frame.main_size(), standard) { return frame.main_size() }
  frame.other_sizes.first_where(size => @prints_at(size, standard))
}

fn Photograph.prints_at(self, size: FrameSize, standard: Standard) -> Bool {
  @copies.any(it => standard.accepts(it.pixels, size))
}

// The frames are in reading order.
pub type Frames = List<Frame>
  where it.size <= max_frames and it.map(frame => frame.page).is_sorted(),
    "must be at most 100 frames, in the order of their pages"

pub data Layout is Json { standard: Standard = Standard {}, frames: Frames }

pub type Album {
  pub readonly layout: Layout = Layout { frames: [] },
  pub readonly photographs: List<Photograph> = [],  // in the order that they arrived
  pub readonly locks: Map<Int, Lock> = Map(),       // by the frame's position, from 0
  next_arrival: Int = 0,
}
  claim every method except [unlock] { keeps_locks_on_offer(old self, self) }
  claim every method except [set_layout] { @layout == (old self).layout }
  claim every method except [add, remove] {
    every sent: Upload { @holds(sent) == (old self).holds(sent) }
  }
  claim every method except [add, describe, remove] {
    every sent: Upload { @holds_exactly(sent) == (old self).holds_exactly(sent) }
  }
  claim every method except [add] {
    if (old self).has_each_once() { @has_each_once() }
  }
  claim every method except [separate, remove] {
    every one: Text {
      every other: Text {
        if (old self).are_copies(one, other) { @are_copies(one, other) }
      }
    }
  }
  claim every method except [separate, remove] {
    every link: Link {
      if (old self).stands(link) { @stands(link) }
    }
  }

pub Album is store.Row {
  version = 3
  fn upgrade(take old: AlbumV2) -> Album { from_version_2(old) }
}

pub Album is Equal

pub fn Album.new() -> Album { Album {} }

// The album has this upload as it was sent, whatever the organizer has chosen for it since.
pub spec fn Album.holds(self, sent: Upload) -> Bool {
  any photograph in @photographs { photograph.holds(sent) }
}

spec fn Photograph.holds(self, sent: Upload) -> Bool {
  any held in @copies {
    held.id == sent.id
      and held.pixels == sent.pixels
      and held.sender == sent.sender
      and held.as_sent == sent.as_sent
  }
}

// It has the same `is_favorite` and `is_set_aside` too.
spec fn Album.holds_exactly(self, sent: Upload) -> Bool {
  any photograph in @photographs { photograph.copies.has(sent) }
}

spec fn Album.are_copies(self, one: Text, other: Text) -> Bool {
  any photograph in @photographs {
    photograph.copies.any(it => it.id == one) and photograph.copies.any(it => it.id == other)
  }
}

// Apart from this upload, those that were copies of each other still are.
spec fn keeps_other_copies(was: Album, now: Album, id: Str) -> Bool {
  every one: Text {
    every other: Text {
      if one != id and other != id and was.are_copies(one, other) { now.are_copies(one, other) }
    }
  }
}

// No upload is a copy of two photographs, or it could be printed once as each.
pub spec fn Album.has_each_once(self) -> Bool {
  every at, photograph in @photographs {
    every other_at, other in @photographs {
      at == other_at or every sent in photograph.copies { other.copies.all(it => it.id != sent.id) }
    }
  }
}

pub type Refusal =
  | no_such_upload
  | no_such_frame
  | too_many_uploads
  | set_aside
  | lock(LockConflict)

// The position of the photograph that has this upload as a copy.
fn Album.photograph_of(self, id: Str) -> Int {
  @photographs.find_where(photograph => photograph.copies.any(upload => upload.id == id))
    else fail Refusal.no_such_upload
}

// Each upload is a photograph of its own until the organizer says otherwise.
pub fn Album.add(edit self, take upload: Upload) {
  claim every sent: Upload {
    @holds_exactly(sent) == ((old self).holds_exactly(sent) or (succeeds and sent == old upload))
  }

  claim if (old self).has_each_once() and every sent: Upload {
    if (old self).holds(sent) { sent.id != (old upload).id }
  } {
    @has_each_once()
  }

  if @photographs.sum(photograph => photograph.copies.size) >= max_uploads {
    fail Refusal.too_many_uploads
  }

  @photographs.push(Photograph {
    details: upload.as_sent,
    arrival: @new_arrival(),
    copies: [upload],
  })
}

fn Album.new_arrival(edit self) -> Int {
  @next_arrival += 1
  @next_arrival - 1
}

// A photograph goes with its last copy.
pub fn Album.remove(edit self, id: Str) {
  claim if succeeds and (old self).has_each_once() {
    every sent: Upload { @holds(sent) == ((old self).holds(sent) and sent.id != id) }
  }

  claim keeps_other_copies(old self, self, id) and keeps_other_links(old self, self, id)

  at = @photograph_of(id)
  @photographs[at].remove_copy(id)
  if @photographs[at].copies.is_empty() { _ = @photographs.remove(at) }
}

// A copy that's a favorite, or set aside, leaves that to each of the others.
fn Photograph.remove_copy(edit self, id: Str) {
  @links = @all_links()
  bypass(edit @links, id)
  _ = @joined.swap_remove(id)
  was_favorite = @copies.any(it => it.id == id and it.is_favorite)
  was_set_aside = @copies.any(it => it.id == id and it.is_set_aside)
  @copies.retain(it => it.id != id)
  if was_favorite { @give(is_favorite: true) }
  if was_set_aside { @give(is_set_aside: true) }
}

// Gives each copy these values. One that's none stays as each copy has it.
fn Photograph.give(edit self, is_favorite: Bool? = none, is_set_aside: Bool? = none) {
  claim @copies.size == (old @copies).size
  claim every at, was in old @copies {
    @copies[at].is_favorite == (is_favorite else was.is_favorite)
      and @copies[at].is_set_aside == (is_set_aside else was.is_set_aside)
  }

  for edit sent in @copies {
    sent.is_favorite = is_favorite else sent.is_favorite
    sent.is_set_aside = is_set_aside else sent.is_set_aside
  }
}

// A number for each photograph's branch, however its name is spelled. They count from 0.
pub fn Album.branch_numbers(self) -> List<Int> {
  var numbers = Map<Text, Int>(), branches = List<Int>()
  for photograph in @photographs {
    branches.push(numbers.get_or_insert(unicode.name_key(photograph.details.branch), numbers.size))
  }

  branches
}

pub fn Album.photograph(self, id: Str) -> read Photograph { @photographs[@photograph_of(id)] }

pub fn Album.describe(edit self, id: Str, changes: Changes) {
  at = @photograph_of(id)
  edit photograph = @photographs[at]
  if changes.year is some(year) { photograph.details.year = year }
  if changes.branch is some(branch) { photograph.details.branch = branch }
  if changes.caption is some(caption) { photograph.details.caption = caption }
  photograph.give(changes.is_favorite, changes.is_set_aside)
}

// Makes two photographs one. It has the details and the place of `other`.
pub fn Album.mark_as_copy(edit self, id: Str, other: Str) {
  claim if succeeds {
    any photograph in @photographs {
      photograph.copies.any(it => it.id == id) and photograph.copies.any(it => it.id == other)
    }
  }

  claim if succeeds and (old self).photograph_of(id) != (old self).photograph_of(other) {
    @stands(Link { upload: id, other, is_mark: true })
  }

  (source, target) = (@photograph_of(id), @photograph_of(other))
  if source == target { return }
  merged = @photographs[source]
  @photographs[target].join(merged, Link { upload: id, other, is_mark: true })
  _ = @photographs.remove(source)
}

// Takes back the upload's latest mark. If it has none, it leaves alone. The details and the place
// stay with the first copy, since the others were marked as copies of that one. The other side gets
// back those that its own first copy had before it was joined.
pub fn Album.separate(edit self, id: Str) {
  claim if (old self).latest_mark(id) is some(mark) {
    every link: Link {
      if link != mark and (old self).stands(link) { @stands(link) }
    }
  } else {
    keeps_other_copies(old self, self, id) and keeps_other_links(old self, self, id)
  }

  at = @photograph_of(id)
  (staying, leaving) = @photographs[at].split(id)
  [first, ..] = leaving.copies else return

  // Copies that were joined before marks were saved have only what their sender gave.
  earlier = leaving.joined.get(first.id)
    else BeforeJoining { details: first.as_sent, arrival: none }
  arrival = earlier.arrival else @new_arrival()
  var restored = Photograph { ..leaving, details: earlier.details, arrival }
  _ = restored.joined.swap_remove(first.id)
  @photographs[at] = staying
  @photographs.insert(@photographs.partition_point(it => it.arrival < arrival), restored)
}

// A lock whose frame now offers a choice has its size written down, since the main one may change.
pub fn Album.set_layout(edit self, take layout: Layout) {
  var locks = Map<Int, Lock>()
  for at, lock in @locks {
    was = @layout.frames.get(at) else panic("a locked frame can't be removed")
    size = lock.size_in(was)
    now = layout.frames.get(at) else fail Refusal.lock(:disturbed(at))
    if now.page != was.page or not now.offers(size) { fail Refusal.lock(:disturbed(at)) }
    locks[at] = if now.other_sizes.is_empty() { lock } else { Lock { ..lock, size } }
  }

  @locks = locks
  @layout = layout
}
