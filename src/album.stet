// A booklet's contents: the photographs that the family has sent, and what the organizer has
// decided about them.
part links, locks, old_albums

import graph
import json { Json }
import unicode
import server/store
import ./printing { Frame, FrameSize, Pixels, Standard }

pub const max_uploads = 2_000
pub const max_frames = 100

pub type Year = Int where 1800 <= it <= 2200
pub type Branch = Text where it.char_count() <= 100 and not unicode.trim(it).is_empty()
pub type Caption = Text where it.char_count() <= 300

pub data Details {
  year: Year,
  branch: Branch,
  caption: Caption,
  is_favorite: Bool,
  is_set_aside: Bool = false,
}

// The details that the organizer gives. The others stay as they are.
pub data Changes {
  year: Year? = none,
  branch: Branch? = none,
  caption: Caption? = none,
  is_favorite: Bool? = none,
  is_set_aside: Bool? = none,
}

pub Changes is Json { null_is_none = false }

// One file that someone sent, and what they said about it.
pub data Upload { id: Text, pixels: Pixels, sender: Text, as_sent: Details }

// One picture, however many times it was sent. It's named by the id of any of its copies.
pub data Photograph {
  details: Details,
  copies: List<Upload>,
  links: List<Link> = [],  // Those that name the same upload are oldest first.

  // For each copy that was the first of a photograph, what that had as it was joined to another.
  before_joining: Map<Text, Details> = Map(),

  arrival: Int = 0,  // its number in the album's order, which breaks the plan's ties
}

pub fn Photograph.prints_at(self, size: FrameSize, standard: Standard) -> Bool {
  @copies.any(it => standard.accepts(it.pixels, size))
}

// The frames are in reading order.
pub type Frames = List<Frame>
  where it.size <= max_frames and it.map(frame => frame.page).is_sorted(),
    "must be at most 100 frames, in the order of their pages"

pub data Layout is Json { standard: Standard = Standard {}, frames: Frames }

pub type Album {
  pub readonly layout: Layout = Layout { frames: [] },
  pub readonly photographs: List<Photograph> = [],  // in the order that they arrived
  pub readonly locks: Map<Int, Lock> = Map(),       // by the frame's position, from 0

  // The uploads that have true. A photograph's details have true just if one of its copies does.
  pub readonly favorite_copies: Set<Text> = Set(),
  pub readonly set_aside_copies: Set<Text> = Set(),

  // The numbers of the photographs that were joined to others, by their first copies.
  joined_arrivals: Map<Text, Int> = Map(),
  next_arrival: Int = 0,
}
  claim every method except [unlock] { keeps_locks(old self, self) }
  claim every method except [set_layout] { @layout == (old self).layout }
  claim every method except [add, remove] {
    every sent: Upload { @holds(sent) == (old self).holds(sent) }
  }
  claim every method except [describe, remove] {
    @favorite_copies == (old self).favorite_copies
      and @set_aside_copies == (old self).set_aside_copies
  }
  claim every method {
    if (old self).has_each_once() and (old self).follows_copies() { @follows_copies() }
  }
  claim every method except [add] {
    if (old self).has_each_once() { @has_each_once() }
  }
  claim every method except [separate, remove] {
    every one: Upload {
      every other: Upload {
        if (old self).are_copies(one, other) { @are_copies(one, other) }
      }
    }
  }
  claim every method except [separate, remove] {
    every link: Link {
      if (old self).stands(link) { @stands(link) }
    }
  }

pub Album is store.Row {
  version = 2
  fn upgrade(take old: AlbumV1) -> Album { upgraded(old) }
}

pub Album is Equal

pub fn Album.new() -> Album { Album {} }

pub spec fn Album.holds(self, sent: Upload) -> Bool {
  any photograph in @photographs { photograph.copies.has(sent) }
}

// A photograph is a favorite, or set aside, just if one of its copies has true.
spec fn Album.follows_copies(self) -> Bool {
  every photograph in @photographs { photograph.follows(@favorite_copies, @set_aside_copies) }
}

spec fn Photograph.follows(self, favorites: Set<Text>, set_aside: Set<Text>) -> Bool {
  opaque
  @details.is_favorite == @copies.any(it => favorites.has(it.id))
    and @details.is_set_aside == @copies.any(it => set_aside.has(it.id))
}

spec fn Album.are_copies(self, one: Upload, other: Upload) -> Bool {
  any photograph in @photographs { photograph.copies.has(one) and photograph.copies.has(other) }
}

// Apart from this upload, those that were copies of each other still are.
spec fn keeps_other_copies(was: Album, now: Album, id: Str) -> Bool {
  every one: Upload {
    every other: Upload {
      if one.id != id and other.id != id and was.are_copies(one, other) {
        now.are_copies(one, other)
      }
    }
  }
}

// No upload is a copy of two photographs, or it could be printed once as each.
pub spec fn Album.has_each_once(self) -> Bool {
  every at, photograph in @photographs {
    every other_at, other in @photographs {
      at == other_at or every sent in photograph.copies { other.copies.all(it => it.id != sent.id) }
    }
  }
}

pub type Refusal =
  | no_such_upload
  | no_such_frame
  | too_many_uploads
  | set_aside
  | lock(LockConflict)

// The position of the photograph that has this upload as a copy.
fn Album.photograph_of(self, id: Str) -> Int {
  @photographs.find_where(photograph => photograph.copies.any(upload => upload.id == id))
    else fail Refusal.no_such_upload
}

// Each upload is a photograph of its own until the organizer says otherwise.
pub fn Album.add(edit self, take upload: Upload) {
  claim if succeeds {
    every sent: Upload {
      @holds(sent) == ((old self).holds(sent) or sent == old upload)
    }
  }

  claim if (old self).has_each_once() and every sent: Upload {
    if (old self).holds(sent) { sent.id != (old upload).id }
  } {
    @has_each_once()
  }

  if @photographs.sum(photograph => photograph.copies.size) >= max_uploads {
    fail Refusal.too_many_uploads
  }

  var added = Photograph { details: upload.as_sent, copies: [upload], arrival: @new_arrival() }
  added.follow(@favorite_copies, @set_aside_copies)
  @photographs.push(added)
}

fn Album.new_arrival(edit self) -> Int {
  @next_arrival += 1
  @next_arrival - 1
}

// Has its details say what its copies' values do.
fn Photograph.follow(edit self, favorites: Set<Text>, set_aside: Set<Text>) {
  claim @follows(favorites, set_aside)

  @details.is_favorite = @copies.any(it => favorites.has(it.id))
  @details.is_set_aside = @copies.any(it => set_aside.has(it.id))
}

// `ids` are the uploads that have true.
fn give(edit ids: Set<Text>, copies: [Upload], value: Bool) {
  claim every id: Text {
    ids.has(id) == if copies.any(it => it.id == id) { value } else { (old ids).has(id) }
  }

  for sent in copies {
    if value { ids.add(sent.id) } else { _ = ids.swap_remove(sent.id) }
  }
}

// A photograph goes with its last copy. A copy that has true leaves that to the others.
pub fn Album.remove(edit self, id: Str) {
  claim if succeeds and (old self).has_each_once() {
    every sent: Upload { @holds(sent) == ((old self).holds(sent) and sent.id != id) }
  }

  claim keeps_other_copies(old self, self, id) and keeps_other_links(old self, self, id)

  at = @photograph_of(id)
  @photographs[at].links = @photographs[at].all_links()
  bypass(edit @photographs[at].links, id)
  _ = @photographs[at].before_joining.swap_remove(id)
  _ = @joined_arrivals.swap_remove(id)
  @photographs[at].copies.retain(upload => upload.id != id)
  remaining = @photographs[at].copies
  if @favorite_copies.swap_remove(id) { give(edit @favorite_copies, remaining, true) }
  if @set_aside_copies.swap_remove(id) { give(edit @set_aside_copies, remaining, true) }

  // No details have to change: this photograph keeps its values, and the others share no copy.
  spec was_sound = (old self).has_each_once() and (old self).follows_copies()
  prove if was_sound and not remaining.is_empty() {
    @photographs[at].follows(@favorite_copies, @set_aside_copies)
  }

  prove if was_sound {
    every other_at, other in @photographs {
      other_at == at or other.follows(@favorite_copies, @set_aside_copies)
    }
  }

  if remaining.is_empty() { _ = @photographs.remove(at) }
}

// A number for each photograph's branch, however its name is spelled. They count from 0.
pub fn Album.branch_numbers(self) -> List<Int> {
  var numbers = Map<Text, Int>(), branches = List<Int>()
  for photograph in @photographs {
    branches.push(numbers.get_or_insert(unicode.name_key(photograph.details.branch), numbers.size))
  }

  branches
}

pub fn Album.details_of(self, id: Str) -> Details { @photographs[@photograph_of(id)].details }

pub fn Album.describe(edit self, id: Str, changes: Changes) {
  at = @photograph_of(id)
  edit photograph = @photographs[at]
  if changes.year is some(year) { photograph.details.year = year }
  if changes.branch is some(branch) { photograph.details.branch = branch }
  if changes.caption is some(caption) { photograph.details.caption = caption }
  copies = photograph.copies
  if changes.is_favorite is some(value) { give(edit @favorite_copies, copies, value) }
  if changes.is_set_aside is some(value) { give(edit @set_aside_copies, copies, value) }
  photograph.follow(@favorite_copies, @set_aside_copies)
}

// Makes two photographs one. It has the details of `other`, and is a favorite or set aside if
// either was.
pub fn Album.mark_as_copy(edit self, id: Str, other: Str) {
  claim if succeeds {
    any photograph in @photographs {
      photograph.copies.any(it => it.id == id) and photograph.copies.any(it => it.id == other)
    }
  }

  claim if succeeds and (old self).photograph_of(id) != (old self).photograph_of(other) {
    @stands(Link { upload: id, other, is_mark: true })
  }

  (source, target) = (@photograph_of(id), @photograph_of(other))
  if source == target { return }
  merged = @photographs[source]
  @joined_arrivals[merged.copies[0].id] = merged.arrival
  @photographs[target].join(merged, Link { upload: id, other, is_mark: true })
  @photographs[target].follow(@favorite_copies, @set_aside_copies)
  _ = @photographs.remove(source)
}

// Takes back the upload's latest mark. If it has none, it leaves alone. The details stay with the
// first copy, since the others were marked as copies of that one, and the other side gets back the
// details and the place that its own first copy had before it was joined.
pub fn Album.separate(edit self, id: Str) {
  claim if (old self).latest_mark(id) is some(mark) {
    every link: Link {
      if link != mark and (old self).stands(link) { @stands(link) }
    }
  } else {
    keeps_other_copies(old self, self, id) and keeps_other_links(old self, self, id)
  }

  at = @photograph_of(id)
  (staying, leaving) = @photographs[at].split(id)
  [first, ..] = leaving.copies else return

  // Copies that were joined before marks were saved have only what their sender gave.
  earlier = leaving.before_joining.get(first.id) else first.as_sent
  arrival = @joined_arrivals.swap_remove(first.id) else @new_arrival()
  var restored = Photograph { ..leaving, details: earlier, arrival }
  restored.follow(@favorite_copies, @set_aside_copies)
  @photographs[at] = staying
  @photographs[at].follow(@favorite_copies, @set_aside_copies)
  @photographs.insert(@photographs.partition_point(it => it.arrival < arrival), restored)
}

// A lock whose frame now offers a choice has its size written down, since the main one may change.
pub fn Album.set_layout(edit self, take layout: Layout) {
  var locks = Map<Int, Lock>()
  for at, lock in @locks {
    was = @layout.frames.get(at) else panic("a locked frame can't be removed")
    size = lock.size_in(was)
    now = layout.frames.get(at) else fail Refusal.lock(:disturbed(at))
    if now.page != was.page or not now.offers(size) { fail Refusal.lock(:disturbed(at)) }
    locks[at] = if now.other_sizes.is_empty() { lock } else { Lock { ..lock, size } }
  }

  @locks = locks
  @layout = layout
}
