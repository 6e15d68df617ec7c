// The stored data, and the rules that every change to it follows.
part access, privacy

import error
import server/attachments
import server/http
import server/members { Members }
import server/saved_state { Tx }
import server/store
import ./album { Album, Details, Refusal, Upload }
import ./orders { ChosenPicture, is_order_of, order_of, ordered_plan }
import ./picture_files { Measured }
import ./plan { Plan }
import ./refusals

pub type Title = Text where 1 <= it.char_count() <= 200

// The album is one value, so that each change to it can be checked as a whole. Saving all of it
// costs little beside the file that an upload brings. It's frozen, since each lookup copies the
// row.
pub data Booklet {
  organizer: Text,
  title: Title,
  album: Frozen<Album> = Frozen.of(Album()),
  revision: Int = 0,  // counts the changes to the album

  // What the organizer approved for each frame. It's saved, so that even a new version of the
  // planner can't change it.
  print_order: List<ChosenPicture?>? = none,
}

pub fn Booklet.check_open(self) {
  if @print_order is not none {
    fail error.conflict("The booklet has been sent to print.", code: "sent_to_print")
  }
}

pub fn Booklet.check_revision(self, seen: Int) {
  if seen != @revision {
    fail error.conflict("The booklet has changed. Look at its plan again.", code: "changed")
  }
}

fn Booklet.prints(self, upload: Str) -> Bool {
  claim result
    == (@print_order is some(order)
      and any choice in order { choice is some(chosen) and chosen.upload == upload })

  @print_order is some(order) and order.any(chosen => chosen?.upload == upload)
}

data BookletIndexes { organizer: store.Index<Text> }

BookletIndexes is store.Indexes<Text, Booklet> {
  fn add_keys(edit self, _id: Text, booklet: Booklet) { @organizer.add(booklet.organizer) }
}

pub type GuestName = Text where 1 <= it.char_count() <= 100
pub type GuestRole = relative | printer

pub data Guest { name: GuestName, role: GuestRole, key_hash: Text }

data GuestIndexes { id: store.Index<Text>, key_hash: store.Index<Text> }

GuestIndexes is store.Indexes<(Text, Text), Guest> {
  fn add_keys(edit self, key: (Text, Text), guest: Guest) {
    @id.add_unique(key.1)
    @key_hash.add_unique(guest.key_hash)
  }
}

// An upload's file, exactly as it was sent.
pub data Original { file: attachments.File, measured: Measured }

data OriginalIndexes { contents: store.Index<(Text, Text)> }

OriginalIndexes is store.Indexes<(Text, Text), Original> {
  fn add_keys(edit self, key: (Text, Text), original: Original) {
    @contents.add_unique((key.0, original.file.sha256))
  }
}

// The tables are private, so that handlers can reach a row only through access.stet.
pub type State {
  booklets: store.Table<Text, Booklet, store.InMemory, BookletIndexes> = store.Table(),

  // By booklet and guest.
  guests: store.Table<(Text, Text), Guest, store.InMemory, GuestIndexes> = store.Table(),

  // By booklet and upload.
  originals: store.Table<(Text, Text), Original, store.InMemory, OriginalIndexes> = store.Table(),
}

pub State is store.Tables

pub const database = saved_state.Database<State>.new()

pub const store_options = saved_state.Options {
  // Whoever sends a file, it counts against the booklet's organizer.
  files: attachments.Options { max_bytes_per_owner: 100 << 30 },
}

const max_booklets_per_organizer = 1_000
const max_guests_per_booklet = 500

// Erases one booklet of an organizer whose account is removed. Returns false if they had none left.
pub fn State.erase_next_booklet(edit self, edit tx: Tx, _member_id: Str) -> Bool {
  [id, ..] =
    @booklets.all_with_key(it => it.organizer, tx.user_id).limit(1).keys() else return false
  @erase_booklet(id)
  true
}

fn State.erase_booklet(edit self, id: Str) {
  // A new table won't compile until it's listed here.
  State { booklets: _, guests: _, originals: _ } = self
  @booklets.remove(id)
  _ = @guests.remove_range(:under(id))
  _ = @originals.remove_range(:under(id))
}

// The planner judges an upload by the size in the album, but it's the original that's printed.
spec fn State.has_every_original(self) -> Bool {
  every id: Text {
    if @booklets.row(id) is some(booklet) {
      booklet.album.has_each_once() and every sent: Upload {
        if booklet.album.holds(sent) {
          @originals.row((id, sent.id))?.measured.pixels == sent.pixels
        }
      }
    }
  }
}

// A picture that has been deleted can't still be downloaded.
spec fn State.has_no_stray_original(self) -> Bool {
  every id: Text {
    every upload_id: Text {
      if @originals.row((id, upload_id)) is not none {
        @booklets.row(id) is some(booklet)
          and any sent: Upload { sent.id == upload_id and booklet.album.holds(sent) }
      }
    }
  }
}

// A guest's key doesn't outlast their booklet.
spec fn State.has_no_stray_guest(self) -> Bool {
  every id: Text {
    every guest_id: Text {
      if @guests.row((id, guest_id)) is not none { @booklets.row(id) is not none }
    }
  }
}

pub proof fn new_state_is_valid() {
  claim State {}.has_every_original() and State {}.has_no_stray_original()
  claim State {}.has_no_stray_guest()
}

// Whether a change did nothing but add photographs, which aren't favorites or set aside.
fn only_adds(was: Booklet, now: Booklet) -> Bool {
  now.organizer == was.organizer
    and now.title == was.title
    and now.print_order == was.print_order
    and now.album.layout == was.album.layout
    and now.album.locks == was.album.locks
    and now.album.photographs.first_items(was.album.photographs.size) == was.album.photographs
    and every at in was.album.photographs.size..now.album.photographs.size {
      not now.album.photographs[at].is_favorite() and not now.album.photographs[at].is_set_aside()
    }
}

// Whether a change removed one lock, and did nothing else.
fn only_unlocks(was: Album, now: Album) -> Bool {
  now.layout == was.layout
    and now.photographs == was.photographs
    and now.locks.size == was.locks.size - 1
    and every at, lock in now.locks { was.locks.get(at) == lock }
}

// Whether every lock is still there, on the same page and at the same size.
fn leaves_locks(was: Album, now: Album) -> Bool {
  every at, lock in was.locks {
    old_frame = was.layout.frames.get(at)
    new_frame = now.layout.frames.get(at)
    now.locks.get(at) is some(kept)
      and kept.upload == lock.upload
      and kept.ignores_date == lock.ignores_date
      and new_frame?.page == old_frame?.page
      and (kept.size else new_frame?.main_size()) == (lock.size else old_frame?.main_size())
  }
}

pub State is saved_state.Stored {
  keeps_members = true
  keeps_files = true

  // A guest's key may be revoked while their request is running.
  fn check_caller(self, user: saved_state.AppUser, _now: Moment) {
    if user.key_hash is some(hash) and @guests.find(it => it.key_hash, hash) is none {
      fail error.new(401, code: "key_revoked")
    }
  }

  fn rules(before: State, after: State, edit tx: Tx) {
    // A new table won't compile until it's listed here.
    State { booklets, guests, originals } = after

    is_permitted = booklets.all_changes(before.booklets, (id, was, now) => {
      match before.role(tx.user_id, id) {
        some(:organizer) => now is none or now?.organizer == tx.user_id
        some(:relative) =>
          was is some(old_row) and now is some(new_row) and only_adds(old_row, new_row)
        some(:printer) => false
        none => was is none and now?.organizer == tx.user_id
      }
    })

    tx.guard_rule(
      "only its organizer can change a booklet, though a relative may add to it",
      is_permitted,
    )

    locks_are_sound =
      booklets.all_changes(before.booklets, (_, _, now) => now?.album.lock_conflict() is none)
    tx.guard_rule("a locked picture keeps every rule", locks_are_sound)

    locks_stay = booklets.all_changes(before.booklets, (_, was, now) => {
      if was is some(old_row) and now is some(new_row) {
        leaves_locks(old_row.album, new_row.album)
          or (old_row.organizer == tx.user_id and only_unlocks(old_row.album, new_row.album))
      } else {
        true
      }
    })

    kept_locks_stay = tx.keeps_rule("a lock stays unless the organizer unlocks it", locks_stay)
    proved require kept_locks_stay

    is_settled = booklets.all_changes(before.booklets, (_, was, now) => {
      was?.print_order is none or now?.print_order is none or was == now
    })

    kept_is_settled =
      tx.keeps_rule("a booklet doesn't change while it's at the printer", is_settled)
    proved require kept_is_settled

    // An approval names the album by its revision.
    is_counted = booklets.all_changes(before.booklets, (_, was, now) => {
      if was is some(old_row) and now is some(new_row) {
        new_row.revision > old_row.revision
          or (new_row.revision == old_row.revision and new_row.album == old_row.album)
      } else {
        true
      }
    })

    kept_is_counted = tx.keeps_rule("each change to an album has a new revision", is_counted)
    proved require kept_is_counted

    // The plan was made outside the change, so nothing else ties it to this album.
    orders_are_sound = booklets.all_changes(before.booklets, (_, _, now) => {
      if now is some(row) and row.print_order is some(order) {
        ordered_plan(row.album, order) is not none
      } else {
        true
      }
    })

    tx.guard_rule("a print order keeps every rule", orders_are_sound)

    is_untouched = originals.all_changes(before.originals, ((booklet_id, _), was, now) => {
      role = before.role(tx.user_id, booklet_id)
      if was is none {
        role == :organizer or role == :relative
      } else {
        now is none and role == :organizer
      }
    })

    kept_is_untouched = tx.keeps_rule(
      "an original is never altered, and only the organizer deletes one",
      is_untouched,
    )
    proved require kept_is_untouched

    organizer_invites = guests.all_changes(before.guests, ((booklet_id, _), _, _) => {
      before.role(tx.user_id, booklet_id) == :organizer
    })

    kept_organizer_invites =
      tx.keeps_rule("only its organizer can change a booklet's guests", organizer_invites)
    proved require kept_organizer_invites

    few_guests = guests.all_changes(before.guests, ((booklet_id, _), _, _) => {
      guests.count_under(booklet_id) <= max_guests_per_booklet
    })

    tx.guard_rule(
      "a booklet has at most 500 guests",
      few_guests,
      message: "This booklet has too many guests.",
    )

    // Every family's writes wait for a change, and one booklet may have thousands of rows.
    is_brief = booklets.size() >= before.booklets.size() - 1
    kept_is_brief = tx.keeps_rule("a change erases one booklet at most", is_brief)
    proved require kept_is_brief

    within_limit = booklets.count_by(it => it.organizer, tx.user_id) <= max_booklets_per_organizer
    tx.guard_rule(
      "an organizer has at most 1,000 booklets",
      within_limit,
      message: "You have too many booklets. Delete an old one first.",
    )

    // These read every row, so they're proved and never run.
    if not tx.skips_proof {
      proved require if before.has_every_original() { after.has_every_original() }
      proved require if before.has_every_original() and before.has_no_stray_original() {
        after.has_no_stray_original()
      }

      proved require if before.has_no_stray_guest() { after.has_no_stray_guest() and is_permitted }
    }
  }
}
