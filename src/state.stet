// The stored data. access.stet says who may read and change it, and state_rules.stet has the rules
// that every change follows.
part access, privacy, state_rules

import error
import server/attachments
import server/http
import server/members { Members }
import server/saved_state { Tx }
import server/store
import ./album { Album, Details, Refusal, Upload }
import ./orders { ChosenPicture, is_order_of, order_of, ordered_plan }
import ./picture_files { Measured }
import ./plan { Plan }
import ./refusals

pub type Title = Text where 1 <= it.char_count() <= 200

// The album is one value, so that each change to it can be checked as a whole. Saving all of it
// costs little beside the file that an upload brings. It's frozen, since each lookup copies the
// row.
pub data Booklet {
  organizer: Text,
  title: Title,
  album: Frozen<Album> = Frozen.of(Album()),
  revision: Int = 0,  // counts the changes to the album

  // What the organizer approved for each frame. It's saved, so that even a new version of the
  // planner can't change it.
  print_order: List<ChosenPicture?>? = none,
}

pub fn Booklet.check_open(self) {
  if @print_order is not none {
    fail error.conflict("The booklet has been sent to print.", code: "sent_to_print")
  }
}

pub fn Booklet.check_revision(self, seen: Int) {
  if seen != @revision {
    fail error.conflict("The booklet has changed. Look at its plan again.", code: "changed")
  }
}

fn Booklet.prints(self, upload: Str) -> Bool {
  claim result
    == (@print_order is some(order)
      and any choice in order { choice is some(chosen) and chosen.upload == upload })

  @print_order is some(order) and order.any(chosen => chosen?.upload == upload)
}

data BookletIndexes { organizer: store.Index<Text> }

BookletIndexes is store.Indexes<Text, Booklet> {
  fn add_keys(edit self, _id: Text, booklet: Booklet) { @organizer.add(booklet.organizer) }
}

pub type GuestName = Text where 1 <= it.char_count() <= 100
pub type GuestRole = relative | printer

pub data Guest { name: GuestName, role: GuestRole, key_hash: Text }

data GuestIndexes { id: store.Index<Text>, key_hash: store.Index<Text> }

GuestIndexes is store.Indexes<(Text, Text), Guest> {
  fn add_keys(edit self, key: (Text, Text), guest: Guest) {
    @id.add_unique(key.1)
    @key_hash.add_unique(guest.key_hash)
  }
}

// An upload's file, exactly as it was sent.
pub data Original { file: attachments.File, measured: Measured }

data OriginalIndexes { contents: store.Index<(Text, Text)> }

OriginalIndexes is store.Indexes<(Text, Text), Original> {
  fn add_keys(edit self, key: (Text, Text), original: Original) {
    @contents.add_unique((key.0, original.file.sha256))
  }
}

// The tables are private, so that handlers can reach a row only through access.stet.
pub type State {
  booklets: store.Table<Text, Booklet, store.InMemory, BookletIndexes> = store.Table(),

  // By booklet and guest.
  guests: store.Table<(Text, Text), Guest, store.InMemory, GuestIndexes> = store.Table(),

  // By booklet and upload.
  originals: store.Table<(Text, Text), Original, store.InMemory, OriginalIndexes> = store.Table(),
}

pub State is store.Tables

pub const database = saved_state.Database<State>.new()

pub const store_options = saved_state.Options {
  // Whoever sends a file, it counts against the booklet's organizer.
  files: attachments.Options { max_bytes_per_owner: 100 << 30 },
}

// Erases one booklet of an organizer whose account is removed. Returns false if they had none left.
pub fn State.erase_next_booklet(edit self, edit tx: Tx, _member_id: Str) -> Bool {
  [id, ..] =
    @booklets.all_with_key(it => it.organizer, tx.user_id).limit(1).keys() else return false
  @erase_booklet(id)
  true
}

fn State.erase_booklet(edit self, id: Str) {
  // A new table won't compile until it's listed here.
  State { booklets: _, guests: _, originals: _ } = self
  @booklets.remove(id)
  _ = @guests.remove_range(:under(id))
  _ = @originals.remove_range(:under(id))
}
