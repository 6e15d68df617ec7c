// The stored data, and the rules that every change to it follows.
part access

import error
import server/http
import server/saved_state { Tx }
import server/store

pub type Title = Text where 1 <= it.char_count() <= 200

pub data Booklet { organizer: Text, title: Title }

data BookletIndexes { organizer: store.Index<Text> }

BookletIndexes is store.Indexes<Text, Booklet> {
  fn add_keys(edit self, _id: Text, booklet: Booklet) { @organizer.add(booklet.organizer) }
}

pub type GuestName = Text where 1 <= it.char_count() <= 100
pub type GuestRole = relative | printer

pub data Guest { name: GuestName, role: GuestRole, key_hash: Text }

data GuestIndexes { id: store.Index<Text>, key_hash: store.Index<Text> }

GuestIndexes is store.Indexes<(Text, Text), Guest> {
  fn add_keys(edit self, key: (Text, Text), guest: Guest) {
    @id.add_unique(key.1)
    @key_hash.add_unique(guest.key_hash)
  }
}

// The tables are private, so that handlers can reach a row only through access.stet.
pub type State {
  booklets: store.Table<Text, Booklet, store.InMemory, BookletIndexes> = store.Table(),

  // By booklet and guest.
  guests: store.Table<(Text, Text), Guest, store.InMemory, GuestIndexes> = store.Table(),
}

pub State is store.Tables

pub const database = saved_state.Database<State>.new()

const max_booklets_per_organizer = 1_000
const max_guests_per_booklet = 500

// Deletes the booklets of an organizer whose account is removed.
pub fn State.remove_member(edit self, edit tx: Tx, _member_id: Str) {
  for id in @booklets.all_with_key(it => it.organizer, tx.user_id).keys() { @erase_booklet(id) }
}

fn State.erase_booklet(edit self, id: Str) {
  State { booklets: _, guests: _ } = self  // A new table won't compile until it's listed here.
  @booklets.remove(id)
  _ = @guests.remove_range(:under(id))
}

pub State is saved_state.Stored {
  keeps_members = true

  // A guest's key may be revoked while their request is running.
  fn check_caller(self, user: saved_state.AppUser, _now: Moment) {
    if user.key_hash is some(hash) and @guest_with_key(hash) is none {
      fail error.new(401, code: "key_revoked")
    }
  }

  fn rules(before: State, after: State, edit tx: Tx) {
    State { booklets, guests } = after  // A new table won't compile until it's listed here.

    is_organizer = booklets.all_old_rows(before.booklets, row => row.organizer == tx.user_id)
      and booklets.all_new_values(before.booklets, row => row.organizer, id => id == tx.user_id)
    tx.guard_rule("only its organizer can change a booklet", is_organizer)

    organizer_invites = guests.all_changes(before.guests, ((booklet_id, _), _, _) => {
      before.role(tx.user_id, booklet_id) == :organizer
    })

    tx.guard_rule("only its organizer can change a booklet's guests", organizer_invites)

    few_guests = guests.all_changes(before.guests, ((booklet_id, _), _, _) => {
      guests.count_under(booklet_id) <= max_guests_per_booklet
    })

    tx.guard_rule(
      "a booklet has at most 500 guests",
      few_guests,
      message: "This booklet has too many guests.",
    )

    within_limit = booklets.count_by(it => it.organizer, tx.user_id) <= max_booklets_per_organizer
    tx.guard_rule(
      "an organizer has at most 1,000 booklets",
      within_limit,
      message: "You have too many booklets. Delete an old one first.",
    )
  }
}
