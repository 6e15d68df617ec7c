// The stored data, and the rules that every change to it follows.
part access

import server/saved_state { Tx }
import server/store

pub type Title = Text where 1 <= it.char_count() <= 200

pub data Booklet { organizer: Text, title: Title }

data BookletIndexes { organizer: store.Index<Text> }

BookletIndexes is store.Indexes<Text, Booklet> {
  fn add_keys(edit self, _id: Text, booklet: Booklet) { @organizer.add(booklet.organizer) }
}

// The tables are private, so that handlers can reach a row only through access.stet.
pub type State {
  booklets: store.Table<Text, Booklet, store.InMemory, BookletIndexes> = store.Table(),
}

pub State is store.Tables

pub const database = saved_state.Database<State>.new()

const max_booklets_per_organizer = 1_000

// Deletes the booklets of an organizer whose account is removed.
pub fn State.remove_member(edit self, edit tx: Tx, _member_id: Str) {
  for id in @booklets.all_with_key(it => it.organizer, tx.user_id).keys() { @erase_booklet(id) }
}

fn State.erase_booklet(edit self, id: Str) {
  State { booklets: _ } = self  // A new table won't compile until it's listed here.
  @booklets.remove(id)
}

pub State is saved_state.Stored {
  keeps_members = true

  fn rules(before: State, after: State, edit tx: Tx) {
    State { booklets } = after  // A new table won't compile until it's listed here.

    is_organizer = booklets.all_old_rows(before.booklets, row => row.organizer == tx.user_id)
      and booklets.all_new_values(before.booklets, row => row.organizer, id => id == tx.user_id)
    tx.guard_rule("only its organizer can change a booklet", is_organizer)

    within_limit = booklets.count_by(it => it.organizer, tx.user_id) <= max_booklets_per_organizer
    tx.guard_rule(
      "an organizer has at most 1,000 booklets",
      within_limit,
      message: "You have too many booklets. Delete an old one first.",
    )
  }
}
