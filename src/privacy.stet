// Proves that someone who wasn't invited to a booklet can't learn anything about it by asking for
// one. Nothing calls this code. Handlers can't read the tables, so their replies come from these
// lookups and from `booklet_ids`.
part of state

type Outcome<T> = replied(T) | refused(error.Error)

fn outcome<T>(lookup: fn() -> T fails error.Error) -> Outcome<T> {
  :replied(lookup() catch refusal { return :refused(refusal) })
}

// What a request names, which may be the hidden booklet or any other.
pub data Question { booklet_id: Text, upload_id: Text, action: Action }

type Answers {
  booklet: Outcome<Booklet>,
  original: Outcome<Original>,
  guests: Outcome<List<(Text, Guest)>>,
  may_see_set_aside: Bool,
}

fn State.answers(self, viewer: Viewer, asked: Question) -> Answers {
  Answers {
    booklet: outcome(() => @booklet(viewer, asked.booklet_id, asked.action)),
    original: outcome(() => @original(viewer, asked.booklet_id, asked.upload_id)),
    guests: outcome(() => @guests_of(viewer, asked.booklet_id)),
    may_see_set_aside: @may_see_set_aside(viewer, asked.booklet_id),
  }
}

// Adding, changing or deleting the booklet, or any of its originals, makes no difference to what an
// outsider is given, or to how they're refused.
pub fn hides_from_outsiders(
  edit state: State,
  viewer: Viewer,
  asked: Question,
  hidden_id: Text,
  take booklet: Booklet?,
  upload_id: Text,
  take original: Original?,
) -> ProofOnly<Bool> fails nothing {
  claim result

  // This doesn't call `role`, or a mistake there would change the rule along with the code.
  is_invited = state.booklets.get(hidden_id)?.organizer == viewer.id
    or booklet?.organizer == viewer.id
    or state.guests.has((hidden_id, viewer.id))
  if is_invited { return proof_only(true) }

  before = state.answers(viewer, asked)
  if booklet is some(row) {
    state.booklets.put(hidden_id, row)
  } else {
    state.booklets.remove(hidden_id)
  }

  key = (hidden_id, upload_id)
  if original is some(row) { state.originals.put(key, row) } else { state.originals.remove(key) }
  after = state.answers(viewer, asked)
  proof_only(identical(before, after))
}
