// Who may do what. Handlers read and change rows only through these functions.
part of state

// Returns the new booklet's id.
pub fn State.add_booklet(edit self, edit tx: Tx, title: Title) -> Text {
  id = tx.new_id()
  @booklets.insert(id, Booklet { organizer: tx.user_id, title })
  id
}
