// Who may do what. Handlers read and change rows only through these functions.
part of state

pub type Role = organizer | relative | printer
pub type Action = see_title | browse | contribute | collect | organize

table may(role: Role, action: Action) -> Bool {
  :organizer | _                      => true
  _          | :see_title             => true
  :relative  | :browse or :contribute => true
  :printer   | :collect               => true
  _          | _                      => false
}

// Who is asking. The field is private, so that a handler can't ask as someone else.
pub check Viewer { id: Text }

pub fn viewer(caller: http.SignedIn<Text>) -> Viewer { Viewer { id: caller.id } }

// Who a change is for.
pub fn writer(tx: Tx) -> Viewer { Viewer { id: tx.user_id } }

fn State.role(self, user_id: Str, booklet_id: Str) -> Role? {
  if @booklets.get(booklet_id)?.organizer == user_id { return :organizer }
  match try @guests.get((booklet_id, user_id))?.role {
    :relative => :relative
    :printer => :printer
  }
}

// These let other modules' claims say what's saved. No code can call them.
pub spec fn State.saved_booklet(self, id: Str) -> Booklet? { @booklets.row(id) }

pub spec fn State.saved_original(self, booklet_id: Str, id: Str) -> Original? {
  @originals.row((booklet_id, id))
}

spec fn State.is_organizer(self, user_id: Str, booklet_id: Str) -> Bool {
  @booklets.row(booklet_id)?.organizer == user_id
}

spec fn State.is_guest(self, user_id: Str, booklet_id: Str, role: GuestRole) -> Bool {
  @booklets.row(booklet_id) is not none and @guests.row((booklet_id, user_id))?.role == role
}

// Another family's booklet gets 404, as if it didn't exist.
pub fn State.booklet(self, viewer: Viewer, id: Str, action: Action) -> Booklet {
  claim if succeeds {
    @saved_booklet(id) is some(saved) and identical(result, saved)
  }

  claim succeeds
    == (@is_organizer(viewer.id, id)
      or (@is_guest(viewer.id, id, :relative) and action is :see_title | :browse | :contribute)
      or (@is_guest(viewer.id, id, :printer) and action is :see_title | :collect))

  role = error.found(@role(viewer.id, id))
  if not may(role, action) {
    fail error.forbidden("Your key doesn't allow that.", code: "not_allowed")
  }

  error.found(@booklets.get(id))
}

// Only the organizer is told, so that a sender isn't hurt.
pub fn State.may_see_set_aside(self, viewer: Viewer, booklet_id: Str) -> Bool {
  claim result == @is_organizer(viewer.id, booklet_id)

  @role(viewer.id, booklet_id) == :organizer
}

// ## Booklets

// The ids of the booklets that the viewer organizes, or of the one that they're invited to.
pub fn State.booklet_ids(self, viewer: Viewer) -> List<Text> {
  claim every id in result {
    @is_organizer(viewer.id, id) or @guests.row((id, viewer.id)) is not none
  }

  @booklets.all_with_key(it => it.organizer, viewer.id).keys()
    + @guests.all_with_key(it => it.id, viewer.id).keys().map(((booklet_id, _)) => booklet_id)
}

// Returns the new booklet's id.
pub fn State.add_booklet(edit self, edit tx: Tx, title: Title) -> Text {
  if tx.members.get(tx.user_id) is none {
    fail error.forbidden("Sign up to start a booklet of your own.", code: "not_allowed")
  }

  id = tx.new_id()
  @booklets.insert(id, Booklet { organizer: tx.user_id, title })
  id
}

pub fn State.remove_booklet(edit self, tx: Tx, id: Str) {
  _ = @booklet(writer(tx), id, :organize)
  @erase_booklet(id)
}

// Every change to an album goes through here.
fn State.edit_album(
  edit self,
  tx: Tx,
  id: Str,
  action: Action,
  change: fn(edit Album) fails Refusal | error.Error,
) {
  booklet = @booklet(writer(tx), id, action)
  booklet.check_open()
  var changed = booklet.album.value
  change(edit changed) catch Refusal(refusal) { fail refusals.error_for(refusal) }
  if changed.lock_conflict() is some(conflict) { fail refusals.error_for(:lock(conflict)) }
  if changed == booklet.album.value { return }
  @booklets.put(id, Booklet {
    ..booklet,
    album: Frozen.of(changed),
    revision: booklet.revision + 1,
  })
}

pub fn State.organize(
  edit self,
  tx: Tx,
  id: Str,
  change: fn(edit Album) fails Refusal | error.Error,
) {
  @edit_album(tx, id, :organize, change)
}

// ## Uploads

// Returns the upload's id, and whether it's new. A file that the booklet already has isn't added
// again, so it's safe to repeat an upload that got no answer.
pub fn State.add_upload(
  edit self,
  edit tx: Tx,
  booklet_id: Str,
  take original: Original,
  details: Details,
) -> (Text, Bool) {
  _ = @booklet(writer(tx), booklet_id, :contribute)
  if @originals.find(it => it.contents, (booklet_id, original.file.sha256)) is some(((_, id), _)) {
    return (id, false)
  }

  id = tx.new_id()
  sender = @guests.get((booklet_id, tx.user_id))?.name else "The organizer"
  upload = Upload { id, pixels: original.measured.pixels, sender, as_sent: details }
  @edit_album(tx, booklet_id, :contribute, contents => contents.add(upload))
  @originals.insert((booklet_id, id), original)
  (id, true)
}

pub fn State.remove_upload(edit self, tx: Tx, booklet_id: Str, id: Str) {
  @organize(tx, booklet_id, contents => contents.remove(id))
  @originals.remove((booklet_id, id))
}

// The printer gets only the originals in the print order.
pub fn State.original(self, viewer: Viewer, booklet_id: Str, id: Str) -> Original {
  claim if succeeds {
    @saved_original(booklet_id, id) is some(saved) and identical(result, saved)
  }

  claim if succeeds {
    @booklets.row(booklet_id) is some(owner)
      and (owner.organizer == viewer.id
        or (@guests.row((booklet_id, viewer.id)) is some(guest)
          and (guest.role is :relative or owner.prints(id))))
  }

  // The printer is never refused a picture that's in the order.
  claim if @is_guest(viewer.id, booklet_id, :printer)
      and @saved_booklet(booklet_id)?.prints(id) == true
      and @saved_original(booklet_id, id) is not none {
    succeeds
  }

  is_ordered = @booklet(viewer, booklet_id, :see_title).prints(id)
  if not is_ordered { _ = @booklet(viewer, booklet_id, :browse) }
  error.found(@originals.get((booklet_id, id)))
}

// ## Print orders

// `plan` was made from the album as it was at `revision`. An order that's already placed is kept.
pub fn State.send_to_print(edit self, tx: Tx, id: Str, revision: Int, plan: Plan) {
  claim if succeeds {
    (old self).saved_booklet(id) is some(was)
      and was.revision == revision
      and @saved_booklet(id)?.print_order is some(order)
      and (was.print_order is not none
        or (is_order_of(order, plan.placements)
          and every at, slot in plan.placements { order[at]?.size == slot?.size }))
  }

  var booklet = @booklet(writer(tx), id, :organize)
  booklet.check_revision(revision)
  if booklet.print_order is not none { return }
  booklet.print_order = order_of(plan)
  @booklets.put(id, booklet)
}

pub fn State.withdraw_from_print(edit self, tx: Tx, id: Str) {
  @booklets.put(id, Booklet { ..@booklet(writer(tx), id, :organize), print_order: none })
}

// ## Guests

// A key ends with its organizer's account, though their booklets take a while to erase.
pub fn State.guest_with_key(self, accounts: Members, key_hash: Str) -> Text? {
  ((booklet_id, id), _) = try @guests.find(it => it.key_hash, key_hash)
  organizer = try @booklets.get(booklet_id)?.organizer
  if accounts.get(organizer) is none { none } else { id }
}

pub fn State.guests_of(self, viewer: Viewer, booklet_id: Str) -> List<(Text, Guest)> {
  claim succeeds == @is_organizer(viewer.id, booklet_id)

  _ = @booklet(viewer, booklet_id, :organize)
  @guests.all().under(booklet_id).to_list().map((((_, id), guest)) => (id, guest))
}

// Returns the guest's id, whose prefix keeps it apart from every organizer's.
pub fn State.add_guest(edit self, edit tx: Tx, booklet_id: Str, take guest: Guest) -> Text {
  _ = @booklet(writer(tx), booklet_id, :organize)
  id = "guest-{tx.new_id()}"
  @guests.insert((booklet_id, id), guest)
  id
}

pub fn State.remove_guest(edit self, tx: Tx, booklet_id: Str, id: Str) {
  _ = @booklet(writer(tx), booklet_id, :organize)
  _ = error.found(@guests.get((booklet_id, id)))
  @guests.remove((booklet_id, id))
}
