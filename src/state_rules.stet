// The rules that every change to the stored data follows. Each is checked as the change is saved,
// and those with a `proved require` are also proved for every route.
part of state

const max_booklets_per_organizer = 1_000
const max_guests_per_booklet = 500

pub State is saved_state.Stored {
  keeps_members = true
  keeps_files = true

  // A guest's key may be revoked while their request is running.
  fn check_caller(self, user: saved_state.AppUser, _now: Moment) {
    if user.key_hash is some(hash) and @guests.find(it => it.key_hash, hash) is none {
      fail error.new(401, code: "key_revoked")
    }
  }

  fn rules(before: State, after: State, edit tx: Tx) {
    // A new table won't compile until it's listed here.
    State { booklets: _, guests: _, originals: _ } = after

    is_permitted = may_change_booklets(before, after, tx.user_id)
    tx.guard_rule(
      "only its organizer can change a booklet, though a relative may add to it",
      is_permitted,
    )
    check_locks(before, after, edit tx)
    check_print_orders(before, after, edit tx)
    check_originals(before, after, edit tx)
    check_guests(before, after, edit tx)
    check_booklet_counts(before, after, edit tx)

    // These read every row, so they're proved and never run.
    if not tx.skips_proof {
      proved require if before.has_every_original() { after.has_every_original() }
      proved require if before.has_every_original() and before.has_no_stray_original() {
        after.has_no_stray_original()
      }

      proved require if before.has_no_stray_guest() { after.has_no_stray_guest() and is_permitted }
    }
  }
}

// ## Who changes a booklet

fn may_change_booklets(before: State, after: State, user_id: Str) -> Bool {
  after.booklets.all_changes(before.booklets, (id, was, now) => {
    match before.role(user_id, id) {
      some(:organizer) => now is none or now?.organizer == user_id
      some(:relative) =>
        was is some(old_row) and now is some(new_row) and only_adds(old_row, new_row)
      some(:printer) => false
      none => was is none and now?.organizer == user_id
    }
  })
}

// Whether a change did nothing but add photographs, which aren't favorites or set aside.
fn only_adds(was: Booklet, now: Booklet) -> Bool {
  now.organizer == was.organizer
    and now.title == was.title
    and now.print_order == was.print_order
    and now.album.layout == was.album.layout
    and now.album.locks == was.album.locks
    and now.album.photographs.first_items(was.album.photographs.size) == was.album.photographs
    and every at in was.album.photographs.size..now.album.photographs.size {
      not now.album.photographs[at].is_favorite() and not now.album.photographs[at].is_set_aside()
    }
}

// ## Locks

fn check_locks(before: State, after: State, edit tx: Tx) {
  locks_are_sound =
    after.booklets.all_changes(before.booklets, (_, _, now) => now?.album.lock_conflict() is none)
  tx.guard_rule("a locked picture keeps every rule", locks_are_sound)

  locks_stay = after.booklets.all_changes(before.booklets, (_, was, now) => {
    if was is some(old_row) and now is some(new_row) {
      moves_no_lock(old_row.album, new_row.album)
        or (old_row.organizer == tx.user_id and only_unlocks(old_row.album, new_row.album))
    } else {
      true
    }
  })

  kept_locks_stay = tx.keeps_rule("a lock stays unless the organizer unlocks it", locks_stay)
  proved require kept_locks_stay
}

// Whether every lock is still there, on the same page and at the same size. This runs on every
// save, however the album was made. Unlike `keeps_locks_on_offer`, which is only proved of Album's
// methods, it doesn't ask whether the frame still offers that size, since `lock_conflict` does.
fn moves_no_lock(was: Album, now: Album) -> Bool {
  every at, lock in was.locks {
    old_frame = was.layout.frames.get(at)
    new_frame = now.layout.frames.get(at)
    now.locks.get(at) is some(kept)
      and kept.upload == lock.upload
      and kept.ignores_date == lock.ignores_date
      and new_frame?.page == old_frame?.page
      and (kept.size else new_frame?.main_size()) == (lock.size else old_frame?.main_size())
  }
}

// Whether a change removed one lock, and did nothing else.
fn only_unlocks(was: Album, now: Album) -> Bool {
  now.layout == was.layout
    and now.photographs == was.photographs
    and now.locks.size == was.locks.size - 1
    and every at, lock in now.locks { was.locks.get(at) == lock }
}

// ## Print orders

fn check_print_orders(before: State, after: State, edit tx: Tx) {
  is_settled = after.booklets.all_changes(before.booklets, (_, was, now) => {
    was?.print_order is none or now?.print_order is none or was == now
  })

  kept_is_settled = tx.keeps_rule("a booklet doesn't change while it's at the printer", is_settled)
  proved require kept_is_settled

  // An approval names the album by its revision.
  is_counted = after.booklets.all_changes(before.booklets, (_, was, now) => {
    if was is some(old_row) and now is some(new_row) {
      new_row.revision > old_row.revision
        or (new_row.revision == old_row.revision and new_row.album == old_row.album)
    } else {
      true
    }
  })

  kept_is_counted = tx.keeps_rule("each change to an album has a new revision", is_counted)
  proved require kept_is_counted

  // The plan was made outside the change, so nothing else ties it to this album.
  orders_are_sound = after.booklets.all_changes(before.booklets, (_, _, now) => {
    if now is some(row) and row.print_order is some(order) {
      ordered_plan(row.album, order) is not none
    } else {
      true
    }
  })

  tx.guard_rule("a print order keeps every rule", orders_are_sound)
}

// ## Originals, guests and limits

fn check_originals(before: State, after: State, edit tx: Tx) {
  is_untouched = after.originals.all_changes(before.originals, ((booklet_id, _), was, now) => {
    role = before.role(tx.user_id, booklet_id)
    if was is none {
      role == :organizer or role == :relative
    } else {
      now is none and role == :organizer
    }
  })

  kept_is_untouched =
    tx.keeps_rule("an original is never altered, and only the organizer deletes one", is_untouched)
  proved require kept_is_untouched
}

fn check_guests(before: State, after: State, edit tx: Tx) {
  organizer_invites = after.guests.all_changes(before.guests, ((booklet_id, _), _, _) => {
    before.role(tx.user_id, booklet_id) == :organizer
  })

  kept_organizer_invites =
    tx.keeps_rule("only its organizer can change a booklet's guests", organizer_invites)
  proved require kept_organizer_invites

  few_guests = after.guests.all_changes(before.guests, ((booklet_id, _), _, _) => {
    after.guests.count_under(booklet_id) <= max_guests_per_booklet
  })

  tx.guard_rule(
    "a booklet has at most 500 guests",
    few_guests,
    message: "This booklet has too many guests.",
  )
}

fn check_booklet_counts(before: State, after: State, edit tx: Tx) {
  // Every family's writes wait for a change, and one booklet may have thousands of rows.
  is_brief = after.booklets.size() >= before.booklets.size() - 1
  kept_is_brief = tx.keeps_rule("a change erases one booklet at most", is_brief)
  proved require kept_is_brief

  tx.guard_rule(
    "an organizer has at most 1,000 booklets",
    after.booklets.count_by(it => it.organizer, tx.user_id) <= max_booklets_per_organizer,
    message: "You have too many booklets. Delete an old one first.",
  )
}

// ## What's proved of all the rows together

// The planner judges an upload by the size in the album, but it's the original that's printed.
spec fn State.has_every_original(self) -> Bool {
  every id: Text {
    if @booklets.row(id) is some(booklet) {
      booklet.album.has_each_once() and every sent: Upload {
        if booklet.album.holds(sent) {
          @originals.row((id, sent.id))?.measured.pixels == sent.pixels
        }
      }
    }
  }
}

// A picture that has been deleted can't still be downloaded.
spec fn State.has_no_stray_original(self) -> Bool {
  every id: Text {
    every upload_id: Text {
      if @originals.row((id, upload_id)) is not none {
        @booklets.row(id) is some(booklet)
          and any sent: Upload { sent.id == upload_id and booklet.album.holds(sent) }
      }
    }
  }
}

// A guest's key doesn't outlast their booklet.
spec fn State.has_no_stray_guest(self) -> Bool {
  every id: Text {
    every guest_id: Text {
      if @guests.row((id, guest_id)) is not none { @booklets.row(id) is not none }
    }
  }
}

pub proof fn new_state_is_valid() {
  claim State {}.has_every_original() and State {}.has_no_stray_original()
  claim State {}.has_no_stray_guest()
}
