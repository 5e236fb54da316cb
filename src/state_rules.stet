// What each rule in `State.rules` means. Each function compares the saved data before and after one
// change, and returns whether that change follows the rule.
import server/saved_state { Tx }
import ./roles { Role }
import ./state { Design, GuestKey, State }

fn is_by_staff(tx: Tx) -> Bool { tx.role >= Role.staff.rank() }

// ## The studio and its customers

pub fn studio_keeps_its_own(before: State, after: State, tx: Tx) -> Bool {
  is_untouched = after.sizes.all_changes(before.sizes, (_, _, _) => false)
    and after.covers.all_changes(before.covers, (_, _, _) => false)
    and after.weddings.all_changes(before.weddings, (_, _, _) => false)
  is_by_staff(tx) or is_untouched
}

pub fn people_name_themselves(before: State, after: State, tx: Tx) -> Bool {
  is_by_staff(tx) or after.names.all_changes(before.names, (id, _, _) => id == tx.user_id)
}

pub fn people_join_by_themselves(before: State, after: State, tx: Tx) -> Bool {
  after.guests.all_changes(before.guests, (key, _, part) => {
    if part is none { is_by_staff(tx) } else { key.1 == tx.user_id }
  })
}

pub fn couples_are_two_at_most(before: State, after: State) -> Bool {
  after.guests.all_changes(before.guests, (key, _, part) => {
    part != :couple or after.couple_size(key.0) <= 2
  })
}

// ## Albums

// A design's row goes only when its wedding is deleted, which an album prevents.
pub fn couple_changes_the_album(before: State, after: State, tx: Tx) -> Bool {
  after.designs.all_changes(before.designs, (id, old_design, new_design) => {
    if new_design is none {
      old_design?.album is none and not after.weddings.has(id)
    } else {
      before.guests.get((id, tx.user_id)) == :couple
    }
  })
}

pub fn changes_are_counted(before: State, after: State) -> Bool {
  after.designs.all_changes(before.designs, (_, old_design, new_design) => {
    was = old_design else Design {}
    now = new_design else return true
    now.revision > was.revision or (now.revision == was.revision and now.album == was.album)
  })
}

// ## Copies

// The studio can cancel a copy too, which it does by removing its buyer from the wedding.
pub fn buyers_decide(before: State, after: State, tx: Tx) -> Bool {
  own_copies = after.copies.all_changes(before.copies, (key, _, order) => {
    key.1 == tx.user_id or (order is none and is_by_staff(tx))
  })

  own_limits = after.limits.all_changes(before.limits, (key, _, limit) => match limit {
    some(stored) => key.1 == tx.user_id and stored.owner == tx.user_id
    none => key.1 == tx.user_id or is_by_staff(tx)
  })

  own_copies and own_limits
}

pub fn copies_are_complete(before: State, after: State) -> Bool {
  after.copies.all_changes(before.copies, (key, _, _) => is_complete(after, key))
    and after.limits.all_changes(before.limits, (key, _, _) => is_complete(after, key))
    and after.guests.all_changes(before.guests, (key, _, _) => is_complete(after, key))
}

fn is_complete(db: State, key: GuestKey) -> Bool {
  if not db.copies.has(key) { return not db.limits.has(key) }
  db.limits.has(key) and db.guests.get(key) == :relative
}
