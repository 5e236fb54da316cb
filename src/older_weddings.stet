// Brings the weddings that an earlier release saved up to date, before the server takes any
// request.
import server/rules
import server/saved_state { Tx }
import ./notices
import ./state { database, State }

pub fn catch_up_all() {
  saved = database.state()
  for id in saved.designs.all().keys().filter(id => is_behind(saved, id)) {
    database.change(rules.no_caller(), (db, tx) => catch_up(edit db, id, tx.now))
  }

  for id in saved.notices_due.all().keys().filter(id => has_buyers_to_tell(saved, id)) {
    database.change(rules.no_caller(), (db, tx) => tell_buyers(edit db, edit tx, id))
  }
}

// ## Open weddings
//
// Their copies may have missed a price cut, and there's no telling whether an email about a hold
// went or is still true.

// Today, ordering an album always gives its wedding a row in `asking_since`.
fn is_behind(db: State, id: Str) -> Bool {
  not db.asking_since.has(id) and not db.print_orders.has(id)
}

fn catch_up(edit db: State, id: Str, now: Moment) {
  if not is_behind(db, id) { return }
  db.lower_copy_prices(id)
  db.ask_afresh(id, now)
  if not db.notices_due.has(id) { db.notices_due.put(id, now) }
}

// ## Printed weddings
//
// An earlier release queued the couple's emails as it sent an order, but left the buyers' to a row
// in `notices_due`. It may have stopped before it got to that. Today, sending removes the row.

fn has_buyers_to_tell(db: State, id: Str) -> Bool {
  db.notices_due.has(id) and db.print_orders.has(id)
}

fn tell_buyers(edit db: State, edit tx: Tx, id: Str) {
  if not has_buyers_to_tell(db, id) { return }
  db.notices_due.remove(id)
  notices.tell_buyers_of_printing(db, edit tx, id)
}
