// Brings the open weddings that an earlier release saved under today's rules. Their copies may have
// missed a price cut, and there's no telling whether an email about a hold went or is still true.
import server/rules
import ./state { database, State }

pub fn catch_up_all() {
  saved = database.state()
  for id in saved.designs.all().keys().filter(id => is_behind(saved, id)) {
    database.change(rules.no_caller(), (db, tx) => catch_up(edit db, id, tx.now))
  }
}

// Today, ordering an album always gives its wedding a row in `asking_since`.
fn is_behind(db: State, id: Str) -> Bool {
  not db.asking_since.has(id) and not db.print_orders.has(id)
}

fn catch_up(edit db: State, id: Str, now: Moment) {
  if not is_behind(db, id) { return }
  db.lower_copy_prices(id)
  db.ask_afresh(id, now)
  if not db.notices_due.has(id) { db.notices_due.put(id, now) }
}
