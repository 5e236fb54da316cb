// The studio's weddings, as a photographer sees them.
import calls { Edit, Seen }
import fields { Fields }
import time
import server/backend { Staff, Tx }
import ../share/products { Money }
import ./access
import ./printing
import ./printing { Progress }
import ./state { CoupleNames, State, Wedding }
import ./statements

pub data Details { names: CoupleNames, date: time.Date }
pub data Heading { key id: Text, details: Details }

pub fn Heading.new(id: Str, wedding: Wedding) -> Heading {
  Heading { id, details: Details { names: wedding.names, date: wedding.date } }
}

// These are in the order that they need a photographer's attention.
pub type Stage = reviewed | finished | designing | no_album | printed

fn stage_of(progress: Progress?) -> Stage {
  found = progress else return :no_album
  if found.sent_at is not none { return :printed }
  if found.review is :current { return :reviewed }
  if found.is_finished { :finished } else { :designing }
}

// `cleared` and `held` count relatives' orders, and `awaiting` the bills that await handover.
pub data WeddingRow {
  key id: Text,
  names: Text,
  date: time.Date,
  stage: Stage,
  pages: Int?,
  cleared: Int?,
  held: Int?,
  total: Money?,
  due: Money,
  to_refund: Money,
  awaiting: Int,
}

pub WeddingRow is Fields

// The newest comes first.
export query list(staff: Staff, db: State) -> List<WeddingRow> {
  access.bookings(db, staff).reversed().map(booking => {
    progress = printing.progress_of(db, booking)
    bills = statements.all_in(db, booking)
    WeddingRow {
      id: booking.id,
      names: booking.wedding.names,
      date: booking.wedding.date,
      stage: stage_of(progress),
      pages: progress.map(it => Int(it.batch.album.pages)),
      cleared: progress.map(it => Int(it.batch.copies.size)),
      held: progress.map(it => Int(it.held.size)),
      total: progress?.batch.total(),
      due: bills.sum(it => it.balance.amount_due()),
      to_refund: bills.sum(it => it.balance.amount_to_refund()),
      awaiting: bills.count(it => it.awaits_handover()),
    }
  })
}

export query heading(staff: Staff, db: State, id: Text) -> Heading {
  Heading(id, access.booking(db, staff, id).wedding)
}

export mutation add(_: Staff, edit db: State, edit tx: Tx, details: Details) -> Text {
  Details { names, date } = details
  id = tx.new_id()
  db.weddings.insert(id, Wedding {
    names,
    date,
    couple_code: tx.new_id(),
    family_code: tx.new_id(),
  })

  id
}

export mutation change(staff: Staff, edit db: State, id: Text, details: Edit<Details>) -> Details {
  saved = access.booking(db, staff, id).wedding
  changed = details.over(Heading(id, saved).details)
  db.weddings.put(id, Wedding { ..saved, names: changed.names, date: changed.date })
  changed
}

export mutation delete(staff: Staff, edit db: State, seen: Seen<Heading>) {
  booking = access.booking(db, staff, seen.value.id)
  seen.check_unchanged(Heading(booking.id, booking.wedding))
  access.check_open(db, booking.id)
  if db.design(booking.id).album is not none or db.copies.count_under(booking.id) > 0 {
    fail calls.invalid("This wedding has an order, so it can't be deleted.")
  }

  if db.bills.keys_in(:under(booking.id)).any(key => db.bill(key).has_records()) {
    fail calls.invalid("This wedding has payments on record, so it can't be deleted.")
  }

  _ = db.bills.remove_range(:under(booking.id))
  _ = db.guests.remove_range(:under(booking.id))
  _ = db.versions.remove_range(:under(booking.id))
  db.reviews.remove(booking.id)
  db.asking_since.remove(booking.id)
  db.designs.remove(booking.id)
  db.weddings.remove(booking.id)
}
