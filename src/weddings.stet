// The studio's weddings, as a photographer sees them.
import calls { Edit, Seen }
import fields { Fields }
import time
import server/backend { Staff, Tx }
import ./access
import ./state { CoupleNames, State, Wedding }

pub data Details { names: CoupleNames, date: time.Date }
pub data Heading { key id: Text, details: Details }

pub fn Heading.new(id: Str, wedding: Wedding) -> Heading {
  Heading { id, details: Details { names: wedding.names, date: wedding.date } }
}

pub data WeddingRow { key id: Text, names: Text, date: time.Date }

pub WeddingRow is Fields

export query list(staff: Staff, db: State) -> List<WeddingRow> {
  access.jobs(db, staff)
    .map(job => WeddingRow { id: job.id, names: job.wedding.names, date: job.wedding.date })
}

export query heading(staff: Staff, db: State, id: Text) -> Heading {
  Heading(id, access.job(db, staff, id).wedding)
}

export mutation add(_: Staff, edit db: State, edit tx: Tx, details: Details) -> Text {
  Details { names, date } = details
  id = tx.new_id()
  db.weddings.insert(id, Wedding {
    names,
    date,
    couple_code: tx.new_id(),
    family_code: tx.new_id(),
  })

  id
}

export mutation change(staff: Staff, edit db: State, id: Text, details: Edit<Details>) -> Details {
  saved = access.job(db, staff, id).wedding
  changed = details.over(Heading(id, saved).details)
  db.weddings.put(id, Wedding { ..saved, names: changed.names, date: changed.date })
  changed
}

export mutation delete(staff: Staff, edit db: State, seen: Seen<Heading>) {
  job = access.job(db, staff, seen.value.id)
  seen.check_unchanged(Heading(job.id, job.wedding))
  access.check_open(db, job.id)
  if db.design(job.id).album is not none or db.copies.count_under(job.id) > 0 {
    fail calls.invalid("This wedding has an order, so it can't be deleted.")
  }

  _ = db.guests.remove_range(:under(job.id))
  db.reviews.remove(job.id)
  db.designs.remove(job.id)
  db.weddings.remove(job.id)
}
