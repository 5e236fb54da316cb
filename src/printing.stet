// A photographer reviews a wedding's orders, and then sends them to print together.
import calls { Seen }
import server/backend { Staff, Tx }
import ../share/orders { Batch }
import ./access
import ./access { Job }
import ./state { PrintOrder, State }

pub type Review = missing | current | outdated(reason: Text)

pub fn review_of(reviewed: Batch?, batch: Batch) -> Review {
  claim (result is :current) == (reviewed == batch)

  seen = reviewed else return :missing
  (was, now) = (seen.album.pages, batch.album.pages)
  if was != now {
    return :outdated("The page count changed from {was} to {now} after the review.")
  }

  if seen.revision != batch.revision or seen.album != batch.album {
    return :outdated("The couple changed the album after the review.")
  }

  if seen.copies != batch.copies {
    return :outdated("The cleared copies changed after the review.")
  }

  :current
}

pub data Sheet { batch: Batch, review: Review, sent_at: Moment? }

// None until the couple has ordered.
export query sheet(staff: Staff, db: State, id: Text) -> Sheet? {
  job = access.job(db, staff, id)
  if db.print_orders.get(id) is some(sent) {
    return Sheet { batch: sent.batch, review: :current, sent_at: sent.sent_at }
  }

  batch = try job.batch(db)
  Sheet { batch, review: review_of(db.reviews.get(id), batch), sent_at: none }
}

fn unsent_batch(db: State, job: Job) -> Batch {
  if db.print_orders.has(job.id) { fail calls.invalid("This order has already gone to print.") }
  job.batch(db)
    else fail calls.invalid("The couple has no album on order, so nothing can be printed.")
}

// allow(mass-assignment): what they saw is only compared.
export mutation review(staff: Staff, edit db: State, id: Text, seen: Seen<Batch>) {
  batch = unsent_batch(db, access.job(db, staff, id))
  seen.check_unchanged(
    batch,
    message: "This order has changed since you saw it. Have another look.",
  )
  db.reviews.put(id, batch)
}

// allow(mass-assignment): what they saw is only compared.
export mutation send(staff: Staff, edit db: State, edit tx: Tx, id: Text, seen: Seen<Batch>) {
  batch = unsent_batch(db, access.job(db, staff, id))
  match review_of(db.reviews.get(id), batch) {
    :missing => fail calls.invalid("Review this order before you send it.")
    :outdated(reason) => fail calls.invalid("Nothing was sent. {reason} Review it again.")
    :current => {}
  }

  // A colleague may have reviewed a newer order than the one on this photographer's screen.
  seen.check_unchanged(batch, message: "Nothing was sent. This order has changed since you saw it.")
  db.print_orders.insert(id, PrintOrder { batch, sent_at: tx.now })
}
