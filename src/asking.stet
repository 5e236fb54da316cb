// Whether the buyers who are on hold have been asked, which a send waits for. notices.stet does the
// asking. Only a photographer may know any of this, so each function takes a `Booking`.
import calls
import server/backend { Tx }
import ./access
import ./access { Booking }
import ./account { email_of, name_of }
import ./state { State }

pub type Asking = not_yet | asked(at: Moment) | unreachable

// How long a send waits for an email to go, so that a dead mailbox can't block a wedding.
const longest_wait = 24h

pub fn asking_of(db: State, booking: Booking, buyer_id: Str, now: Moment) -> Asking {
  if db.reached.get((booking.id, buyer_id)) is some(at) { return :asked(at) }
  since = db.asking_since.get(booking.id) else return :not_yet
  if now - since >= longest_wait { :unreachable } else { :not_yet }
}

pub fn check_all_asked(db: State, tx: Tx, booking: Booking) {
  claim if succeeds {
    every buyer_id: Text {
      if db.copies.has((booking.id, buyer_id))
          and asking_of(db, booking, buyer_id, tx.now) is :not_yet {
        access.standing_in(db, (booking.id, buyer_id)) is some(:cleared | :no_album)
      }
    }
  }

  unasked = booking.copies(db).filter(it => {
    it.standing.needs_answer() and asking_of(db, booking, it.buyer_id, tx.now) is :not_yet
  })

  if unasked.is_empty() { return }
  names = unasked.map(it => "{name_of(db, it.buyer_id)} ({email_of(tx.members, it.buyer_id)})")
  fail calls.invalid("Nothing was sent. On hold, and not asked yet: {names.join(", ")}.")
}
