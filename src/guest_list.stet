// How a photographer lets people into a wedding, and takes out anyone who shouldn't be there.
import calls { Seen }
import server/backend { Request, Staff, Tx }
import server/members { Members }
import ../share/money { dollars }
import ./access
import ./access { Booking }
import ./account
import ./state { database, Part, State }

pub data Guest { key id: Text, name: Text, email: Text, part: Part, has_copy: Bool }
pub data GuestList { couple_code: Text, family_code: Text, people: List<Guest> }

fn guests_of(db: State, accounts: Members, booking: Booking) -> List<Guest> {
  booking.guests(db).map(((id, part)) => Guest {
    id,
    name: account.name_of(db, id),
    email: account.email_of(accounts, id),
    part,
    has_copy: db.copies.has((booking.id, id)),
  })
}

// A query that takes `db` can't read the accounts, which have the email addresses.
export query show(staff: Staff, request: Request, id: Text) -> GuestList {
  accounts = database.members()
  database.read(request, db => list_in(db, accounts, staff, id))
}

pub fn list_in(db: State, accounts: Members, staff: Staff, id: Str) -> GuestList {
  booking = access.booking(db, staff, id)
  GuestList {
    couple_code: booking.wedding.couple_code,
    family_code: booking.wedding.family_code,
    people: guests_of(db, accounts, booking).sorted_by(guest => guest.name.lower_ascii()),
  }
}

// For a link that has reached the wrong people. Those who have already joined stay.
export mutation replace_link(staff: Staff, edit db: State, edit tx: Tx, id: Text, part: Part) {
  var wedding = copy access.booking(db, staff, id).wedding
  match part {
    :couple => wedding.couple_code = tx.new_id()
    :relative => wedding.family_code = tx.new_id()
  }

  db.weddings.put(id, wedding)
}

export mutation remove(staff: Staff, edit db: State, edit tx: Tx, id: Text, seen: Seen<Guest>) {
  booking = access.booking(db, staff, id)
  guests = guests_of(db, tx.members, booking)
  guest = guests.first_where(it => it.id == seen.value.id) else return
  seen.check_unchanged(guest)
  if db.copies.has((id, guest.id)) {
    access.check_open(db, id)
    db.remove_copy((id, guest.id))
  }

  paid = db.bill((id, guest.id)).paid()
  if db.guests.get((id, guest.id)) == :relative and paid > 0 {
    fail calls.invalid("{guest.name} has paid {dollars(paid)}, so they can't be removed.")
  }

  db.guests.remove((id, guest.id))
}
