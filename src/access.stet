// Who may see and do what. Queries and mutations get their rows from these functions, and don't
// test the user themselves.
import calls
import server/backend { Staff, User }
import server/private_rows
import ../share/orders { CopyOrder, Limit, Standing }
import ../share/products { Listed, PriceList }
import ./statements
import ./statements { Statement }
import ./roles { Role }
import ./state { Bill, Entry, GuestKey, Part, State, Wedding }

// Everyone who is signed in may see the price list. The largest size and the cheapest cover come
// first.
pub fn price_list(db: State, _user: User) -> PriceList {
  sizes = db.sizes.all().map(row => Listed { id: row.key(), item: row.value() })
  covers = db.covers.all().map(row => Listed { id: row.key(), item: row.value() })
  PriceList {
    sizes: sizes.sorted_by(size => -size.item.width * size.item.height),
    covers: covers.sorted_by(cover => cover.item.price),
  }
}

const no_such_wedding = "That wedding isn't here, or you aren't part of it."

// The album's design is no secret from anyone in the wedding, or from the studio.
pub fn check_involved(db: State, user: User, id: Str) {
  is_involved = user.role >= Role.staff.rank() or db.guests.has((id, user.id))
  if not is_involved or not db.weddings.has(id) { fail calls.not_found(no_such_wedding) }
}

// Each bill's id and record. A photographer may see them all, and a customer just their own.
pub fn visible_bills(db: State, user: User, id: Str) -> List<(Text, Bill)> {
  claim if succeeds { result.all_distinct(it => it.0) }
  claim if succeeds { result.all(it => is_copy_of(db.bill((id, it.0)), it.1)) }

  if user.role >= Role.staff.rank() and may_work_on(db, user.id, id) {
    return db.bills.all().under(id).keys().map(key => (copy key.1, db.bill(key)))
  }

  own = place(db, user, id)
  [(own.bill_id, own.statement(db).bill)]
}

// Whether `shown` is the saved bill, with or without its notes.
pub spec fn is_copy_of(saved: Bill, shown: Bill) -> Bool {
  shown.handover == saved.handover
    and shown.entries.size == saved.entries.size
    and every i, entry in saved.entries {
      shown.entries[i] == entry or shown.entries[i] == Entry { ..entry, note: "" }
    }
}

// Nobody may change a wedding's orders once they've gone to print.
pub fn check_open(db: State, id: Str) {
  if db.print_orders.has(id) {
    fail calls.invalid("This album has gone to print, so its orders can't be changed.")
  }
}

// ## Photographers

// A wedding that a photographer is working on. Only this module can make one, so a function that
// takes one is only for photographers.
pub check Booking { pub readonly id: Text, pub readonly wedding: Wedding }

// A photographer who is getting married mustn't see which of their relatives are on hold.
fn may_work_on(db: State, staff_id: Str, id: Str) -> Bool {
  db.guests.get((id, staff_id)) != :couple
}

pub fn booking(db: State, staff: Staff, id: Str) -> Booking {
  claim succeeds == (db.weddings.has(id) and db.guests.row((id, staff.id)) != :couple)
  claim if succeeds { result.id == id }

  wedding = db.weddings.get(id) else fail calls.not_found(no_such_wedding)
  if not may_work_on(db, staff.id, id) {
    fail calls.forbidden("This is your own wedding, so another photographer has to handle it.")
  }

  Booking { id, wedding }
}

pub fn bookings(db: State, staff: Staff) -> List<Booking> {
  claim if succeeds {
    result.all(it => db.guests.row((it.id, staff.id)) != :couple)
  }

  ids = db.weddings.all().keys().filter(id => may_work_on(db, staff.id, id))
  ids.map(id => booking(db, staff, id))
}

// Each person's id and part.
pub fn Booking.guests(self, db: State) -> List<(Text, Part)> {
  db.guests.all().under(@id).map(row => (row.key().1, row.value()))
}

// A photographer learns whether a copy is cleared, but not its limit.
fn Booking.standing(self, db: State, buyer_id: Str, order: CopyOrder) -> Standing {
  stored = db.limits.get((@id, buyer_id)) else panic("each copy has a limit")
  limit = stored.read(private_rows.read_as(buyer_id)) else panic("a limit is its buyer's")
  order.standing(db.design(@id).album, limit)
}

pub data BookedCopy { buyer_id: Text, order: CopyOrder, standing: Standing }

pub fn Booking.copies(self, db: State) -> List<BookedCopy> {
  claim result == copies_in(db, @id)

  // Each of the wedding's copies is here once, and stands as its own limit says.
  claim result.all_distinct(it => it.buyer_id)
  claim every buyer_id: Text {
    if db.copies.has((@id, buyer_id)) { result.any(it => it.buyer_id == buyer_id) }
  }

  claim every it in result {
    db.copies.row((@id, it.buyer_id)) == it.order
      and db.limit((@id, it.buyer_id)) is some(limit)
      and it.standing == it.order.standing(db.design(@id).album, limit)
  }

  db.copies.all().under(@id).to_list().map(((key, order)) => BookedCopy {
    buyer_id: key.1,
    order,
    standing: @standing(db, key.1, order),
  })
}

// What `Booking.copies` returns, for the proofs in secrecy.stet that compare it under two limits.
pub spec fn copies_in(db: State, id: Text) -> [BookedCopy] {
  db.copies.all().under(id).to_list().map(((key, order)) => BookedCopy {
    buyer_id: key.1,
    order,
    standing: standing_in(db, (id, key.1)) else :no_album,
  })
}

pub spec fn standing_in(db: State, key: GuestKey) -> Standing? {
  (order, limit) = (try db.copies.row(key), try db.limit(key))
  order.standing(db.design(key.0).album, limit)
}

// ## Couples and relatives

// Someone's place in a wedding that they've joined.
pub check Place {
  pub readonly id: Text,
  pub readonly wedding: Wedding,
  pub readonly part: Part,
  pub readonly bill_id: Text,
}

pub fn place(db: State, user: User, id: Str) -> Place {
  part = db.guests.get((id, user.id)) else fail calls.not_found(no_such_wedding)
  wedding = db.weddings.get(id) else fail calls.not_found(no_such_wedding)
  Place { id, wedding, part, bill_id: part.bill_id(user.id) }
}

pub fn places(db: State, user: User) -> List<Place> {
  db.guests.all_with_key(it => it.person, user.id).keys().map(key => place(db, user, key.0))
}

pub fn couples_place(db: State, user: User, id: Str) -> Place {
  found = place(db, user, id)
  if found.part is not :couple { fail calls.forbidden("Only the couple can do that.") }
  found
}

pub fn relatives_place(db: State, user: User, id: Str) -> Place {
  found = place(db, user, id)
  if found.part is not :relative {
    fail calls.forbidden("Copies are for your relatives to order.")
  }

  found
}

// Who has asked for a copy is all that a couple may learn about the copies. They set the page
// count, so if they could see a hold, they could find its limit by trying one count after another.
pub fn Place.buyer_ids(self, db: State) -> List<Text> {
  if @part is :couple { db.copies.all().under(@id).keys().map(key => copy key.1) } else { [] }
}

// The rest of a print order would show whose copies were held.
pub fn Place.sent_at(self, db: State) -> Moment? { db.print_orders.get(@id)?.sent_at }

// Their own bill, without the photographer's notes.
pub fn Place.statement(self, db: State) -> Statement {
  whole = statements.statement(db, (@id, @bill_id))
  entries = whole.bill.entries.map(entry => Entry { ..entry, note: "" })
  Statement { ..whole, bill: Bill { ..whole.bill, entries } }
}

pub data OwnCopy { order: CopyOrder, limit: Limit }

pub fn own_copy(db: State, user: User, id: Str) -> OwnCopy? {
  claim if result is not none { db.limits.row((id, user.id))?.owner == user.id }

  order = try db.copies.get((id, user.id))
  stored = db.limits.get((id, user.id)) else panic("each copy has a limit")
  limit = stored.read(private_rows.read_as(user.id)) else panic("a limit is its buyer's")
  OwnCopy { order, limit }
}

// ## Links

// What a link is to. Whoever has the link may see this much, even before they sign in.
pub data Invitation { wedding_id: Text, names: Text, part: Part }

pub fn invitation(db: State, code: Str) -> Invitation {
  (wedding_id, wedding) = db.weddings.find(it => it.code, code)
    else fail calls.not_found("That link doesn't work any more. Ask whoever sent it for a new one.")
  part = if code == wedding.couple_code { Part.couple } else { Part.relative }
  Invitation { wedding_id, names: wedding.names, part }
}

// Returns the part that the user has once they've accepted.
pub fn part_on_joining(db: State, user: User, invited: Invitation) -> Part {
  current = db.guests.get((invited.wedding_id, user.id))

  // A couple will often try the family's link before they send it round.
  if current is some(part) and (part is :couple or part == invited.part) { return part }

  if user.role >= Role.staff.rank() {
    fail calls.forbidden("You work at this studio. This link is for you to send on.")
  }

  if invited.part is :couple and db.couple_size(invited.wedding_id) >= 2 {
    fail calls.forbidden(
      "This link is for the couple, who have both joined. Ask them for the family link."
    )
  }

  if db.copies.has((invited.wedding_id, user.id)) {
    fail calls.forbidden("This link is for the couple. If that's you, cancel your copy first.")
  }

  if invited.part is :couple and db.bill((invited.wedding_id, user.id)).paid() > 0 {
    fail calls.forbidden(
      "This link is for the couple. If that's you, have your photographer refund your copy first."
    )
  }

  invited.part
}
