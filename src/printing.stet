// A photographer reviews a wedding's orders, and then sends them to print together.
import calls { Seen }
import fields { Fields }
import server/backend { Now, Request, Staff, Tx }
import server/members { Members }
import ../share/orders { Album, Batch, Binding, Pages, PrintLine }
import ../share/products { Money }
import ./access
import ./access { BookedCopy, Booking }
import ./account { email_of, name_of }
import ./asking { Asking, asking_of, check_all_asked }
import ./notices
import ./state { database, PrintOrder, State }
import ./state_rules { is_agreed, is_whole }

// What would go to print if it were sent now. With no main album, that's nothing at all.
pub fn batch_for(db: State, booking: Booking) -> Batch? {
  // It has each copy that its buyer agrees to, once, and no other.
  claim if result is some(batch) { is_whole(db, booking.id, batch) }
  claim (result is none) == (db.design(booking.id).album is none)
  claim if result is some(batch) {
    batch.revision == db.design(booking.id).revision and db.design(booking.id).album == batch.album
  }

  design = db.design(booking.id)
  album = try design.album
  copies = booking.copies(db).filter(it => it.standing is :cleared).map(it => PrintLine {
    buyer_id: it.buyer_id,
    order: it.order,
    price: it.order.price(album.pages),
  })

  // These are steps toward `is_whole`.
  prove copies.all(line => is_agreed(db, booking.id, album, line))
  prove every buyer_id: Text { has_if_agreed(db, booking.id, album, copies, buyer_id) }
  prove every line in copies { copies.map(it => copy it.buyer_id).has(line.buyer_id) }
  Batch { revision: design.revision, album, copies }
}

// Whether `lines` has this buyer's copy, if they have one that they agree to at today's price.
spec fn has_if_agreed(
  db: State,
  id: Str,
  album: Album,
  lines: [PrintLine],
  buyer_id: Text,
) -> Bool {
  order = db.copies.row((id, buyer_id)) else return true
  line = PrintLine { buyer_id, order, price: order.price(album.pages) }
  lines.has(line) or not is_agreed(db, id, album, line)
}

pub type Review = missing | current | outdated(reason: Text)

pub fn review_of(reviewed: Batch?, batch: Batch) -> Review {
  claim (result is :current) == (reviewed == batch)

  seen = reviewed else return :missing
  (was, now) = (seen.album.pages, batch.album.pages)
  if was != now {
    return :outdated("The page count changed from {was} to {now} after the review.")
  }

  if seen.revision != batch.revision or seen.album != batch.album {
    return :outdated("The couple changed the album after the review.")
  }

  if seen.copies != batch.copies {
    return :outdated("The cleared copies changed after the review.")
  }

  :current
}

// One row of an order, in words. `hold` says why it isn't going to print, or is empty if it is.
pub data SheetLine {
  key id: Text,
  buyer: Text,
  email: Text? = none,
  size: Text,
  cover: Text,
  quantity: Int,
  price: Money,
  hold: Text = "",
  asking: Asking? = none,
}

pub SheetLine is Fields

fn line_for(id: Str, buyer: Str, binding: Binding, quantity: Int, price: Money) -> SheetLine {
  size = "{binding.size.item.name}, {binding.size.item.dimensions()}"
  SheetLine { id, buyer, size, cover: binding.cover.item.label(), quantity, price }
}

fn copy_line(db: State, accounts: Members, line: PrintLine) -> SheetLine {
  PrintLine { buyer_id, order, price } = line
  SheetLine {
    ..line_for(buyer_id, name_of(db, buyer_id), order.binding, order.quantity, price),
    email: email_of(accounts, buyer_id),
  }
}

fn printed_lines(db: State, accounts: Members, batch: Batch) -> List<SheetLine> {
  // The lab prints from these lines, so they have every book in the batch, and no other.
  claim result.size == 1 + batch.copies.size
  claim result[0].quantity == 1 and result[0].price == batch.album.price()
  claim every i, line in batch.copies {
    result[i + 1].id == line.buyer_id
      and result[i + 1].quantity == line.order.quantity
      and result[i + 1].price == line.price
  }

  var lines: List<SheetLine> = [
    line_for("main", "Main album", batch.album.binding, 1, batch.album.price()),
  ]
  for line in batch.copies { lines.push(copy_line(db, accounts, line)) }

  lines
}

// How far a wedding's order has got.
pub data Progress {
  batch: Batch,
  held: List<BookedCopy>,
  is_finished: Bool,
  review: Review,
  sent_at: Moment?,
}

// None until the couple has ordered.
pub fn progress_of(db: State, booking: Booking) -> Progress? {
  sent = db.print_orders.get(booking.id)
  batch = sent?.batch else (try batch_for(db, booking))
  Progress {
    batch,
    held: booking.copies(db).filter(it => it.standing.needs_answer()),
    is_finished: db.design(booking.id).is_finished,
    review: review_of(db.reviews.get(booking.id), batch),
    sent_at: sent?.sent_at,
  }
}

fn held_line(
  db: State,
  accounts: Members,
  held: BookedCopy,
  pages: Pages,
  asking: Asking,
) -> SheetLine {
  BookedCopy { buyer_id, order, standing } = held
  line = copy_line(db, accounts, PrintLine { buyer_id, order, price: order.price(pages) })
  hold = if standing is :over_limit { "Over limit" } else { "Wrong shape" }
  SheetLine { ..line, hold, asking }
}

pub data Sheet {
  batch: Batch,
  lines: List<SheetLine>,
  held: List<SheetLine>,
  is_finished: Bool,
  review: Review,
  sent_at: Moment?,
}

// A query that takes `db` can't read the accounts, which have the email addresses.
export query sheet(staff: Staff, now: Now, request: Request, id: Text) -> Sheet? {
  accounts = database.members()
  database.read(request, db => sheet_in(db, accounts, staff, now, id))
}

pub fn sheet_in(db: State, accounts: Members, staff: Staff, now: Moment, id: Str) -> Sheet? {
  booking = access.booking(db, staff, id)
  Progress { batch, held, is_finished, review, sent_at } = try progress_of(db, booking)
  Sheet {
    batch,
    lines: printed_lines(db, accounts, batch),
    held: held.map(
      it => held_line(db, accounts, it, batch.album.pages, asking_of(db, booking, it.buyer_id, now))
    ),
    is_finished,
    review,
    sent_at,
  }
}

fn unsent_batch(db: State, booking: Booking) -> Batch {
  if db.print_orders.has(booking.id) { fail calls.invalid("This order has already gone to print.") }
  batch_for(db, booking)
    else fail calls.invalid("The couple has no album on order, so nothing can be printed.")
}

// allow(mass-assignment): what they saw is only compared.
export mutation review(staff: Staff, edit db: State, id: Text, seen: Seen<Batch>) {
  // A review is of the order on the photographer's screen, and not of a newer one.
  claim if succeeds { db.reviews.row(id) == seen.value }

  batch = unsent_batch(db, access.booking(db, staff, id))
  seen.check_unchanged(
    batch,
    message: "This order has changed since you saw it. Have another look.",
  )
  db.reviews.put(id, batch)
}

// allow(mass-assignment): what they saw is only compared.
export mutation send(staff: Staff, edit db: State, edit tx: Tx, id: Text, seen: Seen<Batch>) {
  // What's sent is the order on the photographer's screen.
  claim if succeeds { db.print_orders.row(id)?.batch == seen.value }

  booking = access.booking(db, staff, id)
  batch = unsent_batch(db, booking)
  match review_of(db.reviews.get(id), batch) {
    :missing => fail calls.invalid("Review this order before you send it.")
    :outdated(reason) => fail calls.invalid("Nothing was sent. {reason} Review it again.")
    :current => {}
  }

  // A colleague may have reviewed a newer order than the one on this photographer's screen.
  seen.check_unchanged(batch, message: "Nothing was sent. This order has changed since you saw it.")
  check_all_asked(db, tx, booking)
  db.print_orders.insert(id, PrintOrder { batch, sent_at: tx.now })
  notices.tell_of_printing(edit db, edit tx, id)
}
