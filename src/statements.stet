// A bill beside the order that it pays for. access.stet says who may see which.
import calls
import ../share/bills { Balance }
import ../share/orders { Batch, Binding }
import ../share/products { Money }
import ./access { Booking }
import ./payers { Payer }
import ./state { Bill, BillKey, couples_bill, State }

// What a bill is for: nothing if there's no order, or if that was left out of the print order.
pub type Purchase = nothing | on_order | printed(charge: Money)

pub data Statement { bill_id: Text, bill: Bill, purchase: Purchase, balance: Balance }

pub fn Statement.is_printed(self) -> Bool { @purchase is :printed(_) }

pub fn Statement.awaits_handover(self) -> Bool { @is_printed() and @bill.handover is none }

pub fn Statement.charge(self) -> Money? {
  if @purchase is :printed(charge) { charge } else { none }
}

pub fn statement(db: State, key: BillKey) -> Statement {
  statement_under(db, key, db.print_orders.get(key.0)?.batch)
}

// This is given the wedding's print order, so that a list of its bills reads that only once.
fn statement_under(db: State, key: BillKey, sent: Batch?) -> Statement {
  (wedding_id, bill_id) = key
  (payer, bill) = (Payer.of(bill_id), db.bill(key))
  batch = sent else {
    has_order = payer.has_order(db, wedding_id)
    purchase: Purchase = if has_order { :on_order } else { :nothing }
    balance = Balance.before_printing(bill.paid(), has_order)
    return Statement { bill_id, bill, purchase, balance }
  }

  charge = payer.line_in(batch)?.price
  purchase: Purchase = if charge is some(price) { :printed(price) } else { :nothing }
  balance = Balance.after_printing(bill.paid(), charge else 0)
  Statement { bill_id, bill, purchase, balance }
}

// ## For photographers
//
// The couple and each relative have a bill. Someone who has left keeps theirs if it has a record.

pub fn all_in(db: State, booking: Booking) -> List<Statement> {
  relatives = booking.guests(db).filter(guest => guest.1 is :relative).map(guest => copy guest.0)
  leavers = db.bills.keys_in(:under(booking.id))
    .map(key => copy key.1)
    .filter(id => Payer.of(id).has_left(db, booking.id))

  sent = db.print_orders.get(booking.id)?.batch
  ids: List<Text> = [couples_bill]
  (ids + relatives + leavers).map(id => statement_under(db, (booking.id, id), sent))
}

pub fn one_in(db: State, booking: Booking, bill_id: Str) -> Statement {
  key: BillKey = (booking.id, bill_id)
  if Payer.of(bill_id).has_left(db, booking.id) and not db.bills.has(key) {
    fail calls.not_found("That person has no bill in this wedding.")
  }

  statement(db, key)
}

pub data Books { quantity: Int, binding: Binding }

// What to pack for a bill.
pub fn printed_books(db: State, booking: Booking, bill_id: Str) -> Books? {
  batch = try db.print_orders.get(booking.id)?.batch
  line = try Payer.of(bill_id).line_in(batch)
  Books { quantity: line.quantity, binding: line.binding }
}
