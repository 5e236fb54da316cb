// A bill beside the order that it pays for. access.stet says who may see which.
import ../share/bills { Balance }
import ../share/orders { Batch }
import ../share/products { Money }
import ./state { Bill, BillKey, couples_bill, State }

pub data Statement {
  bill: Bill,
  charge: Money?,  // their price in the print order, if they're in one
  balance: Balance,
  has_books: Bool,  // whether they have an order or, after printing, are in the print order
}

pub fn statement(db: State, key: BillKey) -> Statement {
  statement_under(db, key, db.print_orders.get(key.0)?.batch)
}

// For all of a wedding's bills, so that its print order is read only once.
pub fn statement_under(db: State, key: BillKey, printed: Batch?) -> Statement {
  bill = db.bill(key)
  batch = printed else {
    has_books = has_order(db, key)
    balance = Balance.before_printing(bill.paid(), has_books)
    return Statement { bill, charge: none, balance, has_books }
  }

  charge = charge_in(batch, key.1)
  balance = Balance.after_printing(bill.paid(), charge else 0)
  Statement { bill, charge, balance, has_books: charge is not none }
}

fn has_order(db: State, key: BillKey) -> Bool {
  if key.1 == couples_bill { db.design(key.0).album is not none } else { db.copies.has(key) }
}

fn charge_in(batch: Batch, bill_id: Str) -> Money? {
  if bill_id == couples_bill { return batch.album.price() }
  batch.copies.first_where(line => line.buyer_id == bill_id)?.price
}
