// A bill, as the couple or the relative whose it is sees it.
import calls { Edit }
import server/backend { User }
import ../share/bills { Balance, Delivery, Handover }
import ../share/products { Money }
import ./access
import ./billing { EntryLine, entry_lines }
import ./state { Bill, BillKey, State }
import ./statements { Statement }

pub data MyBill {
  charge: Money?,
  paid: Money,
  balance: Balance,
  entries: List<EntryLine>,
  how_to_pay: Text,
  has_books: Bool,  // whether there are any to deliver, either on order or printed
  delivery: Delivery?,
  handover: Handover?,
}

export query show(user: User, db: State, id: Text) -> MyBill {
  claim if succeeds { result.entries.all(entry => entry.note == "") }

  statement = access.place(db, user, id).statement(db)
  Statement { bill, purchase, balance, .. } = statement
  MyBill {
    charge: statement.charge(),
    paid: bill.paid(),
    balance,
    entries: entry_lines(db, bill),
    how_to_pay: db.how_to_pay,
    has_books: purchase is not :nothing,
    delivery: bill.delivery,
    handover: bill.handover,
  }
}

export mutation choose_delivery(
  user: User,
  edit db: State,
  id: Text,
  choice: Edit<Delivery?>,
) -> Delivery? {
  // So it outdates no review.
  claim identical(db, State { ..old db, bills: db.bills })

  key: BillKey = (id, access.place(db, user, id).bill_id)
  bill = db.bill(key)
  if bill.handover is not none {
    fail calls.invalid("Your books have been handed over, so their delivery can't be changed.")
  }

  delivery =
    choice.over(bill.delivery) else fail calls.invalid("Choose to collect, or give an address.")
  db.bills.put(key, Bill { ..bill, delivery })
  delivery
}
