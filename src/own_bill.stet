// A bill, as the couple or the relative whose it is sees it.
import server/backend { User }
import ../share/bills { Balance }
import ../share/products { Money }
import ./access
import ./billing { EntryLine, entry_lines }
import ./state { State }
import ./statements { Statement }

pub data MyBill {
  charge: Money?,
  paid: Money,
  balance: Balance,
  entries: List<EntryLine>,
  how_to_pay: Text,
}

export query show(user: User, db: State, id: Text) -> MyBill {
  Statement { bill, charge, balance } = access.place(db, user, id).statement(db)
  MyBill {
    charge,
    paid: bill.paid(),
    balance,
    entries: entry_lines(db, bill),
    how_to_pay: db.how_to_pay,
  }
}
