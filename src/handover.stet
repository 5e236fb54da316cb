// A photographer marks a bill's books as collected or mailed, once and for good.
import calls { Seen }
import server/backend { Staff, Tx }
import ../share/bills { Delivery, Handover, Tracking }
import ./access
import ./notices
import ./state { Bill, State }
import ./statements
import ./statements { Statement }

// Returns the bill, if its books may go.
fn ready_bill(statement: Statement) -> Bill {
  Statement { bill, balance, .. } = statement
  if bill.handover is not none {
    fail calls.invalid("These books have already been handed over.")
  }

  if not statement.is_printed() { fail calls.invalid("Nothing on this bill has been printed.") }
  if balance is :due(_) {
    fail calls.invalid("This bill has {balance.summary()}, so its books can't be handed over.")
  }

  bill
}

export mutation mark_collected(staff: Staff, edit db: State, edit tx: Tx, id: Text, bill_id: Text) {
  bill = ready_bill(statements.one_in(db, access.booking(db, staff, id), bill_id))
  db.bills.put((id, bill_id), Bill { ..bill, handover: Handover { way: :collected, at: tx.now } })
}

export mutation mark_mailed(
  staff: Staff,
  edit db: State,
  edit tx: Tx,
  id: Text,
  bill_id: Text,
  seen: Seen<Delivery?>,
  tracking: Tracking,
) {
  // The books go to the address on the photographer's screen.
  claim if succeeds {
    seen.value is some(:mail(_)) and db.bill((id, bill_id)).delivery == seen.value
  }

  bill = ready_bill(statements.one_in(db, access.booking(db, staff, id), bill_id))
  if bill.delivery is not some(:mail(_)) {
    fail calls.invalid("They haven't given an address to mail their books to.")
  }

  seen.check_unchanged(bill.delivery, message: "Their address has changed. Have another look.")
  handover = Handover { way: :mailed(tracking), at: tx.now }
  db.bills.put((id, bill_id), Bill { ..bill, handover })
  notices.tell_of_mailing(db, edit tx, (id, bill_id))
}
