// A photographer's record of who has paid. No money moves here.
import calls { Edit, Seen }
import fields { Fields }
import server/backend { Request, Staff, Tx }
import server/members { Members }
import ../share/bills { Amount, Balance, Delivery, EntryKind, Handover, HowToPay, Note }
import ../share/money { dollars }
import ../share/products { Money }
import ./access
import ./access { Booking }
import ./account { email_of, name_of }
import ./payers { Payer }
import ./statements
import ./statements { Books, Statement }
import ./state { Bill, database, Entry, State }

// `has_left` is for someone who has been removed from the wedding, or has joined its couple.
pub data BillRow {
  key id: Text,
  name: Text,
  email: Text?,
  has_left: Bool,
  charge: Money?,
  paid: Money,
  balance: Balance,
  delivery: Delivery?,
  handover: Handover?,
}

pub BillRow is Fields

fn row_for(db: State, accounts: Members, booking: Booking, statement: Statement) -> BillRow {
  payer = Payer.of(statement.bill_id)
  BillRow {
    id: statement.bill_id,
    name: payer.name(db),
    email: if payer is :relative(user_id) { email_of(accounts, user_id) } else { none },
    has_left: payer.has_left(db, booking.id),
    charge: statement.charge(),
    paid: statement.bill.paid(),
    balance: statement.balance,
    delivery: statement.bill.delivery,
    handover: statement.bill.handover,
  }
}

// A query that takes `db` can't read the accounts, which have the email addresses.
export query list(staff: Staff, request: Request, id: Text) -> List<BillRow> {
  accounts = database.members()
  database.read(request, db => list_in(db, accounts, staff, id))
}

// The couple's comes first.
pub fn list_in(db: State, accounts: Members, staff: Staff, id: Str) -> List<BillRow> {
  booking = access.booking(db, staff, id)
  rows = statements.all_in(db, booking).map(it => row_for(db, accounts, booking, it))
  rows.sorted_by(row => (Payer.of(row.id) is not :couple, row.name.lower_ascii()))
}

// An entry as it's shown, with the name of the photographer who made it.
pub data EntryLine { kind: EntryKind, amount: Money, at: Moment, by: Text, note: Text }

pub fn entry_lines(db: State, bill: Bill) -> List<EntryLine> {
  bill.entries.map(entry => {
    Entry { kind, amount, at, by, note } = entry
    EntryLine { kind, amount, at, by: name_of(db, by), note }
  })
}

pub data OpenBill { row: BillRow, entries: List<EntryLine>, books: Books? }

export query show(staff: Staff, request: Request, id: Text, bill_id: Text) -> OpenBill {
  accounts = database.members()
  database.read(request, db => show_in(db, accounts, staff, id, bill_id))
}

pub fn show_in(db: State, accounts: Members, staff: Staff, id: Str, bill_id: Str) -> OpenBill {
  booking = access.booking(db, staff, id)
  statement = statements.one_in(db, booking, bill_id)
  OpenBill {
    row: row_for(db, accounts, booking, statement),
    entries: entry_lines(db, statement.bill),
    books: statements.printed_books(db, booking, bill_id),
  }
}

// Entries are only ever added, so their count tells whether a screen has missed one.
export mutation record(
  staff: Staff,
  edit db: State,
  edit tx: Tx,
  id: Text,
  bill_id: Text,
  entry_count: Seen<Int>,
  kind: EntryKind,
  amount: Amount,
  note: Note,
) {
  // It adds what was typed, to the bill as it was on the screen.
  claim if succeeds {
    was = (old db).bill((id, bill_id)).entries
    was.size == entry_count.value
      and db.bill((id, bill_id)).entries
        == was + [Entry { kind, amount, note, at: tx.now, by: tx.user_id }]
  }

  // So paying changes no limit, hold or review.
  claim identical(db, State { ..old db, bills: db.bills })
  claim db.bills.differs_only_at(old db.bills, (id, bill_id))

  var bill = copy statements.one_in(db, access.booking(db, staff, id), bill_id).bill
  entry_count.check_unchanged(
    bill.entries.size,
    message: "Nothing was recorded. This bill has an entry that you hadn't seen.",
  )

  if kind is :refund and amount > bill.paid() {
    fail calls.invalid("That's more than the {dollars(bill.paid())} that's paid.", field: "amount")
  }

  bill.entries.push(Entry { kind, amount, note, at: tx.now, by: tx.user_id })
  db.bills.put((id, bill_id), bill)
}

export query how_to_pay(_: Staff, db: State) -> HowToPay { db.how_to_pay }

export mutation set_how_to_pay(_: Staff, edit db: State, text: Edit<HowToPay>) -> HowToPay {
  db.how_to_pay = text.over(db.how_to_pay)
  db.how_to_pay
}
