// Proofs that a bill and its delivery are their own people's secret. As in secrecy.stet, each makes
// a call as someone else, changes the bill to anything at all, and makes the call again.
import calls { Edit }
import server/backend { User }
import ../share/bills { Delivery }
import ./access
import ./albums
import ./copies
import ./history
import ./home
import ./notices
import ./notices { Notice }
import ./own_bill
import ./roles { Role }
import ./secrecy { outcome }
import ./state { Bill, BillKey, couples_bill, Entry, State }

fn is_theirs(db: State, user_id: Str, key: BillKey) -> Bool {
  key.1 == user_id or (key.1 == couples_bill and db.guests.get((key.0, user_id)) == :couple)
}

fn is_photographer(db: State, user: User, id: Str) -> Bool {
  user.role >= Role.staff.rank() and db.guests.get((id, user.id)) != :couple
}

fn without_notes(bill: Bill) -> Bill {
  Bill { ..bill, entries: bill.entries.map(entry => Entry { ..entry, note: "" }) }
}

fn with_bill(db: State, key: BillKey, bill: Bill) -> State {
  var other = copy db
  other.bills.put(key, bill)
  other
}

pub fn own_bill_hides_others(
  db: State,
  user: User,
  id: Text,
  key: BillKey,
  bill: Bill,
) -> ProofOnly<Bool> fails nothing {
  claim result

  if is_theirs(db, user.id, key) { return proof_only(true) }
  other = with_bill(db, key, bill)
  first = outcome(() => own_bill.show(user, db, id))
  second = outcome(() => own_bill.show(user, other, id))
  proof_only(identical(first, second))
}

pub fn first_screen_hides_bills(db: State, user: User, key: BillKey, bill: Bill) -> ProofOnly<Bool>
    fails nothing {
  claim result

  if is_theirs(db, user.id, key) { return proof_only(true) }
  other = with_bill(db, key, bill)
  first = outcome(() => home.my_weddings(user, db))
  second = outcome(() => home.my_weddings(user, other))
  proof_only(identical(first, second))
}

pub fn order_screens_hide_bills(
  db: State,
  user: User,
  id: Text,
  key: BillKey,
  bill: Bill,
) -> ProofOnly<Bool> fails nothing {
  claim result

  other = with_bill(db, key, bill)
  first = (outcome(() => albums.show(user, db, id)), outcome(() => copies.show(user, db, id)))
  second =
    (outcome(() => albums.show(user, other, id)), outcome(() => copies.show(user, other, id)))
  proof_only(identical(first, second))
}

proof fn same_bill_ids(one: State, other: State, id: Text) {
  require every key: BillKey { key.0 != id or one.bills.has(key) == other.bills.has(key) }

  claim identical(one.bills.all().under(id).keys(), other.bills.all().under(id).keys())

  prove every key in one.bills.all().under(id).keys() { key.0 == id and other.bills.has(key) }
  prove every key in other.bills.all().under(id).keys() { key.0 == id and one.bills.has(key) }

  same_members_sorted(
    one.bills.all().under(id).keys(),
    other.bills.all().under(id).keys(),
    (a, b) => a < b,
  )
}

// A photographer's history has every bill in it, unless it's their own wedding.
pub fn history_hides_bills(
  db: State,
  user: User,
  id: Text,
  key: BillKey,
  bill: Bill,
) -> ProofOnly<Bool> fails nothing {
  claim result

  if key.0 == id and (is_photographer(db, user, id) or is_theirs(db, user.id, key)) {
    return proof_only(true)
  }

  other = with_bill(db, key, bill)
  if key.0 != id {
    proof same_bill_ids(db, other, id)
  }

  seen = outcome(() => access.visible_bills(db, user, id))
  other_seen = outcome(() => access.visible_bills(other, user, id))

  // This fact has two reasons, and the prover needs a long search unless it's given them apart. A
  // customer sees only their own bill, which `key` isn't.
  prove if not is_photographer(db, user, id) { identical(seen, other_seen) }

  // A photographer sees all of this wedding's bills, and `key` is then in another wedding.
  prove if is_photographer(db, user, id) { identical(seen, other_seen) }
  first = outcome(() => history.recent(user, db, id))
  second = outcome(() => history.recent(user, other, id))
  proof_only(identical(first, second))
}

// Nor does a customer's history have the notes on their own bill.
pub fn history_hides_notes(
  db: State,
  user: User,
  id: Text,
  key: BillKey,
  bill: Bill,
) -> ProofOnly<Bool> fails nothing {
  claim result

  if is_photographer(db, user, id) or without_notes(bill) != without_notes(db.bill(key)) {
    return proof_only(true)
  }

  other = with_bill(db, key, bill)
  first = outcome(() => history.recent(user, db, id))
  second = outcome(() => history.recent(user, other, id))
  proof_only(identical(first, second))
}

pub fn choosing_hides_bills(
  db: State,
  user: User,
  id: Text,
  choice: Edit<Delivery?>,
  key: BillKey,
  bill: Bill,
) -> ProofOnly<Bool> fails nothing {
  claim result

  if is_theirs(db, user.id, key) { return proof_only(true) }
  var one = copy db, other = with_bill(db, key, bill)

  // allow(lost-edit): this state is only for comparing.
  first = outcome(() => own_bill.choose_delivery(user, edit one, id, choice))

  // allow(lost-edit): so is this one.
  second = outcome(() => own_bill.choose_delivery(user, edit other, id, choice))
  proof_only(identical(first, second))
}

pub fn emails_hide_bills(db: State, notice: Notice, key: BillKey, bill: Bill) -> ProofOnly<Bool>
    fails nothing {
  claim result

  if is_theirs(db, notice.recipient_id, key) { return proof_only(true) }
  other = with_bill(db, key, bill)
  (first, second) = (notices.email_for(db, notice), notices.email_for(other, notice))
  proof_only(identical(first, second))
}
