// Proofs that a limit is its buyer's secret. Nothing calls these functions. Each makes a call as
// someone else, changes the limit, and makes the call again, and the two must end the same way.
import calls { Edit, Seen }
import server/backend { Now, Staff, Tx, User }
import server/members { Members }
import server/private_rows { Private }
import ../share/orders { Batch, Binding, Limit, PrintLine }
import ./access
import ./albums
import ./albums { AlbumChoice }
import ./billing
import ./copies
import ./guest_list
import ./history
import ./home
import ./own_bill
import ./printing
import ./state { GuestKey, PrintOrder, State }
import ./weddings

// A refusal could give a limit away as well as a reply could.
pub type Outcome<T, E> = replied(T) | refused(E)

pub fn outcome<T, E>(call: fn() -> T fails E) -> Outcome<T, E> {
  :replied(call() catch refusal { return :refused(refusal) })
}

// ## Couples and relatives
//
// They mustn't even learn whether someone else's copy is held. So these change all that's saved
// about that too, to anything at all.

pub data Secret {
  key: GuestKey,
  limit: Limit,
  queued_at: Moment?,
  reached_at: Moment?,
  review: Batch?,
  printed: List<PrintLine>,
}

fn change_secret(edit db: State, secret: Secret) {
  Secret { key, limit, queued_at, reached_at, review, printed } = secret
  db.set_limit(key, limit)
  if queued_at is some(time) { db.queued.put(key, time) }
  if reached_at is some(time) { db.reached.put(key, time) }
  if review is some(batch) { db.reviews.put(key.0, batch) } else { db.reviews.remove(key.0) }
  if db.print_orders.get(key.0) is some(sent) {
    db.print_orders.put(key.0, PrintOrder {
      ..sent,
      batch: Batch { ..sent.batch, copies: printed },
    })
  }
}

pub fn couples_screen_hides_limits(
  edit db: State,
  user: User,
  id: Text,
  secret: Secret,
) -> ProofOnly<Bool> fails nothing {
  claim result

  before = outcome(() => albums.show(user, db, id))
  change_secret(edit db, secret)
  after = outcome(() => albums.show(user, db, id))
  proof_only(identical(before, after))
}

// This holds for every reader, even a photographer.
pub fn history_hides_limits(edit db: State, user: User, id: Text, secret: Secret) -> ProofOnly<Bool>
    fails nothing {
  claim result

  bills_before = outcome(() => access.visible_bills(db, user, id))
  before = outcome(() => history.recent(user, db, id))
  change_secret(edit db, secret)
  bills_after = outcome(() => access.visible_bills(db, user, id))
  prove identical(bills_before, bills_after)
  after = outcome(() => history.recent(user, db, id))
  proof_only(identical(before, after))
}

// Someone's bill shows their own price in the print order, and nobody else's.
fn keeps_own_price(db: State, user: User, secret: Secret) -> Bool {
  sent = db.print_orders.get(secret.key.0) else return true
  sent.batch.copies.first_where(line => line.buyer_id == user.id)?.price
    == secret.printed.first_where(line => line.buyer_id == user.id)?.price
}

pub fn own_bill_hides_limits(
  edit db: State,
  user: User,
  id: Text,
  secret: Secret,
) -> ProofOnly<Bool> fails nothing {
  claim result

  if not keeps_own_price(db, user, secret) { return proof_only(true) }
  before = outcome(() => own_bill.show(user, db, id))
  change_secret(edit db, secret)
  after = outcome(() => own_bill.show(user, db, id))
  proof_only(identical(before, after))
}

pub fn first_screen_hides_limits(edit db: State, user: User, secret: Secret) -> ProofOnly<Bool>
    fails nothing {
  claim result

  if secret.key.1 == user.id or not keeps_own_price(db, user, secret) { return proof_only(true) }
  before = outcome(() => home.my_weddings(user, db))
  change_secret(edit db, secret)
  after = outcome(() => home.my_weddings(user, db))
  proof_only(identical(before, after))
}

pub fn relatives_screen_hides_limits(
  edit db: State,
  user: User,
  id: Text,
  secret: Secret,
) -> ProofOnly<Bool> fails nothing {
  claim result

  if secret.key.1 == user.id { return proof_only(true) }
  before = outcome(() => copies.show(user, db, id))
  change_secret(edit db, secret)
  after = outcome(() => copies.show(user, db, id))
  proof_only(identical(before, after))
}

proof fn same_buyers(one: State, other: State, id: Text) {
  require every key: GuestKey { one.copies.has(key) == other.copies.has(key) }
  claim identical(one.copies.all().under(id).keys(), other.copies.all().under(id).keys())

  same_members_sorted(
    one.copies.all().under(id).keys(),
    other.copies.all().under(id).keys(),
    (a, b) => a < b,
  )
}

// The couple learns nothing by trying a page count, either from the answer or from what they see
// afterward.
pub fn changing_the_album_hides_limits(
  db: State,
  user: User,
  now: Now,
  id: Text,
  shown: Binding?,
  choice: Edit<AlbumChoice?>,
  secret: Secret,
) -> ProofOnly<Bool> fails nothing {
  claim result

  var one = copy db, other = copy db

  // allow(lost-edit): this state is only for comparing.
  change_secret(edit other, secret)
  prove other.print_orders.has(id) == db.print_orders.has(id)
  prove other.print_orders.row(id)?.sent_at == db.print_orders.row(id)?.sent_at

  // allow(lost-edit): so is this one.
  first = outcome(() => albums.save(user, now, edit one, id, shown, choice))
  second = outcome(() => albums.save(user, now, edit other, id, shown, choice))
  prove identical(first, second)
  prove identical(one.design(id), other.design(id))
  proof same_buyers(one, other, id)
  first_screen = outcome(() => albums.show(user, one, id))
  second_screen = outcome(() => albums.show(user, other, id))
  proof_only(identical((first, first_screen), (second, second_screen)))
}

// One of the couple who works at the studio is only the couple at their own wedding.
pub fn studio_hides_own_weddings_limits(
  edit db: State,
  accounts: Members,
  staff: Staff,
  now: Now,
  secret: Secret,
) -> ProofOnly<Bool> fails nothing {
  claim result

  id = secret.key.0
  if db.guests.get((id, staff.id)) != :couple { return proof_only(true) }
  before = outcome(() => printing.sheet_in(db, accounts, staff, now, id))
  change_secret(edit db, secret)
  after = outcome(() => printing.sheet_in(db, accounts, staff, now, id))
  proof_only(identical(before, after))
}

// ## Photographers
//
// They're told whether a copy is cleared and whether its buyer has been asked, and may learn no
// more than that. So these change a limit to any other that would clear the copy, or hold it, just
// as its own does.

fn has_same_effect(db: State, key: GuestKey, limit: Limit) -> Bool {
  stored = db.limits.get(key) else return false
  own = stored.read(private_rows.read_as(key.1)) else return false
  order = db.copies.get(key) else return true
  album = db.design(key.0).album else return true
  price = order.price(album.pages)
  not order.fits(album) or (price <= own) == (price <= limit)
}

fn with_limit(db: State, key: GuestKey, limit: Limit) -> State {
  var other = copy db
  other.limits.put(key, Private(key.1, limit))
  other
}

proof fn copies_stand_alike(db: State, other: State, key: GuestKey, limit: Limit) {
  require has_same_effect(db, key, limit) and identical(other, with_limit(db, key, limit))
  claim every id: Text {
    identical(access.copies_in(db, id), access.copies_in(other, id))
  }

  prove every k: GuestKey { access.standing_in(db, k) == access.standing_in(other, k) }
}

pub fn order_sheet_hides_limits(
  db: State,
  accounts: Members,
  staff: Staff,
  now: Now,
  id: Text,
  key: GuestKey,
  limit: Limit,
) -> ProofOnly<Bool> fails nothing {
  claim result

  if not has_same_effect(db, key, limit) { return proof_only(true) }
  other = with_limit(db, key, limit)
  proof copies_stand_alike(db, other, key, limit)

  // These are steps of the proof, from the copies up to the sheet.
  if outcome(() => access.booking(db, staff, id)) is :replied(booking) {
    (one_copies, other_copies) = (booking.copies(db), booking.copies(other))
    prove identical(one_copies, other_copies)
    (one_batch, other_batch) = (printing.batch_for(db, booking), printing.batch_for(other, booking))
    prove identical(one_batch, other_batch)
    (one_progress, other_progress) =
      (printing.progress_of(db, booking), printing.progress_of(other, booking))
    prove identical(one_progress, other_progress)
  }

  first = outcome(() => printing.sheet_in(db, accounts, staff, now, id))
  second = outcome(() => printing.sheet_in(other, accounts, staff, now, id))
  proof_only(identical(first, second))
}

// This doesn't even depend on whether a copy is cleared.
pub fn guest_list_hides_limits(
  db: State,
  accounts: Members,
  staff: Staff,
  id: Text,
  key: GuestKey,
  limit: Limit,
) -> ProofOnly<Bool> fails nothing {
  claim result

  other = with_limit(db, key, limit)
  first =
    outcome(() => (weddings.heading(staff, db, id), guest_list.list_in(db, accounts, staff, id)))
  second = outcome(
    () => (weddings.heading(staff, other, id), guest_list.list_in(other, accounts, staff, id))
  )
  proof_only(identical(first, second))
}

// Nor do these.
pub fn bills_hide_limits(
  db: State,
  accounts: Members,
  staff: Staff,
  id: Text,
  bill_id: Text,
  key: GuestKey,
  limit: Limit,
) -> ProofOnly<Bool> fails nothing {
  claim result

  other = with_limit(db, key, limit)
  first = (
    outcome(() => billing.list_in(db, accounts, staff, id)),
    outcome(() => billing.show_in(db, accounts, staff, id, bill_id)),
    outcome(() => billing.how_to_pay(staff, db)),
  )
  second = (
    outcome(() => billing.list_in(other, accounts, staff, id)),
    outcome(() => billing.show_in(other, accounts, staff, id, bill_id)),
    outcome(() => billing.how_to_pay(staff, other)),
  )
  proof_only(identical(first, second))
}

pub fn wedding_list_hides_limits(
  db: State,
  staff: Staff,
  key: GuestKey,
  limit: Limit,
) -> ProofOnly<Bool> fails nothing {
  claim result

  if not has_same_effect(db, key, limit) { return proof_only(true) }
  other = with_limit(db, key, limit)
  proof copies_stand_alike(db, other, key, limit)
  first = outcome(() => weddings.list(staff, db))
  second = outcome(() => weddings.list(staff, other))
  proof_only(identical(first, second))
}

// This compares the review that's saved as well as the answer.
pub fn reviewing_hides_limits(
  db: State,
  staff: Staff,
  id: Text,
  seen: Seen<Batch>,
  key: GuestKey,
  limit: Limit,
) -> ProofOnly<Bool> fails nothing {
  claim result

  if not has_same_effect(db, key, limit) { return proof_only(true) }
  var one = copy db, other = with_limit(db, key, limit)
  proof copies_stand_alike(one, other, key, limit)

  // allow(lost-edit): this state is only for comparing.
  first = outcome(() => printing.review(staff, edit one, id, seen))

  // allow(lost-edit): so is this one.
  second = outcome(() => printing.review(staff, edit other, id, seen))
  proof_only(identical((first, one.reviews.get(id)), (second, other.reviews.get(id))))
}

pub fn sending_hides_limits(
  db: State,
  staff: Staff,
  edit tx: Tx,
  id: Text,
  seen: Seen<Batch>,
  key: GuestKey,
  limit: Limit,
) -> ProofOnly<Bool> fails nothing {
  claim result

  if not has_same_effect(db, key, limit) { return proof_only(true) }
  var one = copy db, other = with_limit(db, key, limit)
  proof copies_stand_alike(one, other, key, limit)
  if outcome(() => access.booking(db, staff, id)) is :replied(booking) {
    (one_batch, other_batch) =
      (printing.batch_for(one, booking), printing.batch_for(other, booking))
    prove identical(one_batch, other_batch)
  }

  // allow(lost-edit): this state is only for comparing.
  first = outcome(() => printing.send(staff, edit one, edit tx, id, seen))

  // allow(lost-edit): so is this one.
  second = outcome(() => printing.send(staff, edit other, edit tx, id, seen))
  proof_only(identical((first, one.print_orders.get(id)), (second, other.print_orders.get(id))))
}
