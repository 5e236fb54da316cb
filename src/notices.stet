// Who is emailed about a hold, about printing and about mailing, and when. emails.stet has the
// words.
//
// A change queues a notice for each person, which is saved with it. A background job then makes
// each notice into an email, if it's still true, and tries until the relay takes it.
import error
import json { Json }
import logging
import smtp
import server/backend
import server/jobs
import server/mail
import server/private_rows
import server/saved_state { Tx }
import ../share/bills { Tracking }
import ../share/orders { Standing }
import ./access
import ./emails
import ./emails { Email, Hold, OrderName }
import ./mail_settings
import ./mail_settings { Mailer }
import ./payers { Payer }
import ./state { BillKey, couples_bill, database, GuestKey, Part, State }
import ./statements
import ./statements { Statement }

pub type Topic = hold | printing | mailing

// An email that's waiting to go. It has no words yet, so that it's never out of date.
pub data Notice {
  wedding_id: Text,
  recipient_id: Text,
  topic: Topic,
  // Only a hold's notice has this. It's the time in `db.queued`, which tells one hold from the
  // next.
  queued_at: Moment? = none,
  part: Part = :relative,  // the recipient's, when it was queued
}

pub Topic is Json

// Notices that are already waiting were saved under these older names.
pub Notice is Json {
  is_saved = true
  recipient_id as "buyer_id"
  queued_at as "asked_at"
}

fn Notice.guest_key(self) -> GuestKey { (@wedding_id, @recipient_id) }

data Notices {}

Notices is jobs.Queue {
  name = "notices"
  Value = Notice
}

// No email is queued twice, so one that's given up is lost. A refusal may only mean that a mailbox
// is full.
const keep_trying = jobs.Options { give_up: :not_ever }

pub fn add_jobs(edit router: backend.Router) {
  router.background(
    () => jobs.when_due(database, db => db.notices_due.times(it => it.due), tell_of_holds)
  )
  router.background(() => run_printings())
  router.background(() => send_notices())
}

// ## Queuing notices of printing and mailing

// Each job is the id of a wedding that has just gone to print. It may have hundreds of buyers, and
// this keeps its photographer from waiting while their notices are queued.
data Printings {}

Printings is jobs.Queue { name = "printings" }

// This takes the place of any look for holds that was still to come.
pub fn tell_of_printing(edit db: State, edit tx: Tx, wedding_id: Str) {
  db.notices_due.remove(wedding_id)
  Printings {}.add(edit tx, wedding_id, wedding_id)
}

// These jobs make no call, so all of their work is in the change that ends them.
fn run_printings() {
  Printings {}.run(
    database,
    :one_peer,
    _ => {},
    (db, tx, wedding_id, _) => {
      tell(db, edit tx, (wedding_id, couples_bill), :printing)
      tell_buyers_of_printing(db, edit tx, wedding_id)
    },
    options: keep_trying,
  )
}

// Each buyer is told, even if their copy was left out.
pub fn tell_buyers_of_printing(db: State, edit tx: Tx, wedding_id: Str) {
  for key in db.copies.keys_in(:under(wedding_id)) { tell(db, edit tx, key, :printing) }
}

pub fn tell_of_mailing(db: State, edit tx: Tx, key: BillKey) { tell(db, edit tx, key, :mailing) }

// Queues one notice for a bill's relative, or for each of the couple.
fn tell(db: State, edit tx: Tx, key: BillKey, topic: Topic) {
  (wedding_id, bill_id) = key
  match Payer.of(bill_id) {
    :relative(recipient_id) => queue(edit tx, Notice { wedding_id, recipient_id, topic })
    :couple => for (_, recipient_id) in db.guests.all_with_key(it => it.couple, wedding_id).keys() {
      queue(edit tx, Notice { wedding_id, recipient_id, topic, part: :couple })
    }
  }
}

// Each recipient owns their own jobs, so that a dead mailbox holds up nobody else.
fn queue(edit tx: Tx, notice: Notice) { Notices {}.add(edit tx, notice.recipient_id, notice) }

// ## Queuing notices of holds
//
// A change to an album only makes a note in `db.notices_due` to look at its copies later. So the
// couple can try a few page counts without mailing anyone, and nothing that they do reads a limit.

// How long an album has to be left alone before anyone is asked about it.
pub const quiet_time = 10m

fn tell_of_holds(edit db: State, edit tx: Tx, wedding_id: Str) {
  db.notices_due.remove(wedding_id)
  for key in db.copies.keys_in(:under(wedding_id)) {
    invariant queuing_is_not_asking(old db, db)

    if record_new_hold(edit db, tx.now, key) {
      queue(edit tx, Notice { wedding_id, recipient_id: key.1, topic: :hold, queued_at: tx.now })
    }
  }
}

// Brings a buyer's row in `db.queued` up to date, and returns whether they have a hold that no
// notice has been queued for. So nobody is asked twice unless the page count or shape has changed.
fn record_new_hold(edit db: State, now: Moment, key: GuestKey) -> Bool {
  claim result == (is_held(old db, key) and not (old db).queued.has(key))
  claim if result { db.queued.has(key) }
  claim queuing_is_not_asking(old db, db)

  // Whatever has ended a hold, its buyer will be asked about the next one.
  claim if access.standing_in(db, key) is not none and not db.print_orders.has(key.0) {
    db.queued.has(key) == is_held(db, key)
  }

  if db.print_orders.has(key.0) { return false }
  standing = standing_of(db, key) else return false
  if not standing.needs_answer() {
    db.forget_asking(key)
    return false
  }

  if db.queued.has(key) { return false }
  db.queued.put(key, now)
  true
}

// What this reads goes only to the buyer's own address.
fn standing_of(db: State, key: GuestKey) -> Standing? {
  order = try db.copies.get(key)
  stored = try db.limits.get(key)
  order.standing(db.design(key.0).album, try stored.read(private_rows.read_as(key.1)))
}

spec fn queuing_is_not_asking(before: State, after: State) -> Bool {
  every key: GuestKey {
    after.reached.row(key) is none or identical(after.reached.row(key), before.reached.row(key))
  }
}

// Whether an order that's still open has passed its limit, or no longer has the album's shape.
spec fn is_held(db: State, key: GuestKey) -> Bool {
  order = db.copies.row(key) else return false
  limit = db.limit(key) else return false
  album = db.design(key.0).album else return false
  not db.print_orders.has(key.0) and (order.price(album.pages) > limit or not order.fits(album))
}

// ## Whether a notice is still true

// Returns none if there's no longer anything to say.
pub fn email_for(db: State, notice: Notice) -> Email? {
  claim if notice.topic is :hold and result is not none {
    is_held(db, (notice.wedding_id, notice.recipient_id))
  }

  name = OrderName(notice.part, (try db.weddings.get(notice.wedding_id)).names)
  match notice.topic {
    :hold => emails.about_hold(name, try notice.hold(db))
    :printing => emails.about_printing(name, try notice.statement(db), db.how_to_pay)
    :mailing => emails.about_mailing(name, try notice.tracking(db))
  }
}

// The hold that it was queued for, as long as that lasts and can still be answered.
fn Notice.hold(self, db: State) -> Hold? {
  if @is_stale(db) or db.print_orders.has(@wedding_id) { return none }
  key = @guest_key()
  standing = try standing_of(db, key)
  if not standing.needs_answer() { return none }
  Hold { order: try db.copies.get(key), album: try db.design(@wedding_id).album, standing }
}

// Whether its hold has ended or changed while it waited. Any later one has a notice of its own.
fn Notice.is_stale(self, db: State) -> Bool {
  @queued_at is not none and db.queued.get(@guest_key()) != @queued_at
}

// The bill that it's about, as long as that's the recipient's. Someone who has been removed from
// the couple may no longer read theirs.
fn Notice.statement(self, db: State) -> Statement? {
  if db.guests.get(@guest_key()) != @part { return none }
  statements.statement(db, (@wedding_id, @part.bill_id(@recipient_id)))
}

// That bill's tracking number, which may be blank, if its books have been mailed.
fn Notice.tracking(self, db: State) -> Tracking? {
  :mailed(tracking) = try @statement(db)?.bill.handover?.way else return none
  tracking
}

// ## Sending

fn send_notices() {
  (mailer, site_url) = (mail_settings.mailer(), mail_settings.site_url()) catch e {
    logging.warn("relatives won't be told of holds, since mail can't be sent: {e}")
    return
  }

  Notices {}.run(
    database,
    :one_peer,
    job => send(mailer, site_url, job.value),
    record_asking,
    options: keep_trying,
  )
}

// Returns whether there was an email to send. If this fails, it's called again later.
fn send(mailer: Mailer, site_url: Href, notice: Notice) -> Bool {
  claim if succeeds and result { mail.try_send_smtp(_, _, _) returned :done(_) }

  Email { subject, body } = email_for(database.state(), notice) else return false
  member = database.members().get(notice.recipient_id) else return false
  address =
    smtp.Address.parse_international(member.name) else fail jobs.give_up(error.other("bad address"))
  screen = if notice.part is :couple { "album" } else { "copy" }
  link: Href = "{site_url}/weddings/{notice.wedding_id}/{screen}"
  message = smtp.Mail {
    sender: smtp.Mailbox { name: "", address: mailer.sender },
    to: [smtp.Mailbox { name: "", address }],
    subject,
    text: "{body}\n\n{link}\n",
  }

  jobs.require_sent(mail.try_send_smtp(mailer.relay, "", message))
  true
}

// A buyer has been asked once the relay has taken the email about their hold. The album may have
// changed while it was doing so, and then the email doesn't count.
fn record_asking(edit db: State, edit tx: Tx, notice: Notice, is_sent: Bool) {
  claim if not is_sent or notice.is_stale(old db) { identical(db, old db) }

  if is_sent and notice.queued_at is not none and not notice.is_stale(db) {
    db.reached.put(notice.guest_key(), tx.now)
  }
}
