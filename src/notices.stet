// The emails that tell a relative that their copy is on hold, and every customer what became of
// their order.
//
// A change to an album only makes a note to look at its copies later. So the couple can try a few
// page counts without mailing anyone, and nothing that they do ever reads a limit.
import error
import json { Json }
import logging
import smtp
import server/backend
import server/jobs
import server/mail
import server/private_rows
import server/saved_state { Tx }
import ../share/money { dollars }
import ../share/orders { Album, CopyOrder, Standing }
import ./access
import ./mail_settings
import ./mail_settings { Mailer }
import ./state { BillKey, couples_bill, database, GuestKey, Part, State }
import ./statements
import ./statements { Statement }

// How long an album has to be left alone before anyone is asked about it.
pub const quiet_time = 10m

pub type Topic = hold | printing | mailing

// The wording is left until it's sent, so that it's never out of date. `asked_at` is the buyer's
// mark in `db.queued`, which tells one of their holds from the next. `part` says whose order it's
// about: the couple's, or the buyer's own.
pub data Notice {
  wedding_id: Text,
  buyer_id: Text,
  topic: Topic,
  asked_at: Moment? = none,
  part: Part = :relative,
}

pub Topic is Json
pub Notice is Json { is_saved = true }

data Notices {}

Notices is jobs.Queue {
  name = "notices"
  Value = Notice
}

pub fn add_jobs(edit router: backend.Router) {
  router.background(
    () => jobs.when_due(database, db => db.notices_due.times(it => it.due), queue_notices)
  )
  router.background(() => send_notices())
}

// Queues one email for a bill's relative, or for each of the couple.
pub fn tell(db: State, edit tx: Tx, key: BillKey, topic: Topic) {
  (wedding_id, bill_id) = key
  if bill_id != couples_bill {
    return Notices {}.add(edit tx, bill_id, Notice { wedding_id, buyer_id: bill_id, topic })
  }

  for (_, buyer_id) in db.guests.all_with_key(it => it.couple, wedding_id).keys() {
    Notices {}.add(edit tx, buyer_id, Notice { wedding_id, buyer_id, topic, part: :couple })
  }
}

// What this reads goes only to the buyer's own address.
fn standing_of(db: State, key: GuestKey) -> Standing? {
  order = try db.copies.get(key)
  stored = try db.limits.get(key)
  order.standing(db.design(key.0).album, try stored.read(private_rows.read_as(key.1)))
}

fn queue_notices(edit db: State, edit tx: Tx, wedding_id: Str) {
  db.notices_due.remove(wedding_id)
  for key in db.copies.keys_in(:under(wedding_id)) {
    invariant queuing_is_not_asking(old db, db)

    topic = topic_for(edit db, tx.now, key) else continue
    asked_at = if topic is :hold { some(tx.now) } else { none }
    Notices {}.add(edit tx, key.1, Notice { wedding_id, buyer_id: key.1, topic, asked_at })
  }
}

// What a buyer has yet to be told. Nobody is asked twice unless the page count or shape has
// changed.
fn topic_for(edit db: State, now: Moment, key: GuestKey) -> Topic? {
  claim (result == :hold) == (is_held(old db, key) and not (old db).queued.has(key))
  claim if result == :hold { db.queued.has(key) }
  claim queuing_is_not_asking(old db, db)

  // Whatever has ended a hold, its buyer will be asked about the next one.
  claim if access.standing_in(db, key) is not none and not db.print_orders.has(key.0) {
    db.queued.has(key) == is_held(db, key)
  }

  if db.print_orders.has(key.0) { return :printing }
  if not (try standing_of(db, key)).needs_answer() {
    db.forget_asking(key)
    return none
  }

  if db.queued.has(key) { return none }
  db.queued.put(key, now)
  :hold
}

spec fn queuing_is_not_asking(before: State, after: State) -> Bool {
  every key: GuestKey {
    after.reached.row(key) is none or identical(after.reached.row(key), before.reached.row(key))
  }
}

// Whether an order that's still open has passed its limit, or no longer has the album's shape.
spec fn is_held(db: State, key: GuestKey) -> Bool {
  order = db.copies.row(key) else return false
  limit = db.limit(key) else return false
  album = db.design(key.0).album else return false
  not db.print_orders.has(key.0) and (order.price(album.pages) > limit or not order.fits(album))
}

fn send_notices() {
  (mailer, site_url) = (mail_settings.mailer(), mail_settings.site_url()) catch e {
    logging.warn("relatives won't be told of holds, since mail can't be sent: {e}")
    return
  }

  // No email is queued twice, so one that's given up is lost. A refusal may only mean that a
  // mailbox is full.
  options = jobs.Options { give_up: :not_ever }
  Notices {}.run(
    database,
    :one_peer,
    job => send(mailer, site_url, job.value),
    record_asking,
    options: options,
  )
}

// Whether its hold has ended or changed while it waited. Any later one has a notice of its own.
fn Notice.is_stale(self, db: State) -> Bool {
  @asked_at is not none and db.queued.get((@wedding_id, @buyer_id)) != @asked_at
}

// The album may have changed while the relay was taking the email, which then doesn't count.
fn record_asking(edit db: State, edit tx: Tx, notice: Notice, is_sent: Bool) {
  claim if not is_sent or notice.is_stale(old db) { identical(db, old db) }

  key: GuestKey = (notice.wedding_id, notice.buyer_id)
  if is_sent and notice.asked_at is not none and not notice.is_stale(db) {
    db.reached.put(key, tx.now)
  }
}

// Returns whether there was an email to send. If this fails, it's called again later.
fn send(mailer: Mailer, site_url: Href, notice: Notice) -> Bool {
  claim if succeeds and result { mail.try_send_smtp(_, _, _) returned :done(_) }

  (subject, body) = wording(database.state(), notice) else return false
  member = database.members().get(notice.buyer_id) else return false
  address =
    smtp.Address.parse_international(member.name) else fail jobs.give_up(error.other("bad address"))
  screen = if notice.part is :couple { "album" } else { "copy" }
  link: Href = "{site_url}/weddings/{notice.wedding_id}/{screen}"
  message = smtp.Mail {
    sender: smtp.Mailbox { name: "", address: mailer.sender },
    to: [smtp.Mailbox { name: "", address }],
    subject,
    text: "{body}\n\n{link}\n",
  }

  jobs.require_sent(mail.try_send_smtp(mailer.relay, "", message))
  true
}

// Returns a subject and a body, or none if there's no longer anything to say.
pub fn wording(db: State, notice: Notice) -> (Text, Text)? {
  claim if notice.topic is :hold and result is not none {
    is_held(db, (notice.wedding_id, notice.buyer_id))
  }

  if notice.is_stale(db) { return none }
  key: GuestKey = (notice.wedding_id, notice.buyer_id)
  your_books = books_of(notice.part, (try db.weddings.get(notice.wedding_id)).names)
  if notice.topic is :hold {
    (order, standing) = (try db.copies.get(key), try standing_of(db, key))
    album = try db.design(notice.wedding_id).album
    if not standing.needs_answer() or db.print_orders.has(notice.wedding_id) { return none }
    return (
      "Your album copy is on hold",
      "{your_books} is on hold. {question(album, order, standing)}",
    )
  }

  // Someone who has been removed from the couple may no longer read its bill.
  if db.guests.get(key) != notice.part { return none }
  statement = statements.statement(db, (notice.wedding_id, notice.part.bill_id(notice.buyer_id)))
  subject = if notice.part is :couple { "Your album" } else { "Your album copy" }
  if notice.topic is :mailing {
    :mailed(tracking) = (try statement.bill.handover).way else return none
    number = if tracking.is_blank() { "" } else { "\n\nTracking number: {tracking}" }
    return ("{subject} has been mailed", "{your_books} has been mailed.{number}")
  }

  rest = next_steps(statement, db.how_to_pay)
  price = statement.charge
    else return (
      "{subject} wasn't printed",
      "{your_books} was still on hold when the album went to print. You owe nothing.\n\n{rest}",
    )

  ("{subject} has gone to print", "{your_books} has gone to print, at {dollars(price)}.\n\n{rest}")
}

fn books_of(part: Part, couple_names: Str) -> Text {
  if part is :couple { "Your wedding album" } else { "Your copy of {couple_names}'s album" }
}

fn next_steps(statement: Statement, how_to_pay: Str) -> Text {
  Statement { bill, balance, has_books, .. } = statement
  var text: Text = "Your balance: {balance.summary()}."
  if balance is :due(_) and not how_to_pay.is_blank() { text.add("\n\nHow to pay:\n{how_to_pay}") }
  if has_books and bill.delivery is none and bill.handover is none {
    text.add(
      "\n\nPlease choose a delivery: collect your books, or give an address to mail them to."
    )
  }

  text
}

fn question(album: Album, order: CopyOrder, standing: Standing) -> Text {
  if standing is :wrong_shape {
    shape = album.binding.size.item.shape()
    return "The album is now {shape.name}. To keep your copy, choose another size."
  }

  price = dollars(order.price(album.pages))
  "At {album.pages} pages it costs {price}, which is over your limit. To keep it, accept that or choose something cheaper."
}
