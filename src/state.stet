// What the server saves, and the rules that it follows. Rows are held in memory, and each change is
// synced to a log on disk before the reply is sent.
import json { Json }
import time
import server/members
import server/private_rows { Private }
import server/saved_state
import server/store
import ../share/bills { Amount, Delivery, EntryKind, Handover, HowToPay, Note }
import ../share/orders { Album, Batch, CopyOrder, Limit }
import ../share/products { AlbumSize, Cover, Money }
import ./roles { Role }
import ./state_rules

// A form shows the message that follows each `where`.
pub type UserName = Text
  where not it.is_blank() and it.char_count() <= 100, "Enter a name of up to 100 characters."

pub type CoupleNames = Text
  where not it.is_blank() and it.char_count() <= 60, "Enter names of up to 60 characters."

// Each code is the secret in a link, which lets whoever has it into the wedding.
pub data Wedding { names: CoupleNames, date: time.Date, couple_code: Text, family_code: Text }

pub data WeddingIndexes { code: store.Index<Text> }

pub WeddingIndexes is store.Indexes<Text, Wedding> {
  fn add_keys(edit self, _id: Text, wedding: Wedding) {
    @code.add_unique(wedding.couple_code)
    @code.add_unique(wedding.family_code)
  }
}

// A wedding's id and then a person's, so that one wedding's rows are next to each other.
pub type GuestKey = (Text, Text)

// Someone's part in one wedding.
pub type Part = couple | relative

pub Part is Json

pub data GuestIndexes { person: store.Index<Text>, couple: store.Index<Text> }

pub GuestIndexes is store.Indexes<GuestKey, Part> {
  fn add_keys(edit self, key: GuestKey, part: Part) {
    @person.add(key.1)
    if part is :couple { @couple.add(key.0) }
  }
}

// The couple's side of a wedding. `revision` counts the changes to `album`, so it also tells when
// one has been changed and changed back.
pub data Design { album: Album? = none, revision: Int = 0, is_finished: Bool = false }

pub data Version { at: Moment, album: Album? }
pub data PrintOrder { batch: Batch, sent_at: Moment }

// A wedding's id and then a bill's, which is a relative's user id or else `couples_bill`.
pub type BillKey = (Text, Text)

pub const couples_bill = "couple"

pub fn Part.bill_id(self, user_id: Str) -> Text {
  if self is :couple { couples_bill } else { user_id }
}

// `by` is the photographer's user id.
pub data Entry { kind: EntryKind, amount: Amount, note: Note, at: Moment, by: Text }

// The oldest entry comes first.
pub data Bill { entries: List<Entry> = [], delivery: Delivery? = none, handover: Handover? = none }

pub fn Bill.paid(self) -> Money {
  claim result.units == state_rules.payments(self) - state_rules.refunds(self)

  @entries.sum(entry => if entry.kind is :payment { entry.amount } else { -entry.amount })
}

// Whether it has anything that must never be lost.
pub fn Bill.has_records(self) -> Bool { not @entries.is_empty() or @handover is not none }

pub data NoticeIndexes { due: store.Due }

pub NoticeIndexes is store.Indexes<Text, Moment> {
  fn add_keys(edit self, _wedding_id: Text, time: Moment) { @due.add(time) }
}

pub type State {
  // By user id. Show these to others, and not email addresses.
  pub names: store.Table<Text, UserName> = store.Table(),
  pub sizes: store.Table<Text, AlbumSize> = store.Table(),  // by id
  pub covers: store.Table<Text, Cover> = store.Table(),     // by id
  pub weddings: store.Table<Text, Wedding, store.InMemory, WeddingIndexes> = store.Table(),
  pub guests: store.Table<GuestKey, Part, store.InMemory, GuestIndexes> = store.Table(),
  pub designs: store.Table<Text, Design> = store.Table(),           // by wedding id
  pub versions: store.Table<(Text, Int), Version> = store.Table(),  // by wedding id and revision
  pub copies: store.Table<GuestKey, CopyOrder> = store.Table(),
  // Each belongs to its buyer. main.stet lists the few functions that can look inside one.
  pub limits: store.Table<GuestKey, Private<Limit>> = store.Table(),
  pub reviews: store.Table<Text, Batch> = store.Table(),            // each wedding's latest
  pub print_orders: store.Table<Text, PrintOrder> = store.Table(),  // by wedding id
  // When to look at a wedding's copies, and email the buyers of any that are newly on hold.
  pub notices_due: store.Table<Text, Moment, store.InMemory, NoticeIndexes> = store.Table(),
  // When each album's page count or shape last changed, or it was ordered or withdrawn.
  pub asking_since: store.Table<Text, Moment> = store.Table(),
  // When the email about each buyer's hold was queued, and when the relay took it. Only the second
  // counts as asking them.
  pub queued: store.Table<GuestKey, Moment> = store.Table(),
  pub reached: store.Table<GuestKey, Moment> = store.Table(),
  // A bill has no row until something is recorded on it.
  pub bills: store.Table<BillKey, Bill> = store.Table(),
  pub how_to_pay: HowToPay = "",
}

// An earlier release counted a queued email as asking, and named this table for that. Its rows are
// still saved under that name, so that a studio's data goes on loading.
pub State is store.Tables { queued as "asked" }

pub fn State.couple_size(self, wedding_id: Str) -> Int {
  @guests.count_by(it => it.couple, wedding_id)
}

pub fn State.design(self, wedding_id: Str) -> Design { @designs.get(wedding_id) else Design {} }

pub fn State.bill(self, key: BillKey) -> Bill { @bills.get(key) else Bill {} }

// Only a claim can call this, so it gives nothing away.
pub spec fn State.limit(self, key: GuestKey) -> Limit? {
  stored = try @limits.row(key)
  try stored.read(private_rows.read_as(key.1))
}

pub fn State.forget_asking(edit self, key: GuestKey) {
  @queued.remove(key)
  @reached.remove(key)
}

// Naming a limit answers any hold, so the buyer will be told of the next one.
pub fn State.set_limit(edit self, key: GuestKey, limit: Limit) {
  @limits.put(key, Private(key.1, limit))
  @forget_asking(key)
}

pub fn State.remove_copy(edit self, key: GuestKey) {
  @copies.remove(key)
  @limits.remove(key)
  @forget_asking(key)
}

// Earlier emails stop counting, and any that are still waiting won't be sent.
pub fn State.ask_afresh(edit self, wedding_id: Str, now: Moment) {
  _ = @queued.remove_range(:under(wedding_id))
  _ = @reached.remove_range(:under(wedding_id))
  @asking_since.put(wedding_id, now)
}

// Passes the album's prices on to the copies that share its size or its cover. They're saved, so
// that they stay lowered whatever the couple chooses next.
pub fn State.lower_copy_prices(edit self, wedding_id: Str) {
  if @design(wedding_id).album is some(album) { lower_each(edit @copies, wedding_id, album) }
}

// It's given only the copies, so what it does can't depend on a limit.
fn lower_each(edit copies: store.Table<GuestKey, CopyOrder>, wedding_id: Str, album: Album) {
  claim every key: GuestKey {
    was = (old copies).row(key)
    identical(copies.row(key), if key.0 == wedding_id { was?.lowered_to(album) } else { was })
  }

  claim every key: GuestKey {
    if key.0 == wedding_id and copies.row(key) is some(order) {
      state_rules.is_fairly_priced(order, album)
    }
  }

  keys = copies.keys_in(:under(wedding_id))
  for done, key in keys {
    invariant every other: GuestKey {
      was = (old copies).row(other)
      identical(
        copies.row(other),
        if keys[..done].has(other) { was?.lowered_to(album) } else { was },
      )
    }

    order = copies.get(key) else continue
    lowered = order.lowered_to(album)
    if lowered != order { copies.put(key, lowered) }
  }
}

pub const database = saved_state.Database<State>.new()

// Users sign in with an email address that they've shown is theirs. Their session is in a cookie.
pub const store_options: saved_state.Options = saved_state.Options {
  members: members.Options {
    token_transport: :cookie,
    names: :confirmed_emails,
    // So that an admin who leaves can be removed by another. Any admin can then demote or disable
    // the rest.
    top_role: Role.admin.rank(),
  },
}

pub State is saved_state.Stored {
  keeps_members = true
  keeps_jobs = true
  staff_role = Role.staff.rank()  // The lowest rank for an export that takes `Staff`.

  // This runs after every change, whichever mutation, job or sign-up made it. If a rule is broken,
  // nothing is saved. Where `proved require` follows a rule, `stet prove` also shows that no
  // mutation or job could break it.
  fn rules(before: State, after: State, edit tx: saved_state.Tx) {
    // A new table won't compile until it's listed here, as a reminder to give it a rule.
    State {
      names: _,
      sizes: _,
      covers: _,
      weddings: _,
      guests: _,
      designs: _,
      versions: _,
      copies: _,
      limits: _,
      reviews: _,
      print_orders: _,
      notices_due: _,
      asking_since: _,
      queued: _,
      reached: _,
      bills: _,
      how_to_pay: _,
    } = after

    tx.guard_rule(
      "only staff can set someone else's name",
      state_rules.people_name_themselves(before, after, tx),
    )

    // A proof doesn't know that a `Staff` is the change's user, so `access.booking` claims this
    // instead.
    tx.guard_rule(
      "nobody reviews or sends their own wedding",
      state_rules.couples_leave_printing_to_others(before, after, tx),
    )

    tx.guard_rule(
      "nobody keeps the bills of their own wedding",
      state_rules.couples_leave_bills_to_others(before, after, tx),
    )

    kept_couples = tx.keeps_rule(
      "a couple is two people at most",
      state_rules.couples_are_two_at_most(before, after),
    )
    proved require kept_couples

    kept_studio = tx.keeps_rule(
      "only the studio changes its price list, its weddings and how to pay",
      state_rules.studio_keeps_its_own(before, after, tx),
    )
    proved require kept_studio

    kept_places = tx.keeps_rule(
      "people join a wedding by themselves, and only the studio removes them",
      state_rules.people_join_by_themselves(before, after, tx),
    )
    proved require kept_places

    kept_album = tx.keeps_rule(
      "only the couple changes their album",
      state_rules.couple_changes_the_album(before, after, tx),
    )
    proved require kept_album

    kept_revisions = tx.keeps_rule(
      "each change to an album is a new revision",
      state_rules.changes_are_counted(before, after),
    )
    proved require kept_revisions

    kept_copies = tx.keeps_rule(
      "only its buyer orders a copy or sets its limit",
      state_rules.buyers_decide(before, after, tx),
    )
    proved require kept_copies

    kept_prices = tx.keeps_rule(
      "an order keeps the prices of its size and cover, or a copy takes the album's lower ones",
      state_rules.orders_keep_their_prices(before, after),
    )
    proved require kept_prices

    kept_cheaper = tx.keeps_rule(
      "a copy pays no more for the album's size or cover, and with both it costs less",
      state_rules.copies_cost_less(before, after),
    )
    proved require kept_cheaper

    kept_afresh = tx.keeps_rule(
      "nobody counts as asked once the page count or shape changes, or the album is withdrawn",
      state_rules.changes_ask_afresh(before, after, tx),
    )
    proved require kept_afresh

    kept_asking_times = tx.keeps_rule(
      "only a queued email counts as asking, and neither it nor a wait is backdated",
      state_rules.asking_is_recorded_truly(before, after, tx),
    )
    proved require kept_asking_times

    kept_reviews = tx.keeps_rule(
      "a review is a photographer's, and is of the album as it stands",
      state_rules.reviews_are_of_the_album(before, after, tx),
    )
    proved require kept_reviews

    kept_together = tx.keeps_rule(
      "a copy never goes to print without its main album",
      state_rules.copies_go_with_their_album(before, after),
    )
    proved require kept_together

    kept_limits = tx.keeps_rule(
      "a copy never goes to print above its buyer's limit",
      state_rules.copies_go_as_agreed(before, after),
    )
    proved require kept_limits

    kept_as_reviewed = tx.keeps_rule(
      "a photographer sends only what was reviewed, and only if the album hasn't changed since",
      state_rules.sent_as_reviewed(before, after, tx),
    )
    proved require kept_as_reviewed

    kept_final = tx.keeps_rule(
      "no order changes after it has gone to print",
      state_rules.printing_is_final(before, after),
    )
    proved require kept_final

    kept_whole = tx.keeps_rule(
      "a review and a print order list every cleared copy once, and no other",
      state_rules.batches_are_whole(before, after),
    )
    proved require kept_whole

    kept_asked = tx.keeps_rule(
      "no copy is left out unless its buyer was asked, or couldn't be reached for 24 hours",
      state_rules.nobody_is_left_out_unasked(before, after, tx),
    )
    proved require kept_asked

    kept_orders = tx.keeps_rule(
      "a wedding is deleted only while it has no orders",
      state_rules.orders_keep_their_wedding(before, after),
    )
    proved require kept_orders

    kept_entries =
      tx.keeps_rule("no entry is ever lost or changed", state_rules.entries_are_kept(before, after))
    proved require kept_entries

    kept_signed = tx.keeps_rule(
      "a photographer makes one entry at a time, which has its time and who made it",
      state_rules.entries_are_signed(before, after, tx),
    )
    proved require kept_signed

    kept_refunds = tx.keeps_rule(
      "no bill is refunded more than it has paid",
      state_rules.refunds_are_covered(before, after),
    )
    proved require kept_refunds

    kept_payers = tx.keeps_rule(
      "a relative who has money paid isn't removed, and doesn't join the couple",
      state_rules.payers_stay_relatives(before, after),
    )
    proved require kept_payers

    kept_billed_weddings = tx.keeps_rule(
      "a wedding that has an entry isn't deleted",
      state_rules.entries_keep_their_wedding(before, after),
    )
    proved require kept_billed_weddings

    kept_deliveries = tx.keeps_rule(
      "only a bill's own people choose its delivery",
      state_rules.people_choose_their_delivery(before, after, tx),
    )
    proved require kept_deliveries

    kept_paid_up = tx.keeps_rule(
      "a photographer hands over only printed books, with nothing due, and mails only to an address",
      state_rules.books_go_when_paid(before, after, tx),
    )
    proved require kept_paid_up

    kept_handovers = tx.keeps_rule(
      "a handover is for good, and so is the delivery that it found",
      state_rules.handovers_are_final(before, after),
    )
    proved require kept_handovers
  }

  // A release also tests these on the rows that it starts with.
  fn invariants(before: State, after: State, edit checks: saved_state.Checks) {
    checks.guard_rule(
      "each copy has a limit, and a buyer who is a relative",
      state_rules.copies_are_complete(before, after),
    )
  }
}
