// These tests break each rule in `State.rules` on purpose. The mutations never do, so nothing else
// would notice if a rule were weakened or removed.
import ../share/orders { Pages, PrintLine, sample_album, sample_binding, sample_order }

// Returns whether the rules let `user_id` make this edit.
fn is_allowed(user_id: Str, role: Int = 0, make_edit: fn(edit State)) -> Bool {
  is_allowed_from(State {}, user_id, role, make_edit)
}

fn is_allowed_from(before: State, user_id: Str, role: Int = 0, make_edit: fn(edit State)) -> Bool {
  rule_broken(before, user_id, role, make_edit) == ""
}

// Returns the name of the first rule that the edit breaks, or "" if none. A test asks for this
// where another rule would refuse the edit too, and so hide the loss of the one that it's about.
fn rule_broken(before: State, user_id: Str, role: Int = 0, make_edit: fn(edit State)) -> Text {
  var after = copy before, tx = saved_state.fake_tx(user_id, Moment.epoch(), role)
  make_edit(edit after)
  saved_state.run_rules(before, after, edit tx)
  tx.broken_rule.map(rule => "{rule.text()}") else ""
}

test "only staff can set someone else's name" {
  expect is_allowed("ann", current => current.names.put("ann", "Ann"))
  expect not is_allowed("bo", current => current.names.put("ann", "Ann"))
  expect is_allowed("bo", Role.staff.rank(), current => current.names.put("ann", "Ann"))
}

test "only the studio changes its price list" {
  size = AlbumSize { name: "Mini", width: 6, height: 6, page_price: 8, copy_page_price: 3 }
  expect is_allowed("pat", Role.staff.rank(), current => current.sizes.put("mini", size))
  expect not is_allowed("ann", current => current.sizes.put("mini", size))

  cover = Cover { name: "Linen", color: :oat, price: 40 }
  expect not is_allowed("ann", current => current.covers.put("linen", cover))
}

test "only the studio says how to pay" {
  expect is_allowed("pat", Role.staff.rank(), current => { current.how_to_pay = "Cash" })
  expect not is_allowed("ann", current => { current.how_to_pay = "Cash" })
}

fn sample_wedding() -> Wedding {
  Wedding { names: "Ann & Bo", date: time.date(Moment.epoch()), couple_code: "c", family_code: "f" }
}

test "only the studio changes a wedding" {
  expect is_allowed(
    "pat",
    Role.staff.rank(),
    current => current.weddings.put("w", sample_wedding()),
  )
  expect not is_allowed("ann", current => current.weddings.put("w", sample_wedding()))
}

test "people join by themselves, and a couple is two people at most" {
  expect is_allowed("ann", current => current.guests.put(("w", "ann"), :couple))
  expect not is_allowed("bo", current => current.guests.put(("w", "ann"), :couple))

  var before = State {}
  for name in ["ann", "bo"] { before.guests.put(("w", name), :couple) }
  expect not is_allowed_from(before, "cy", current => current.guests.put(("w", "cy"), :couple))
  expect not is_allowed_from(before, "bo", current => current.guests.remove(("w", "ann")))
}

// Ann is one of the couple, and her album has 40 pages. Cy is a relative.
fn with_album() -> State {
  var current = State {}
  current.weddings.put("w", sample_wedding())
  current.guests.put(("w", "ann"), :couple)
  current.guests.put(("w", "cy"), :relative)
  current.designs.put("w", Design { album: sample_album(40), revision: 1 })
  current.asking_since.put("w", Moment.epoch())
  current
}

test "only the couple changes their album, and each change is a new revision" {
  longer = Design { album: sample_album(42), revision: 2 }
  expect is_allowed_from(with_album(), "ann", current => current.designs.put("w", longer))
  expect not is_allowed_from(with_album(), "cy", current => current.designs.put("w", longer))
  expect not is_allowed_from(with_album(), "pat", Role.admin.rank(), current => {
    current.weddings.remove("w")
    current.designs.remove("w")
  })

  uncounted = Design { ..longer, revision: each(0, 1) }
  expect not is_allowed_from(with_album(), "ann", current => current.designs.put("w", uncounted))
}

// Cy's copy costs 740.
fn with_copy(limit: Limit) -> State {
  var current = with_album()
  current.copies.put(("w", "cy"), sample_order())
  current.limits.put(("w", "cy"), Private("cy", limit))
  current
}

test "only its buyer changes a copy or its limit" {
  key: GuestKey = ("w", "cy")
  (before, other) = (with_copy(800), each("ann", "pat"))
  role = if other == "pat" { Role.admin.rank() } else { 0 }
  higher = Private<Limit>("cy", 900)
  expect is_allowed_from(before, "cy", current => current.limits.put(key, higher))
  expect not is_allowed_from(before, other, role, current => current.limits.put(key, higher))

  more = CopyOrder { ..sample_order(), quantity: 3 }
  expect not is_allowed_from(before, other, role, current => current.copies.put(key, more))
  expect not is_allowed_from(before, "ann", current => current.remove_copy(key))
}

test "an order keeps the prices of its size and cover, unless another is chosen" {
  var binding = sample_binding()
  is_another = each(false, true)
  if each("size", "cover") == "size" {
    binding.size.item = AlbumSize { ..binding.size.item, copy_page_price: 9 }
    if is_another {
      (binding.size.id, binding.size.item.name) = ("another", "Another")
    }
  } else {
    binding.cover.item.price = 41
    if is_another {
      (binding.cover.id, binding.cover.item.name) = ("another", "Another")
    }
  }

  (before, order) = (with_copy(800), CopyOrder { ..sample_order(), binding })
  design = Design { album: Album { ..sample_album(40), binding }, revision: 2 }
  expect is_allowed_from(before, "ann", current => current.designs.put("w", design)) == is_another
  expect is_allowed_from(before, "cy", current => current.copies.put(("w", "cy"), order))
    == is_another
}

test "a copy can't come to pay more for the album's size or cover, by a change to either" {
  var cheaper = sample_binding()
  (cheaper.size.id, cheaper.cover.id) = ("another", "another")
  is_same = each(true, false)
  if each("size", "cover") == "size" {
    width: products.Inches = if is_same { 10 } else { 12 }
    cheaper.size.item = AlbumSize { ..cheaper.size.item, width, copy_page_price: 8.24 }
  } else {
    cheaper.cover.item.price = 39.99
    if not is_same { cheaper.cover.item.color = :sage }
  }

  design = Design { album: Album { ..sample_album(40), binding: cheaper }, revision: 2 }
  by_couple = rule_broken(with_copy(800), "ann", current => current.designs.put("w", design))
  expect if is_same { by_couple.contains("pays no more") } else { by_couple == "" }

  var before = with_album()
  before.designs.put("w", design)
  by_buyer = rule_broken(before, "cy", current => {
    current.copies.put(("w", "cy"), sample_order())
    current.set_limit(("w", "cy"), 800)
  })

  expect by_buyer == by_couple
}

test "the couple's change lowers a copy to the album's price, and does nothing else to it" {
  var album = sample_album(40), order = sample_order()
  (album.binding.cover.id, album.binding.cover.item.price) = ("another", 30)
  order.binding.cover.item.price = 30
  slip = each("none", "too low", "quantity", "color")
  if slip == "too low" { order.binding.cover.item.price = 29 }
  if slip == "quantity" { order.quantity = 1 }
  if slip == "color" { order.binding.cover.item.color = :sage }
  is_saved = is_allowed_from(with_copy(800), "ann", current => {
    current.designs.put("w", Design { album, revision: 2 })
    current.copies.put(("w", "cy"), order)
  })

  expect is_saved == (slip == "none")
}

test "a new page count or shape, or a withdrawal, can't leave anyone marked as asked" {
  var before = with_copy(700)
  edit marks = if each(true, false) { before.queued } else { before.reached }
  marks.put(("w", "cy"), Moment.epoch())
  before.asking_since.put("w", Moment.epoch() - 1h)
  retitled = Design { album: Album { ..sample_album(40), title: "Us" }, revision: 2 }
  expect is_allowed_from(before, "ann", current => current.designs.put("w", retitled))

  var wider = Album { ..sample_album(40), binding: sample_binding(width: 14) }
  wider.binding.size.id = "wider"
  design = Design { album: each(none, some(sample_album(42)), some(wider)), revision: 2 }
  slip = each("none", "marks kept", "wait kept")
  broken = rule_broken(before, "ann", current => {
    current.designs.put("w", design)
    if slip != "marks kept" { current.forget_asking(("w", "cy")) }
    if slip != "wait kept" { current.asking_since.put("w", Moment.epoch()) }
  })

  expect if slip == "none" { broken == "" } else { broken.contains("nobody counts as asked") }
}

fn sample_batch(pages: Pages = 40, price: products.Money = 740) -> Batch {
  line = PrintLine { buyer_id: "cy", order: sample_order(), price }
  Batch { revision: 1, album: sample_album(pages), copies: [line] }
}

// Returns the rule that Pat breaks by sending `batch`, or "" if none. Pat has reviewed it.
fn broken_by_sending(saved: State, batch: Batch, is_reviewed: Bool = true) -> Text {
  var before = copy saved
  if is_reviewed { before.reviews.put("w", batch) }
  sent = PrintOrder { batch, sent_at: Moment.epoch() }
  rule_broken(before, "pat", Role.staff.rank(), current => current.print_orders.put("w", sent))
}

fn broken_by_reviewing(before: State, batch: Batch) -> Text {
  rule_broken(before, "pat", Role.staff.rank(), current => current.reviews.put("w", batch))
}

test "a copy never goes to print above its limit, or by understating its price" {
  expect broken_by_sending(with_copy(740), sample_batch()) == ""
  expect broken_by_sending(with_copy(739.99), sample_batch()).contains("above its buyer's limit")
  expect broken_by_sending(with_copy(700), sample_batch(price: 700)).contains("limit")
  expect broken_by_sending(with_album(), sample_batch()).contains("limit")
}

test "a copy never goes to print in the wrong shape" {
  var before = with_copy(740)
  album = Album { ..sample_album(40), binding: sample_binding(width: 14) }
  before.designs.put("w", Design { album, revision: 1 })
  expect broken_by_sending(before, Batch { ..sample_batch(), album }).contains("never goes")
}

test "a copy never goes to print without the album that the couple ordered" {
  var before = with_copy(740)
  before.designs.put("w", Design { album: each(none, some(sample_album(42))), revision: 1 })
  expect broken_by_sending(before, sample_batch()).contains("without its main album")
}

test "nothing is sent unreviewed, or after the album has been changed and changed back" {
  expect broken_by_sending(with_copy(740), sample_batch(), is_reviewed: false).contains("reviewed")
  var before = with_copy(740)
  before.designs.put("w", Design { album: sample_album(40), revision: 3 })
  expect broken_by_sending(before, sample_batch()).contains("reviewed")
}

test "a review is a photographer's, and is of the album as it stands" {
  (before, staff) = (with_copy(740), Role.staff.rank())
  expect is_allowed_from(before, "pat", staff, current => current.reviews.put("w", sample_batch()))
  expect not is_allowed_from(before, "ann", current => current.reviews.put("w", sample_batch()))
  other = each(sample_batch(pages: 42), Batch { ..sample_batch(), revision: 2 })
  expect broken_by_reviewing(before, other).contains("as it stands")
}

// Cy's copy is cleared, and Di orders the same one.
fn with_two_copies(dis_limit: Limit) -> State {
  var current = with_copy(740)
  current.guests.put(("w", "di"), :relative)
  current.copies.put(("w", "di"), sample_order())
  current.set_limit(("w", "di"), dis_limit)
  current
}

fn batch_for(buyer_ids: [Text]) -> Batch {
  copies = buyer_ids.map(buyer_id => PrintLine { buyer_id, order: sample_order(), price: 740 })
  Batch { ..sample_batch(), copies }
}

test "a review or a print order can't leave a cleared copy out, or list one twice" {
  before = with_two_copies(740)
  whole = batch_for(each<List<Text>>(["cy", "di"], ["di", "cy"]))
  expect broken_by_reviewing(before, whole) == "" and broken_by_sending(before, whole) == ""

  wrong = batch_for(each<List<Text>>([], ["cy"], ["di"], ["cy", "cy"], ["cy", "di", "cy"]))
  expect broken_by_reviewing(before, wrong).contains("every cleared copy once")
  expect broken_by_sending(before, wrong).contains("every cleared copy once")
}

test "a held copy is left out of a review and a print order" {
  var before = with_two_copies(739.99)
  before.reached.put(("w", "di"), Moment.epoch())
  batch = batch_for(["cy"])
  expect broken_by_reviewing(before, batch) == "" and broken_by_sending(before, batch) == ""
  expect broken_by_reviewing(before, batch_for(["cy", "di"])).contains("and no other")
}

test "a held copy isn't left out while its email is only queued, until 24 hours have passed" {
  var before = with_two_copies(739.99)
  before.queued.put(("w", "di"), Moment.epoch())
  expect broken_by_sending(before, batch_for(["cy"])).contains("unless its buyer was asked")
  before.asking_since.put("w", Moment.epoch() - 24h + 1ms)
  expect broken_by_sending(before, batch_for(["cy"])).contains("unless its buyer was asked")
  before.asking_since.put("w", Moment.epoch() - 24h)
  expect broken_by_sending(before, batch_for(["cy"])) == ""
}

test "only a job marks a buyer as asked, for a queued email, and nothing is backdated" {
  key: GuestKey = ("w", "cy")
  (now, earlier) = (Moment.epoch(), Moment.epoch() - 1s)
  var before = with_copy(700)
  expect not is_allowed_from(before, "", current => current.reached.put(key, now))
  before.queued.put(key, earlier)
  expect is_allowed_from(before, "", current => current.reached.put(key, now))
  expect not is_allowed_from(before, "pat", current => current.reached.put(key, now))
  expect not is_allowed_from(before, "", current => current.reached.put(key, earlier))
  expect not is_allowed_from(before, "ann", current => current.asking_since.put("w", earlier))
}

test "no order changes after it has gone to print" {
  var before = with_copy(740)
  before.print_orders.put("w", PrintOrder { batch: sample_batch(), sent_at: Moment.epoch() })
  longer = Design { album: sample_album(42), revision: 2 }
  expect not is_allowed_from(before, "ann", current => current.designs.put("w", longer))
  expect not is_allowed_from(before, "cy", current => current.copies.remove(("w", "cy")))
  expect not is_allowed_from(before, "cy", current => current.limits.remove(("w", "cy")))

  // These leave each copy with a limit, so no other rule refuses them.
  more = CopyOrder { ..sample_order(), quantity: 3 }
  expect not is_allowed_from(before, "cy", current => current.copies.put(("w", "cy"), more))
  expect not is_allowed_from(before, "cy", current => current.set_limit(("w", "cy"), 900))
  expect broken_by_sending(before, Batch { ..sample_batch(), copies: [] })
    .contains("no order changes")
}

test "nobody reviews or sends their own wedding" {
  var before = with_copy(740)
  before.guests.put(("w", "pat"), :couple)
  expect broken_by_reviewing(before, sample_batch()).contains("their own wedding")
  expect broken_by_sending(before, sample_batch()).contains("their own wedding")
}

fn may_delete_wedding(before: State) -> Bool {
  is_allowed_from(before, "pat", Role.staff.rank(), current => current.weddings.remove("w"))
}

test "a wedding is deleted only while it has no orders" {
  expect not may_delete_wedding(with_album())
  var before = with_copy(740)
  before.designs.put("w", Design { revision: 2 })
  expect not may_delete_wedding(before)
  before.remove_copy(("w", "cy"))
  expect may_delete_wedding(before)
}

test "each copy has a limit, and a buyer who is a relative" {
  key: GuestKey = ("w", "cy")
  before = with_copy(740)
  expect is_allowed_from(before, "cy", current => current.remove_copy(key))
  expect not is_allowed_from(before, "cy", current => current.limits.remove(key))
  expect not is_allowed_from(before, "cy", current => current.copies.remove(key))
  expect not is_allowed_from(before, "cy", current => current.guests.put(key, :couple))
  expect not is_allowed_from(
    before,
    "pat",
    Role.staff.rank(),
    current => current.guests.remove(key),
  )
}

const cys_bill: BillKey = ("w", "cy")

fn entry_of(kind: EntryKind, amount: Amount) -> Entry {
  Entry { kind, amount, note: "", at: Moment.epoch(), by: "pat" }
}

// Cy has paid 100 toward his copy.
fn with_deposit() -> State {
  var current = with_copy(740)
  current.bills.put(cys_bill, Bill { entries: [entry_of(:payment, 100)] })
  current
}

// Returns the rule that Pat breaks by saving this as Cy's bill, or "" if none.
fn broken_by_billing(before: State, bill: Bill) -> Text {
  rule_broken(before, "pat", Role.staff.rank(), current => current.bills.put(cys_bill, bill))
}

test "no entry is ever lost or changed" {
  (paid, other) = (entry_of(:payment, 100), entry_of(:payment, 5))
  expect broken_by_billing(with_deposit(), Bill { entries: [paid, other] }) == ""

  entries = each<List<Entry>>([], [other], [other, paid], [Entry { ..paid, note: "Cash" }])
  expect broken_by_billing(with_deposit(), Bill { entries }).contains("ever lost")
  expect rule_broken(with_deposit(), "pat", Role.admin.rank(), it => it.bills.remove(cys_bill))
    .contains("ever lost")
}

test "only a photographer makes an entry, in their own name and at that time" {
  entry = entry_of(:payment, 100)
  forged = each(Entry { ..entry, by: "sam" }, Entry { ..entry, at: Moment.epoch() - 1s })
  expect broken_by_billing(with_copy(740), Bill { entries: [forged] }).contains("who made it")
  expect broken_by_billing(with_copy(740), Bill { entries: [entry, forged] }).contains("at a time")

  own = Bill { entries: [Entry { ..entry, by: "cy" }] }
  expect not is_allowed_from(with_copy(740), "cy", current => current.bills.put(cys_bill, own))

  var own_wedding = with_copy(740)
  own_wedding.guests.put(("w", "pat"), :couple)
  expect broken_by_billing(own_wedding, Bill { entries: [entry] }).contains("their own wedding")
}

test "no bill is refunded more than it has paid" {
  paid = entry_of(:payment, 100)
  expect broken_by_billing(with_deposit(), Bill { entries: [paid, entry_of(:refund, 100)] }) == ""
  expect broken_by_billing(with_deposit(), Bill { entries: [paid, entry_of(:refund, 100.01)] })
    .contains("refunded more")
}

test "money that's paid keeps a relative in their place, and any entry keeps the wedding" {
  var before = with_deposit()
  before.remove_copy(cys_bill)
  before.designs.put("w", Design { revision: 2 })
  is_refunded = each(false, true)
  if is_refunded {
    before.bills.put(cys_bill, Bill { entries: [entry_of(:payment, 100), entry_of(:refund, 100)] })
  }

  expect is_allowed_from(before, "pat", Role.staff.rank(), it => it.guests.remove(cys_bill))
    == is_refunded
  expect is_allowed_from(before, "cy", it => it.guests.put(cys_bill, :couple)) == is_refunded
  expect not may_delete_wedding(before)
}

test "only a bill's own people choose its delivery" {
  (bill_id, user_id) = (each("cy", couples_bill), each("ann", "cy", "pat"))
  key: BillKey = ("w", bill_id)
  role = if user_id == "pat" { Role.admin.rank() } else { 0 }
  var before = with_copy(740)
  is_theirs = user_id == (if bill_id == "cy" { "cy" } else { "ann" })
  chosen = Bill { delivery: :collect }
  expect is_allowed_from(before, user_id, role, it => it.bills.put(key, chosen)) == is_theirs

  before.bills.put(key, chosen)
  expect not is_allowed_from(before, user_id, role, it => it.bills.remove(key))
}

// Cy's copy has been printed at 740, and the album at 760.
fn with_printed_bill(key: BillKey, bill: Bill) -> State {
  var current = with_copy(740)
  current.print_orders.put("w", PrintOrder { batch: sample_batch(), sent_at: Moment.epoch() })
  current.bills.put(key, bill)
  current
}

fn handed_over(bill: Bill, way: bills.Way = :collected) -> Bill {
  Bill { ..bill, handover: Handover { way, at: Moment.epoch() } }
}

fn may_hand_over(key: BillKey, bill: Bill, way: bills.Way = :collected) -> Bool {
  is_allowed_from(with_printed_bill(key, bill), "pat", Role.staff.rank(), current => {
    current.bills.put(key, handed_over(bill, way: way))
  })
}

test "no books are handed over while anything is due" {
  (bill_id, price) = each<(Text, Amount)>(("cy", 740), (couples_bill, 760))
  paid = entry_of(:payment, price)
  expect may_hand_over(("w", bill_id), Bill { entries: [paid] })
  expect not may_hand_over(("w", bill_id), Bill { entries: [paid, entry_of(:refund, 0.01)] })
}

test "only a photographer hands books over, once they're printed, and mails them to an address" {
  paid = Bill { entries: [entry_of(:payment, 740)] }
  expect not may_hand_over(("w", "di"), paid) and not may_hand_over(("unprinted", "cy"), paid)
  expect not may_hand_over(cys_bill, Bill { ..paid, delivery: :collect }, way: :mailed(""))
  expect may_hand_over(cys_bill, Bill { ..paid, delivery: :mail("12 Elm St") }, way: :mailed(""))

  var before = with_printed_bill(cys_bill, paid)
  expect not is_allowed_from(before, "cy", it => it.bills.put(cys_bill, handed_over(paid)))
  before.guests.put(("w", "pat"), :couple)
  expect broken_by_billing(before, handed_over(paid)).contains("their own wedding")
}

test "a handover is for good, and so is its delivery, though a refund may follow it" {
  paid = Bill { entries: [entry_of(:payment, 740)], delivery: :mail("12 Elm St") }
  (done, before) = (handed_over(paid), with_printed_bill(cys_bill, handed_over(paid)))
  expect broken_by_billing(before, each(paid, handed_over(paid, way: :mailed(""))))
    .contains("for good")
  expect not is_allowed_from(before, "cy", it => it.bills.put(cys_bill, Bill {
    ..done,
    delivery: :collect,
  }))

  expect broken_by_billing(before, Bill {
    ..done,
    entries: done.entries + [entry_of(:refund, 740)],
  }) == ""
}
