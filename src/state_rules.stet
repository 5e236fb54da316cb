// What each rule in `State.rules` means. Each function compares the saved data before and after one
// change, and returns whether that change follows the rule.
import server/private_rows
import server/saved_state { Tx }
import ../share/orders { Album, Batch, CopyOrder, PrintLine }
import ../share/products { AlbumSize, Cover, Listed }
import ./roles { Role }
import ./state { Bill, couples_bill, Design, GuestKey, State }

fn is_by_staff(tx: Tx) -> Bool { tx.role >= Role.staff.rank() }

fn is_by_couple(db: State, wedding_id: Str, tx: Tx) -> Bool {
  db.guests.get((wedding_id, tx.user_id)) == :couple
}

// ## The studio and its customers

pub fn studio_keeps_its_own(before: State, after: State, tx: Tx) -> Bool {
  is_untouched = after.sizes.all_changes(before.sizes, (_, _, _) => false)
    and after.covers.all_changes(before.covers, (_, _, _) => false)
    and after.weddings.all_changes(before.weddings, (_, _, _) => false)
    and after.how_to_pay == before.how_to_pay
  is_by_staff(tx) or is_untouched
}

pub fn people_name_themselves(before: State, after: State, tx: Tx) -> Bool {
  is_by_staff(tx) or after.names.all_changes(before.names, (id, _, _) => id == tx.user_id)
}

pub fn people_join_by_themselves(before: State, after: State, tx: Tx) -> Bool {
  after.guests.all_changes(before.guests, (key, _, part) => {
    if part is none { is_by_staff(tx) } else { key.1 == tx.user_id }
  })
}

pub fn couples_are_two_at_most(before: State, after: State) -> Bool {
  after.guests.all_changes(before.guests, (key, _, part) => {
    part != :couple or after.couple_size(key.0) <= 2
  })
}

pub fn orders_keep_their_wedding(before: State, after: State) -> Bool {
  after.weddings.all_changes(before.weddings, (id, _, wedding) => {
    has_orders = before.design(id).album is not none
      or before.copies.count_under(id) > 0
      or before.print_orders.has(id)
    wedding is not none or not has_orders
  })
}

// ## Albums

// A design's row goes only when its wedding is deleted, which an album prevents.
pub fn couple_changes_the_album(before: State, after: State, tx: Tx) -> Bool {
  after.designs.all_changes(before.designs, (id, old_design, new_design) => {
    if new_design is none {
      old_design?.album is none and not after.weddings.has(id)
    } else {
      is_by_couple(before, id, tx)
    }
  })
}

pub fn changes_are_counted(before: State, after: State) -> Bool {
  after.designs.all_changes(before.designs, (_, old_design, new_design) => {
    was = old_design else Design {}
    now = new_design else return true
    now.revision > was.revision or (now.revision == was.revision and now.album == was.album)
  })
}

// ## Copies

// The studio can cancel a copy too, which it does by removing its buyer from the wedding.
pub fn buyers_decide(before: State, after: State, tx: Tx) -> Bool {
  own_copies = after.copies.all_changes(before.copies, (key, was, order) => {
    key.1 == tx.user_id
      or if order is none { is_by_staff(tx) } else { order == lowered(after, key, was) }
  })

  own_limits = after.limits.all_changes(before.limits, (key, _, limit) => match limit {
    some(stored) => key.1 == tx.user_id and stored.owner == tx.user_id
    none => key.1 == tx.user_id or is_by_staff(tx)
  })

  own_copies and own_limits
}

pub fn copies_are_complete(before: State, after: State) -> Bool {
  after.copies.all_changes(before.copies, (key, _, _) => is_complete(after, key))
    and after.limits.all_changes(before.limits, (key, _, _) => is_complete(after, key))
    and after.guests.all_changes(before.guests, (key, _, _) => is_complete(after, key))
}

fn is_complete(db: State, key: GuestKey) -> Bool {
  if not db.copies.has(key) { return not db.limits.has(key) }
  db.limits.has(key) and db.guests.get(key) == :relative
}

// ## Prices

// The one change to a copy that needs no word from its buyer.
fn lowered(db: State, key: GuestKey, order: CopyOrder?) -> CopyOrder? {
  album = db.design(key.0).album else return order
  order?.lowered_to(album)
}

// Whoever keeps a size or a cover keeps its prices, unless the album lowers a copy's. If the studio
// has given a size another shape, it's a new one to a relative whose copy no longer fits.
pub fn orders_keep_their_prices(before: State, after: State) -> Bool {
  albums = after.designs.all_changes(before.designs, (_, old_design, new_design) => {
    was = old_design?.album?.binding else return true
    now = new_design?.album?.binding else return true
    is_kept(was.size, now.size) and is_kept(was.cover, now.cover)
  })

  copies = after.copies.all_changes(before.copies, (key, old_order, new_order) => {
    was = lowered(after, key, old_order)?.binding else return true
    now = new_order?.binding else return true
    is_reshaped = was.size.item.shape() != now.size.item.shape()
    (is_kept(was.size, now.size) or is_reshaped) and is_kept(was.cover, now.cover)
  })

  albums and copies
}

fn is_kept<T: Equal>(was: Listed<T>, now: Listed<T>) -> Bool {
  was.id != now.id or was.item == now.item
}

// It's tested from both sides, since a copy can come to match the album by a change to either.
pub fn copies_cost_less(before: State, after: State) -> Bool {
  albums = after.designs.all_changes(before.designs, (id, old_design, new_design) => {
    old_design?.album == new_design?.album
      or after.copies.keys_in(:under(id)).all(key => costs_less(after, key))
  })

  albums and after.copies.all_changes(before.copies, (key, _, _) => costs_less(after, key))
}

fn costs_less(db: State, key: GuestKey) -> Bool {
  order = db.copies.get(key) else return true
  album = db.design(key.0).album else return true
  is_fairly_priced(order, album)
}

pub fn is_fairly_priced(order: CopyOrder, album: Album) -> Bool {
  (own, theirs) = (order.binding, album.binding)
  is_alike =
    is_one_size(own.size.item, theirs.size.item) and is_one_cover(own.cover.item, theirs.cover.item)
  is_fair_size(own.size.item, theirs.size.item)
    and is_fair_cover(own.cover.item, theirs.cover.item)
    and (not is_alike or own.copy_price(album.pages) < album.price())
}

pub fn is_fair_size(own: AlbumSize, theirs: AlbumSize) -> Bool {
  not is_one_size(own, theirs) or own.copy_page_price <= theirs.copy_page_price
}

pub fn is_fair_cover(own: Cover, theirs: Cover) -> Bool {
  not is_one_cover(own, theirs) or own.price <= theirs.price
}

// These don't use `is_same_as`, so that a mistake there can't hide itself.
fn is_one_size(a: AlbumSize, b: AlbumSize) -> Bool {
  a.name == b.name and a.width == b.width and a.height == b.height
}

fn is_one_cover(a: Cover, b: Cover) -> Bool { a.name == b.name and a.color == b.color }

// ## Asking

// An email about a hold gives a page count or a shape, so it only counts for as long as those last.
pub fn changes_ask_afresh(before: State, after: State, tx: Tx) -> Bool {
  after.designs.all_changes(before.designs, (id, old_design, new_design) => {
    (was, now) = (old_design?.album, new_design?.album)
    is_still_true =
      was?.pages == now?.pages and was?.binding.size.item.shape() == now?.binding.size.item.shape()
    is_afresh = after.queued.keys_in(:under(id)).is_empty()
      and after.reached.keys_in(:under(id)).is_empty()
      and after.asking_since.get(id) == some(tx.now)
    is_still_true or is_afresh
  })
}

pub fn asking_is_recorded_truly(before: State, after: State, tx: Tx) -> Bool {
  waits = after.asking_since.all_changes(before.asking_since, (_, _, since) => {
    since is none or since == some(tx.now)
  })

  // A job's change has no user.
  emails = after.reached.all_changes(before.reached, (key, _, at) => {
    at is none or (at == some(tx.now) and tx.user_id == "" and before.queued.has(key))
  })

  waits and emails
}

// This goes by who is missing from the print order, and not by who the code thinks is on hold.
pub fn nobody_is_left_out_unasked(before: State, after: State, tx: Tx) -> Bool {
  after.print_orders.all_changes(before.print_orders, (id, _, sent) => {
    order = sent else return false
    if before.asking_since.get(id) is some(since) and tx.now - since >= 24h { return true }
    before.copies.keys_in(:under(id)).all(key => {
      before.reached.has(key) or order.batch.copies.any(line => line.buyer_id == key.1)
    })
  })
}

// ## Printing

pub fn reviews_are_of_the_album(before: State, after: State, tx: Tx) -> Bool {
  after.reviews.all_changes(before.reviews, (id, _, review) => {
    batch = review else return is_by_staff(tx)
    design = after.design(id)
    is_by_staff(tx) and batch.revision == design.revision and design.album == batch.album
  })
}

pub fn copies_go_with_their_album(before: State, after: State) -> Bool {
  after.print_orders.all_changes(before.print_orders, (id, _, sent) => {
    sent is some(order) and after.design(id).album == order.batch.album
  })
}

pub fn copies_go_as_agreed(before: State, after: State) -> Bool {
  after.print_orders.all_changes(before.print_orders, (id, _, sent) => {
    sent is some(order)
      and order.batch.copies.all(line => is_agreed(after, id, order.batch.album, line))
  })
}

pub fn batches_are_whole(before: State, after: State) -> Bool {
  reviews = after.reviews.all_changes(before.reviews, (id, _, review) => {
    batch = review else return true
    is_whole(after, id, batch)
  })

  print_orders = after.print_orders.all_changes(before.print_orders, (id, _, sent) => {
    sent is some(order) and is_whole(after, id, order.batch)
  })

  reviews and print_orders
}

// Whether the batch has one line for each copy that its buyer agrees to, and no other lines.
pub fn is_whole(db: State, id: Str, batch: Batch) -> Bool {
  buyers = Set.of(batch.copies.map(line => copy line.buyer_id))
  buyers.size == batch.copies.size
    and batch.copies.all(line => is_agreed(db, id, batch.album, line))
    and db.copies.keys_in(:under(id)).all(key => {
      buyers.has(key.1) or not has_agreed(db, id, batch.album, key.1)
    })
}

// Whether this buyer has a copy that they agree to at the album's price.
fn has_agreed(db: State, id: Str, album: Album, buyer_id: Str) -> Bool {
  order = db.copies.get((id, buyer_id)) else return false
  is_agreed(db, id, album, PrintLine { buyer_id, order, price: order.price(album.pages) })
}

// This doesn't use a copy's `standing`, so that a mistake there can't hide itself.
pub fn is_agreed(db: State, id: Str, album: Album, line: PrintLine) -> Bool {
  stored = db.limits.get((id, line.buyer_id)) else return false
  limit = stored.read(private_rows.read_as(line.buyer_id)) else return false
  db.copies.get((id, line.buyer_id)) == line.order
    and line.order.binding.size.item.shape() == album.binding.size.item.shape()
    and line.price == line.order.price(album.pages)
    and line.price <= limit
}

pub fn sent_as_reviewed(before: State, after: State, tx: Tx) -> Bool {
  after.print_orders.all_changes(before.print_orders, (id, _, sent) => {
    order = sent else return false
    is_by_staff(tx)
      and before.reviews.get(id) == order.batch
      and order.batch.revision == after.design(id).revision
  })
}

// Both show which copies are cleared, which a couple mustn't see even if they work at the studio.
pub fn couples_leave_printing_to_others(before: State, after: State, tx: Tx) -> Bool {
  after.reviews.all_changes(before.reviews, (id, _, _) => not is_by_couple(before, id, tx))
    and after.print_orders.all_changes(
      before.print_orders,
      (id, _, _) => not is_by_couple(before, id, tx),
    )
}

pub fn printing_is_final(before: State, after: State) -> Bool {
  printed = before.print_orders
  after.print_orders.all_old_rows(printed, _ => false)
    and after.designs.all_changes(before.designs, (id, _, _) => not printed.has(id))
    and after.copies.all_changes(before.copies, (key, _, _) => not printed.has(key.0))
    and after.limits.all_changes(before.limits, (key, _, _) => not printed.has(key.0))
}

// ## Bills

pub fn entries_are_kept(before: State, after: State) -> Bool {
  after.bills.all_changes(before.bills, (_, old_bill, new_bill) => {
    (was, now) = ((old_bill else Bill {}).entries, (new_bill else Bill {}).entries)
    was.size <= now.size and now[..was.size] == was[..]
  })
}

pub fn entries_are_signed(before: State, after: State, tx: Tx) -> Bool {
  after.bills.all_changes(before.bills, (_, old_bill, new_bill) => {
    (was, now) = ((old_bill else Bill {}).entries, (new_bill else Bill {}).entries)
    if now.size <= was.size { return true }
    entry = now[was.size]
    is_by_staff(tx) and now.size == was.size + 1 and entry.at == tx.now and entry.by == tx.user_id
  })
}

// These don't use `Bill.paid`, so that a mistake there can't hide itself.
pub fn payments(bill: Bill) -> Int {
  bill.entries.sum(entry => if entry.kind is :payment { entry.amount.units } else { 0 })
}

pub fn refunds(bill: Bill) -> Int {
  bill.entries.sum(entry => if entry.kind is :refund { entry.amount.units } else { 0 })
}

// A proof starts from any rows at all, so this says that no change takes a bill over. None starts
// so.
pub fn refunds_are_covered(before: State, after: State) -> Bool {
  after.bills.all_changes(before.bills, (_, old_bill, new_bill) => {
    (was, now) = (old_bill else Bill {}, new_bill else Bill {})
    refunds(now) <= payments(now) or refunds(was) > payments(was)
  })
}

pub fn payers_stay_relatives(before: State, after: State) -> Bool {
  after.guests.all_changes(before.guests, (key, was, now) => {
    is_moved = was != now and (was == :relative or now == :couple)
    not is_moved or payments(after.bill(key)) <= refunds(after.bill(key))
  })
}

pub fn entries_keep_their_wedding(before: State, after: State) -> Bool {
  after.weddings.all_changes(before.weddings, (id, _, wedding) => {
    wedding is not none
      or before.bills.keys_in(:under(id)).all(key => before.bill(key).entries.is_empty())
  })
}

// A couple mustn't see or touch their relatives' bills, even if they work at the studio.
pub fn couples_leave_bills_to_others(before: State, after: State, tx: Tx) -> Bool {
  after.bills.all_changes(before.bills, (key, old_bill, new_bill) => {
    (was, now) = (old_bill else Bill {}, new_bill else Bill {})
    is_untouched = was.entries.size == now.entries.size and was.handover == now.handover
    is_untouched or not is_by_couple(before, key.0, tx)
  })
}

// ## Delivery

// A bill's row goes only when its wedding is deleted.
pub fn people_choose_their_delivery(before: State, after: State, tx: Tx) -> Bool {
  after.bills.all_changes(before.bills, (key, old_bill, new_bill) => {
    bill = new_bill else return not after.weddings.has(key.0)
    is_theirs = match before.guests.get((key.0, tx.user_id)) {
      some(:couple) => key.1 == couples_bill
      some(:relative) => key.1 == tx.user_id
      none => false
    }

    is_theirs or bill.delivery == old_bill?.delivery
  })
}

// This goes by the print order and the entries, and not by the balance that the code works out.
pub fn books_go_when_paid(before: State, after: State, tx: Tx) -> Bool {
  after.bills.all_changes(before.bills, (key, old_bill, new_bill) => {
    bill = new_bill else return true
    if bill.handover is none or old_bill?.handover is not none { return true }
    batch = after.print_orders.get(key.0)?.batch else return false
    paid = payments(bill) - refunds(bill)
    is_paid_up = if key.1 == couples_bill {
      batch.album.price().units <= paid
    } else {
      batch.copies.any(line => line.buyer_id == key.1 and line.price.units <= paid)
    }

    is_addressed = bill.handover?.way == :collected or bill.delivery is some(:mail(_))
    is_by_staff(tx) and is_paid_up and is_addressed
  })
}

pub fn handovers_are_final(before: State, after: State) -> Bool {
  after.bills.all_changes(before.bills, (_, old_bill, new_bill) => {
    was = old_bill else return true
    was.handover is none
      or (new_bill is some(now) and now.handover == was.handover and now.delivery == was.delivery)
  })
}
