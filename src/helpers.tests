// The helpers that scenes share. Look here before you write one, and put it here as soon as a
// second file needs it. The starter's helpers for accounts stay where `stet doc WEB` says they are:
// `joined` and `signed_in` in account.tests, and `invited` in people.tests.
//
// A helper such as `saving_album` only returns a call, so that a test can send it later, or as
// someone else. One such as `order_album` makes the call at once.
import calls { Edit, Seen }
import test_tabs { BrowserTab }
import time
import server/scenarios { Checkpoint, TestClient, last_as_reply, wait }
import ../share/bills { Amount, Delivery, EntryKind, Note, Tracking }
import ../share/orders { Album, Binding, CopyOrder, Limit, Pages, Quantity }
import ../share/products { AlbumSize, Cover, Listed, Money, Price, PriceList }
import ./access { OwnCopy }
import ./account { joined, signed_in }
import ./albums { AlbumChoice }
import ./billing { OpenBill }
import ./catalog
import ./copies { CopyChoice, PlacedCopy }
import ./guest_list
import ./handover
import ./history
import ./invitations
import ./main { play }
import ./own_bill { MyBill }
import ./people { invited }
import ./prices
import ./printing { Sheet }
import ./state { CoupleNames }
import ./weddings { Details }

// ## Starting a scene

// Runs a scene in a studio that has the typical price list.
pub fn play_with_prices(scene: fn()) {
  play(() => {
    signed_in("admin").send(Server.catalog.add_typical())
    scene()
  })
}

// Ann and Bo's wedding, with Pat as its photographer. Of the couple, only Ann has joined.
pub data Party { id: Text, pat: TestClient, ann: TestClient, couple_code: Text, family_code: Text }

pub fn new_party() -> Party { party_of(signed_in("admin"), joined("ann")) }

pub fn party_of(pat: TestClient, ann: TestClient) -> Party {
  id = add_wedding(pat, "Ann & Bo")
  links = pat.send(Server.guest_list.show(id))
  _ = ann.send(Server.invitations.accept(links.couple_code))
  Party { id, pat, ann, couple_code: links.couple_code, family_code: links.family_code }
}

pub fn play_wedding(scene: fn(Party)) { play_with_prices(() => scene(new_party())) }

// Ann and Bo's album costs 760. Cy's copy and Di's cost 220, with limits of 300 and 220.
pub data Family { party: Party, bo: TestClient, cy: TestClient, di: TestClient }

pub fn play_family(scene: fn(Family)) {
  play_wedding(party => {
    (bo, cy, di) = (party.relative("bo"), party.relative("cy"), party.relative("di"))
    _ = bo.send(Server.invitations.accept(party.couple_code))
    _ = party.pat.send(Server.billing.set_how_to_pay(Edit.of("", "Checks to Pat Lee Studio")))
    order_album(party.ann, party.id, 40)
    order_copy(cy, party.id, 300)
    order_copy(di, party.id, 220)
    scene(Family { party, bo, cy, di })
  })
}

// ## A wedding and its people

pub fn add_wedding(photographer: TestClient, names: Str) -> Text {
  date = time.Date.parse("2026-09-12") else never
  details = Details { names: CoupleNames.of(Text(names)) else never, date }
  photographer.send(Server.weddings.add(details))
}

pub fn delete_wedding(party: Party) {
  heading = party.pat.send(Server.weddings.heading(party.id))
  party.pat.send(Server.weddings.delete(Seen.of(heading)))
}

pub fn Party.relative(self, name: Str) -> TestClient {
  relative = joined(name)
  _ = relative.send(Server.invitations.accept(@family_code))
  relative
}

// For a name that isn't their mailbox's. The admin invites them, and they join the wedding.
pub fn Party.relative_called(self, name: Str, mailbox: Str) -> TestClient {
  (relative, _) = invited(mailbox, called: name)
  _ = relative.send(Server.invitations.accept(@family_code))
  relative
}

pub fn guest_named(photographer: TestClient, id: Str, name: Str) -> guest_list.Guest {
  people = photographer.send(Server.guest_list.show(id)).people
  people.first_where(guest => guest.name == name) else panic("they haven't joined")
}

pub fn remove_guest(party: Party, name: Str) {
  seen = Seen.of(guest_named(party.pat, party.id, name))
  party.pat.send(Server.guest_list.remove(party.id, seen))
}

pub fn history_of(reader: TestClient, id: Str) -> List<Text> {
  reader.send(Server.history.recent(id)).map(line => copy line.text)
}

// ## The price list

pub fn size_named(prices: PriceList, name: Str) -> Listed<AlbumSize> {
  prices.sizes.first_where(it => it.item.name == name) else panic("no such size")
}

pub fn cover_named(prices: PriceList, name: Str) -> Listed<Cover> {
  prices.covers.first_where(it => it.item.name == name) else panic("no such cover")
}

pub fn binding_named(prices: PriceList, size: Str, cover: Str) -> Binding {
  Binding { size: size_named(prices, size), cover: cover_named(prices, cover) }
}

// `change` is given the entry as it's listed now, and returns what to save in its place.
pub fn edit_size(photographer: TestClient, name: Str, change: fn(AlbumSize) -> AlbumSize) {
  Listed { id, item } = size_named(photographer.send(Server.prices.list()), name)
  _ = photographer.send(Server.catalog.change_size(id, Edit.of(item, change(item))))
}

pub fn edit_cover(photographer: TestClient, name: Str, change: fn(Cover) -> Cover) {
  Listed { id, item } = cover_named(photographer.send(Server.prices.list()), name)
  _ = photographer.send(Server.catalog.change_cover(id, Edit.of(item, change(item))))
}

pub fn remove_size(photographer: TestClient, name: Str) {
  size = size_named(photographer.send(Server.prices.list()), name)
  photographer.send(Server.catalog.remove_size(Seen.of(size)))
}

pub fn remove_cover(photographer: TestClient, name: Str) {
  cover = cover_named(photographer.send(Server.prices.list()), name)
  photographer.send(Server.catalog.remove_cover(Seen.of(cover)))
}

pub fn set_page_prices(photographer: TestClient, size: Str, main: Price, copies: Price) {
  edit_size(photographer, size, it => AlbumSize { ..it, page_price: main, copy_page_price: copies })
}

// What a studio might do to a size and a cover that someone has already ordered.
pub type ListChange = raise | lower | drop

pub fn change_list(photographer: TestClient, size: Str, cover: Str, change: ListChange) {
  if change is :drop {
    remove_size(photographer, size)
    return remove_cover(photographer, cover)
  }

  price: Price = if change is :raise { 99 } else { 1 }
  set_page_prices(photographer, size, price + 1, price)
  edit_cover(photographer, cover, it => Cover { ..it, price })
}

// ## Orders

// The call that the couple's page would send, if it were opened now.
pub fn saving_album(
  partner: TestClient,
  id: Str,
  pages: Pages,
  size: Str = "Classic",
  cover: Str = "Oat linen",
) -> calls.ExportCall<AlbumChoice?> {
  ours = partner.send(Server.albums.show(id))
  album = Album { binding: binding_named(ours.prices, size, cover), pages, title: "Our day" }
  Server.albums.save(id, album.binding, Edit.of(ours.choice, some(AlbumChoice(album))))
}

pub fn order_album(
  partner: TestClient,
  id: Str,
  pages: Pages,
  size: Str = "Classic",
  cover: Str = "Oat linen",
) {
  _ = partner.send(saving_album(partner, id, pages, size: size, cover: cover))
}

pub fn withdraw_album(partner: TestClient, id: Str) {
  partner.send(Server.albums.withdraw(id, Seen.of(partner.send(Server.albums.show(id)).revision)))
}

// The call that a relative's page would send, if it were opened now. Unless the size or the cover
// is given, the copy costs 40 and then 4.50 a page, which is 220 at 40 pages.
pub fn saving_copy(
  relative: TestClient,
  id: Str,
  limit: Limit,
  size: Str = "Keepsake",
  cover: Str = "Oat linen",
  quantity: Quantity = 1,
) -> calls.ExportCall<CopyChoice?> {
  mine = relative.send(Server.copies.show(id))
  order = CopyOrder { binding: binding_named(mine.prices, size, cover), quantity }
  chosen = CopyChoice(OwnCopy { order, limit })
  Server.copies.save(id, order.binding, Edit.of(mine.placed?.choice, some(chosen)))
}

pub fn order_copy(
  relative: TestClient,
  id: Str,
  limit: Limit,
  size: Str = "Keepsake",
  cover: Str = "Oat linen",
  quantity: Quantity = 1,
) {
  _ = relative.send(saving_copy(relative, id, limit, size: size, cover: cover, quantity: quantity))
}

pub fn placed_copy(relative: TestClient, id: Str) -> PlacedCopy {
  relative.send(Server.copies.show(id)).placed else panic("they have no copy")
}

pub fn canceling_copy(relative: TestClient, id: Str) -> calls.ExportCall<()> {
  Server.copies.cancel(id, Seen.of(placed_copy(relative, id).choice))
}

pub fn cancel_copy(relative: TestClient, id: Str) { relative.send(canceling_copy(relative, id)) }

// The album has 44 pages. Cy's copy is cleared at 238, and Di's is held, since its limit is 230.
pub fn with_a_hold(party: Party) -> (TestClient, TestClient) {
  (cy, di) = (party.relative("cy"), party.relative("di"))
  order_album(party.ann, party.id, 40)
  order_copy(cy, party.id, 238)
  order_copy(di, party.id, 230)
  order_album(party.ann, party.id, 44)
  (cy, di)
}

// The same, once Di has been emailed, so that the order can be sent.
pub fn with_an_asked_hold(party: Party) -> (TestClient, TestClient) {
  buyers = with_a_hold(party)
  wait(11m)
  buyers
}

// ## Printing

pub fn sheet_of(party: Party) -> Sheet {
  party.pat.send(Server.printing.sheet(party.id)) else panic("there's no album")
}

// Reviews the order as it stands, and returns the call that would then send it.
pub fn reviewed(party: Party) -> calls.ExportCall<()> {
  seen = Seen.of(sheet_of(party).batch)
  party.pat.send(Server.printing.review(party.id, seen))
  Server.printing.send(party.id, seen)
}

pub fn send_to_print(party: Party) { party.pat.send(reviewed(party)) }

// ## Bills

pub const the_couple = "The couple"

pub fn bill_named(photographer: TestClient, id: Str, name: Str) -> OpenBill {
  rows = photographer.send(Server.billing.list(id))
  row = rows.first_where(row => row.name == name) else panic("they have no bill")
  photographer.send(Server.billing.show(id, row.id))
}

pub fn open_bill(photographer: TestClient, id: Str, name: Str) -> BrowserTab {
  photographer.open_tab("/weddings/{id}/bills/{bill_named(photographer, id, name).row.id}")
}

pub fn own_bill_of(customer: TestClient, id: Str) -> MyBill {
  customer.send(Server.own_bill.show(id))
}

// The call that a photographer's page would send, if it were opened now.
pub fn recording(
  photographer: TestClient,
  id: Str,
  name: Str,
  kind: EntryKind,
  amount: Amount,
  note: Note = "",
) -> calls.ExportCall<()> {
  bill = bill_named(photographer, id, name)
  Server.billing.record(id, bill.row.id, Seen.of(Int(bill.entries.size)), kind, amount, note)
}

pub fn pay(photographer: TestClient, id: Str, name: Str, amount: Amount, note: Note = "") {
  photographer.send(recording(photographer, id, name, :payment, amount, note: note))
}

pub fn refund(photographer: TestClient, id: Str, name: Str, amount: Amount) {
  photographer.send(recording(photographer, id, name, :refund, amount))
}

pub fn balances(party: Party) -> List<Text> {
  party.pat.send(Server.billing.list(party.id)).map(row => row.balance.summary())
}

// What the list of weddings says is due, is to refund, and awaits handover.
pub fn totals(party: Party) -> (Money, Money, Int) {
  row = party.pat.send(Server.weddings.list()).first_where(row => row.id == party.id) else never
  (row.due, row.to_refund, row.awaiting)
}

// The couple pays 200 and Cy 100. The album then grows to 44 pages, and Di is asked about her hold.
pub fn pay_deposits_and_grow(party: Party) {
  pay(party.pat, party.id, the_couple, 200)
  pay(party.pat, party.id, "cy", 100)
  order_album(party.ann, party.id, 44)
  wait(11m)
}

// The couple then has 632 due and Cy has 138, and Di is left out.
pub fn print_with_deposits(party: Party) {
  pay_deposits_and_grow(party)
  send_to_print(party)
}

// ## Delivery and handover

// The call that a customer's page would send, if it were opened now.
pub fn choosing(customer: TestClient, id: Str, delivery: Delivery) -> calls.ExportCall<Delivery?> {
  Server.own_bill.choose_delivery(id, Edit.of(own_bill_of(customer, id).delivery, some(delivery)))
}

pub fn choose(customer: TestClient, id: Str, delivery: Delivery) {
  _ = customer.send(choosing(customer, id, delivery))
}

// These are the calls that Pat's page would send, if it were opened now.
pub fn collecting(party: Party, name: Str) -> calls.ExportCall<()> {
  Server.handover.mark_collected(party.id, bill_named(party.pat, party.id, name).row.id)
}

pub fn mailing(party: Party, name: Str, tracking: Tracking = "") -> calls.ExportCall<()> {
  row = bill_named(party.pat, party.id, name).row
  Server.handover.mark_mailed(party.id, row.id, Seen.of(row.delivery), tracking)
}

// ## Emails

pub fn mail_count(since: Checkpoint, name: Str) -> Int {
  since.outgoing_calls("MAIL {name}@example.com").size
}

pub fn last_mail(since: Checkpoint, name: Str) -> Text {
  copy last_as_reply(since.outgoing_calls("MAIL {name}@example.com")).body
}

// ## Requests that the page can't make

// Sends the call with `bad` written in place of `good`, and returns the status of the reply.
pub fn status_with<T: Owned>(
  client: TestClient,
  call: calls.ExportCall<T>,
  good: Str,
  bad: Str,
) -> Int {
  var request = client.new_call(call)
  expect request.body.contains(good)
  request.body = request.body.replace(good, bad)
  request.send().status()
}
