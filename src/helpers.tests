// The helpers that scenes share. Look here before you write one, and put it here as soon as a
// second file needs it. Only those for accounts are elsewhere, where `stet doc WEB` says they are:
// `joined` and `signed_in` in account.tests, and `invited` in people.tests.
//
// A helper such as `saving_album` only returns a call, so that a test can send it later, or as
// someone else. One such as `order_album` makes the call at once.
import calls { Edit, Seen }
import time
import server/scenarios { Checkpoint, TestClient, last_as_reply, wait }
import ../share/orders { Album, Binding, CopyOrder, Limit, Pages, Quantity }
import ../share/products { AlbumSize, Cover, Price, PriceList }
import ./access { OwnCopy }
import ./account { joined, signed_in }
import ./albums { AlbumChoice }
import ./catalog
import ./copies { CopyChoice, PlacedCopy }
import ./guest_list
import ./history
import ./invitations
import ./main { play }
import ./prices
import ./printing { Sheet }
import ./state { CoupleNames }
import ./weddings { Details }

// ## Starting a scene

// Runs a scene in a studio that has the typical price list.
pub fn play_with_prices(scene: fn()) {
  play(() => {
    signed_in("admin").send(Server.catalog.add_typical())
    scene()
  })
}

// Ann and Bo's wedding, with Pat as its photographer. Of the couple, only Ann has joined.
pub data Party { id: Text, pat: TestClient, ann: TestClient, couple_code: Text, family_code: Text }

pub fn new_party() -> Party { party_of(signed_in("admin"), joined("ann")) }

pub fn party_of(pat: TestClient, ann: TestClient) -> Party {
  id = add_wedding(pat, "Ann & Bo")
  links = pat.send(Server.guest_list.show(id))
  _ = ann.send(Server.invitations.accept(links.couple_code))
  Party { id, pat, ann, couple_code: links.couple_code, family_code: links.family_code }
}

pub fn play_wedding(scene: fn(Party)) { play_with_prices(() => scene(new_party())) }

// ## A wedding and its people

pub fn add_wedding(photographer: TestClient, names: Str) -> Text {
  date = time.Date.parse("2026-09-12") else never
  details = Details { names: CoupleNames.of(Text(names)) else never, date }
  photographer.send(Server.weddings.add(details))
}

pub fn delete_wedding(party: Party) {
  heading = party.pat.send(Server.weddings.heading(party.id))
  party.pat.send(Server.weddings.delete(Seen.of(heading)))
}

pub fn Party.relative(self, name: Str) -> TestClient {
  relative = joined(name)
  _ = relative.send(Server.invitations.accept(@family_code))
  relative
}

pub fn guest_named(photographer: TestClient, id: Str, name: Str) -> guest_list.Guest {
  people = photographer.send(Server.guest_list.show(id)).people
  people.first_where(guest => guest.name == name) else panic("they haven't joined")
}

pub fn remove_guest(party: Party, name: Str) {
  seen = Seen.of(guest_named(party.pat, party.id, name))
  party.pat.send(Server.guest_list.remove(party.id, seen))
}

pub fn history_of(reader: TestClient, id: Str) -> List<Text> {
  reader.send(Server.history.recent(id)).map(line => copy line.text)
}

// ## The price list

// Finds a size and a cover by their names.
pub fn binding_named(prices: PriceList, size: Str, cover: Str) -> Binding {
  Binding {
    size: prices.sizes.first_where(it => it.item.name == size) else panic("no such size"),
    cover: prices.covers.first_where(it => it.item.name == cover) else panic("no such cover"),
  }
}

pub fn edit_cover(photographer: TestClient, name: Str, changed: Cover) {
  covers = photographer.send(Server.prices.list()).covers
  cover = covers.first_where(it => it.item.name == name) else panic("no such cover")
  _ = photographer.send(Server.catalog.change_cover(cover.id, Edit.of(cover.item, changed)))
}

pub fn set_page_prices(photographer: TestClient, size_name: Str, main: Price, copies: Price) {
  size = binding_named(photographer.send(Server.prices.list()), size_name, "Oat linen").size
  changed = AlbumSize { ..size.item, page_price: main, copy_page_price: copies }
  _ = photographer.send(Server.catalog.change_size(size.id, Edit.of(size.item, changed)))
}

// What a studio might do to a size and a cover that someone has already ordered.
pub type ListChange = raise | lower | drop

pub fn change_list(photographer: TestClient, binding: Binding, change: ListChange) {
  Binding { size, cover } = binding
  if change is :drop {
    photographer.send(Server.catalog.remove_size(Seen.of(size)))
    photographer.send(Server.catalog.remove_cover(Seen.of(cover)))
    return
  }

  price: Price = if change is :raise { 99 } else { 1 }
  new_size = AlbumSize { ..size.item, page_price: price + 1, copy_page_price: price }
  _ = photographer.send(Server.catalog.change_size(size.id, Edit.of(size.item, new_size)))
  new_cover = Cover { ..cover.item, price }
  _ = photographer.send(Server.catalog.change_cover(cover.id, Edit.of(cover.item, new_cover)))
}

// ## Orders

// The call that the couple's page would send, if it were opened now.
pub fn saving_album(
  partner: TestClient,
  id: Str,
  pages: Pages,
  size: Str = "Classic",
  cover: Str = "Oat linen",
) -> calls.ExportCall<AlbumChoice?> {
  ours = partner.send(Server.albums.show(id))
  album = Album { binding: binding_named(ours.prices, size, cover), pages, title: "Our day" }
  Server.albums.save(id, album.binding, Edit.of(ours.choice, some(AlbumChoice(album))))
}

pub fn order_album(
  partner: TestClient,
  id: Str,
  pages: Pages,
  size: Str = "Classic",
  cover: Str = "Oat linen",
) {
  _ = partner.send(saving_album(partner, id, pages, size: size, cover: cover))
}

pub fn withdraw_album(partner: TestClient, id: Str) {
  partner.send(Server.albums.withdraw(id, Seen.of(partner.send(Server.albums.show(id)).revision)))
}

// The call that a relative's page would send, if it were opened now. Unless the size or the cover
// is given, the copy costs 40 and then 4.50 a page, which is 220 at 40 pages.
pub fn saving_copy(
  relative: TestClient,
  id: Str,
  limit: Limit,
  size: Str = "Keepsake",
  cover: Str = "Oat linen",
  quantity: Quantity = 1,
) -> calls.ExportCall<CopyChoice?> {
  mine = relative.send(Server.copies.show(id))
  order = CopyOrder { binding: binding_named(mine.prices, size, cover), quantity }
  chosen = CopyChoice(OwnCopy { order, limit })
  Server.copies.save(id, order.binding, Edit.of(mine.placed?.choice, some(chosen)))
}

pub fn order_copy(
  relative: TestClient,
  id: Str,
  limit: Limit,
  size: Str = "Keepsake",
  cover: Str = "Oat linen",
  quantity: Quantity = 1,
) {
  _ = relative.send(saving_copy(relative, id, limit, size: size, cover: cover, quantity: quantity))
}

pub fn placed_copy(relative: TestClient, id: Str) -> PlacedCopy {
  relative.send(Server.copies.show(id)).placed else panic("they have no copy")
}

pub fn cancel_copy(relative: TestClient, id: Str) {
  relative.send(Server.copies.cancel(id, Seen.of(placed_copy(relative, id).choice)))
}

// The album has 44 pages. Cy's copy is cleared at 238, and Di's is held, since its limit is 230.
pub fn with_a_hold(party: Party) -> (TestClient, TestClient) {
  (cy, di) = (party.relative("cy"), party.relative("di"))
  order_album(party.ann, party.id, 40)
  order_copy(cy, party.id, 238)
  order_copy(di, party.id, 230)
  order_album(party.ann, party.id, 44)
  (cy, di)
}

// The same, once Di has been emailed, so that the order can be sent.
pub fn with_an_asked_hold(party: Party) -> (TestClient, TestClient) {
  buyers = with_a_hold(party)
  wait(11m)
  buyers
}

// ## Printing

pub fn sheet_of(party: Party) -> Sheet {
  party.pat.send(Server.printing.sheet(party.id)) else panic("there's no album")
}

// Reviews the order as it stands, and returns the call that would then send it.
pub fn reviewed(party: Party) -> calls.ExportCall<()> {
  seen = Seen.of(sheet_of(party).batch)
  party.pat.send(Server.printing.review(party.id, seen))
  Server.printing.send(party.id, seen)
}

// ## Emails

pub fn mail_count(since: Checkpoint, name: Str) -> Int {
  since.outgoing_calls("MAIL {name}@example.com").size
}

pub fn last_mail(since: Checkpoint, name: Str) -> Text {
  copy last_as_reply(since.outgoing_calls("MAIL {name}@example.com")).body
}
