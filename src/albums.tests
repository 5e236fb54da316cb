import server/scenarios { TestClient }
import ./account { joined }
import ./catalog { ListChange, change_list }
import ./invitations { play_wedding }
import ./prices
import ./weddings
import ./home

with scenarios

// Finds a size and a cover by their names.
pub fn binding_named(prices: PriceList, size: Str, cover: Str) -> Binding {
  Binding {
    size: prices.sizes.first_where(it => it.item.name == size) else panic("no such size"),
    cover: prices.covers.first_where(it => it.item.name == cover) else panic("no such cover"),
  }
}

// The call that the couple's page would send, if it were opened now.
pub fn saving_album(
  partner: TestClient,
  id: Str,
  pages: Pages,
  size: Str = "Classic",
  cover: Str = "Oat linen",
) -> calls.ExportCall<AlbumChoice?> {
  ours = partner.send(Server.albums.show(id))
  album = Album { binding: binding_named(ours.prices, size, cover), pages, title: "Our day" }
  Server.albums.save(id, album.binding, Edit.of(ours.choice, some(AlbumChoice(album))))
}

pub fn order_album(
  partner: TestClient,
  id: Str,
  pages: Pages,
  size: Str = "Classic",
  cover: Str = "Oat linen",
) {
  _ = partner.send(saving_album(partner, id, pages, size: size, cover: cover))
}

pub fn withdraw_album(partner: TestClient, id: Str) {
  partner.send(Server.albums.withdraw(id, Seen.of(partner.send(Server.albums.show(id)).revision)))
}

pub fn set_page_prices(
  photographer: TestClient,
  size_name: Str,
  main: products.Price,
  copies: products.Price,
) {
  size = binding_named(photographer.send(Server.prices.list()), size_name, "Oat linen").size
  changed = products.AlbumSize { ..size.item, page_price: main, copy_page_price: copies }
  _ = photographer.send(Server.catalog.change_size(size.id, Edit.of(size.item, changed)))
}

test "an album keeps its prices when the list changes, or drops its size" {
  play_wedding(party => {
    order_album(party.ann, party.id, 40)
    set_page_prices(party.pat, "Classic", 30, 20)
    order_album(party.ann, party.id, 42)
    expect party.ann.send(Server.albums.show(party.id)).album?.price() == some(796)

    size = binding_named(party.pat.send(Server.prices.list()), "Classic", "Oat linen").size
    party.pat.send(Server.catalog.remove_size(Seen.of(size)))
    order_album(party.ann, party.id, 44)
    expect party.ann.send(Server.albums.show(party.id)).album?.price() == some(832)
  })
}

test "an album that's saved again keeps its cover's price too" {
  play_wedding(party => {
    order_album(party.ann, party.id, 40)
    binding = binding_named(party.pat.send(Server.prices.list()), "Classic", "Oat linen")
    change_list(party.pat, binding, each(ListChange.raise, :lower, :drop))
    order_album(party.ann, party.id, 40, size: "Heirloom")
    expect party.ann.send(Server.albums.show(party.id)).album?.price() == some(920)
  })
}

test "an album isn't ordered at a price that the couple didn't see" {
  play_wedding(party => {
    saving = saving_album(party.ann, party.id, 40)
    set_page_prices(party.pat, "Classic", 20, 8)
    expect party.ann.send(saving) fails e and e.message.contains("now costs $840.00")
  })
}

test "one partner's old screen doesn't undo the other's change" {
  play_wedding(party => {
    bo = joined("bo")
    _ = bo.send(Server.invitations.accept(party.couple_code))
    late = saving_album(bo, party.id, 20)
    order_album(party.ann, party.id, 40)
    expect bo.send(late) fails e and e.code == "changed_elsewhere"
    expect bo.send(Server.albums.withdraw(party.id, Seen.of(0))) fails e
      and e.code == "changed_elsewhere"
  })
}

test "only a real change takes back the couple's word that they've finished" {
  play_wedding(party => {
    order_album(party.ann, party.id, 40)
    party.ann.send(Server.albums.set_finished(party.id, Seen.of(1), true))
    order_album(party.ann, party.id, 40)
    expect party.ann.send(Server.albums.show(party.id)).is_finished
    order_album(party.ann, party.id, 42)
    expect not party.ann.send(Server.albums.show(party.id)).is_finished
  })
}

test "the couple can't say that they've finished an album that they haven't seen" {
  play_wedding(party => {
    order_album(party.ann, party.id, 40)
    finishing = Server.albums.set_finished(party.id, Seen.of(1), true)
    order_album(party.ann, party.id, 42)
    expect party.ann.send(finishing) fails e and e.code == "changed_elsewhere"
  })
}

test "nobody but the couple can open or change the album" {
  play_wedding(party => {
    saving = saving_album(party.ann, party.id, 40)
    for other in [party.relative("cy"), joined("mal"), copy party.pat] {
      expect other.send(saving) fails e and e.kind is :forbidden | :not_found
      expect other.send(Server.albums.show(party.id)) fails e and e.kind is :forbidden | :not_found
    }
  })
}

test "a wedding can't be deleted while it has an album" {
  play_wedding(party => {
    order_album(party.ann, party.id, 40)
    deleting = Server.weddings.delete(Seen.of(party.pat.send(Server.weddings.heading(party.id))))
    expect party.pat.send(deleting) fails e and e.message.contains("has an order")
    withdraw_album(party.ann, party.id)
    party.pat.send(deleting)
    expect party.ann.send(Server.home.my_weddings()).is_empty()
  })
}
