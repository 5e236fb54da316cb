import server/scenarios { TestClient }
import ./account { joined }
import ./helpers {
  ListChange, change_list, delete_wedding, order_album, play_wedding, remove_size, saving_album,
  set_page_prices, withdraw_album,
}
import ./home
import ./invitations

with scenarios

test "an album keeps its prices when the list changes, or drops its size" {
  play_wedding(party => {
    order_album(party.ann, party.id, 40)
    set_page_prices(party.pat, "Classic", 30, 20)
    order_album(party.ann, party.id, 42)
    expect party.ann.send(Server.albums.show(party.id)).album?.price() == some(796)

    remove_size(party.pat, "Classic")
    order_album(party.ann, party.id, 44)
    expect party.ann.send(Server.albums.show(party.id)).album?.price() == some(832)
  })
}

test "an album that's saved again keeps its cover's price too" {
  play_wedding(party => {
    order_album(party.ann, party.id, 40)
    change_list(party.pat, "Classic", "Oat linen", each(ListChange.raise, :lower, :drop))
    order_album(party.ann, party.id, 40, size: "Heirloom")
    expect party.ann.send(Server.albums.show(party.id)).album?.price() == some(920)
  })
}

test "an album isn't ordered at a price that the couple didn't see" {
  play_wedding(party => {
    saving = saving_album(party.ann, party.id, 40)
    set_page_prices(party.pat, "Classic", 20, 8)
    expect party.ann.send(saving) fails e and e.message.contains("now costs $840.00")
  })
}

test "one partner's old screen doesn't undo the other's change" {
  play_wedding(party => {
    bo = joined("bo")
    _ = bo.send(Server.invitations.accept(party.couple_code))
    late = saving_album(bo, party.id, 20)
    order_album(party.ann, party.id, 40)
    expect bo.send(late) fails e and e.code == "changed_elsewhere"
    expect bo.send(Server.albums.withdraw(party.id, Seen.of(0))) fails e
      and e.code == "changed_elsewhere"
  })
}

test "only a real change takes back the couple's word that they've finished" {
  play_wedding(party => {
    order_album(party.ann, party.id, 40)
    party.ann.send(Server.albums.set_finished(party.id, Seen.of(1), true))
    order_album(party.ann, party.id, 40)
    expect party.ann.send(Server.albums.show(party.id)).is_finished
    order_album(party.ann, party.id, 42)
    expect not party.ann.send(Server.albums.show(party.id)).is_finished
  })
}

test "the couple can't say that they've finished an album that they haven't seen" {
  play_wedding(party => {
    order_album(party.ann, party.id, 40)
    finishing = Server.albums.set_finished(party.id, Seen.of(1), true)
    order_album(party.ann, party.id, 42)
    expect party.ann.send(finishing) fails e and e.code == "changed_elsewhere"
  })
}

test "nobody but the couple can open or change the album" {
  play_wedding(party => {
    saving = saving_album(party.ann, party.id, 40)
    for other in [party.relative("cy"), joined("mal"), copy party.pat] {
      expect other.send(saving) fails e and e.kind is :forbidden | :not_found
      expect other.send(Server.albums.show(party.id)) fails e and e.kind is :forbidden | :not_found
    }
  })
}

test "a wedding can't be deleted while it has an album" {
  play_wedding(party => {
    order_album(party.ann, party.id, 40)
    expect delete_wedding(party) fails e and e.message.contains("has an order")
    withdraw_album(party.ann, party.id)
    delete_wedding(party)
    expect party.ann.send(Server.home.my_weddings()).is_empty()
  })
}
