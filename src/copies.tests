import server/scenarios { TestClient }
import ../share/products { AlbumSize }
import ./account { joined }
import ./albums
import ./helpers {
  ListChange, cancel_copy, canceling_copy, change_list, delete_wedding, edit_size, order_album,
  order_copy, placed_copy, play_wedding, remove_guest, saving_copy, set_page_prices, withdraw_album,
}
import ./invitations

with scenarios

test "more pages hold just the copies that pass their limit, and fewer clear them again" {
  play_wedding(party => {
    (id, cy, di) = (party.id, party.relative("cy"), party.relative("di"))
    order_album(party.ann, id, 40)
    order_copy(cy, id, 237.99)
    order_copy(di, id, 238)
    order_album(party.ann, id, 44)
    expect placed_copy(cy, id).standing is :over_limit and placed_copy(di, id).standing is :cleared
    order_album(party.ann, id, 42)
    expect placed_copy(cy, id).standing is :cleared
  })
}

test "a new cover, size or price list asks nobody, but a new shape does" {
  play_wedding(party => {
    (id, cy) = (party.id, party.relative("cy"))
    order_album(party.ann, id, 40)
    order_copy(cy, id, 220)
    order_album(party.ann, id, 40, size: "Heirloom", cover: "Cognac leather")
    set_page_prices(party.pat, "Keepsake", 50, 40)
    expect placed_copy(cy, id).standing is :cleared

    stale = saving_copy(cy, id, 500)
    order_album(party.ann, id, 40, size: "Gallery")
    expect placed_copy(cy, id).standing is :wrong_shape
    expect cy.send(stale) fails e and e.message.contains("The album is landscape")
    order_copy(cy, id, 200, size: "Postcard")
    expect placed_copy(cy, id).standing is :cleared
  })
}

// Neither the size nor the cover is the couple's, which would be offered anyway.
test "a copy that's saved again keeps its prices, whatever has become of the price list" {
  play_wedding(party => {
    (id, cy) = (party.id, party.relative("cy"))
    order_album(party.ann, id, 40)
    order_copy(cy, id, 300, cover: "Navy velvet")
    change_list(party.pat, "Keepsake", "Navy velvet", each(ListChange.raise, :lower, :drop))
    order_copy(cy, id, 9_000, cover: "Navy velvet", quantity: 2)
    expect placed_copy(cy, id).order.price(40) == 540

    // A copy that has to change its size still keeps its cover.
    order_album(party.ann, id, 40, size: "Gallery")
    order_copy(cy, id, 9_000, size: "Postcard", cover: "Navy velvet")
    expect placed_copy(cy, id).order.price(40) == 250
  })
}

test "a size that has been given another shape is a new one, at its new price" {
  play_wedding(party => {
    (id, cy) = (party.id, party.relative("cy"))
    order_album(party.ann, id, 40)
    order_copy(cy, id, 300)
    edit_size(party.pat, "Keepsake", it => AlbumSize { ..it, width: 9, copy_page_price: 6 })
    expect placed_copy(cy, id).standing is :cleared

    order_album(party.ann, id, 40, size: "Gallery")
    order_copy(cy, id, 300)
    expect placed_copy(cy, id).order.price(40) == 280
  })
}

test "a copy just like the album stays cheaper after the price list has gone up" {
  play_wedding(party => {
    (id, cy) = (party.id, party.relative("cy"))
    order_album(party.ann, id, 40)
    set_page_prices(party.pat, "Classic", 50, 40)
    order_copy(cy, id, 5_000, size: "Classic")
    expect placed_copy(cy, id).order.price(40) == 360
  })
}

test "a limit that the couple has just outgrown is refused, with the new price" {
  play_wedding(party => {
    (id, cy) = (party.id, party.relative("cy"))
    order_album(party.ann, id, 40)
    saving = saving_copy(cy, id, 450, quantity: 2)
    order_album(party.ann, id, 42)
    expect cy.send(saving) fails e and e.message.contains("At 42 pages this costs $458.00")
  })
}

test "copies wait while there's no album, and none can be ordered" {
  play_wedding(party => {
    (id, cy, di) = (party.id, party.relative("cy"), party.relative("di"))
    order_album(party.ann, id, 40)
    order_copy(cy, id, 300)
    withdraw_album(party.ann, id)
    expect placed_copy(cy, id).standing is :no_album
    expect order_copy(di, id, 300) fails e and e.message.contains("nothing to copy")
    expect delete_wedding(party) fails e and e.message.contains("has an order")
    order_album(party.ann, id, 20)
    expect placed_copy(cy, id).standing is :cleared
  })
}

test "only a relative orders a copy, and they can't become the couple while they have one" {
  play_wedding(party => {
    cy = party.relative("cy")
    order_album(party.ann, party.id, 40)
    saving = saving_copy(cy, party.id, 300)
    expect party.ann.send(saving) fails e and e.kind is :forbidden
    expect joined("mal").send(saving) fails e and e.kind is :not_found
    _ = cy.send(saving)
    expect cy.send(Server.invitations.accept(party.couple_code)) fails e
      and e.message.contains("cancel your copy first")
  })
}

test "removing a relative cancels their copy" {
  play_wedding(party => {
    order_album(party.ann, party.id, 40)
    for name in ["cy", "di"] { order_copy(party.relative(name), party.id, 300) }
    expect party.ann.send(Server.albums.show(party.id)).buyers == ["cy", "di"]
    remove_guest(party, "cy")
    expect party.ann.send(Server.albums.show(party.id)).buyers == ["di"]
  })
}

test "accepting a price never lowers a limit" {
  play_wedding(party => {
    (id, cy) = (party.id, party.relative("cy"))
    order_album(party.ann, id, 40)
    order_copy(cy, id, 230)
    order_album(party.ann, id, 44)
    accepting = Server.copies.accept_price(id, Seen.of(238))

    // One screen still offers to accept $238 after Cy has named a higher limit on another.
    order_copy(cy, id, 500)
    cy.send(accepting)
    expect placed_copy(cy, id).choice.limit == 500
  })
}

test "a screen that's out of date can't cancel or change a copy" {
  play_wedding(party => {
    (id, cy) = (party.id, party.relative("cy"))
    order_album(party.ann, id, 40)
    order_copy(cy, id, 900)
    canceling = canceling_copy(cy, id)
    saving = saving_copy(cy, id, 300)
    match each("limit", "size", "cover", "quantity") {
      "limit" => order_copy(cy, id, 901)
      "size" => order_copy(cy, id, 900, size: "Classic")
      "cover" => order_copy(cy, id, 900, cover: "Navy velvet")
      else => order_copy(cy, id, 900, quantity: 2)
    }

    newer = placed_copy(cy, id)
    expect cy.send(canceling) fails e and e.code == "changed_elsewhere"
    expect cy.send(saving) fails e and e.code == "changed_elsewhere"
    expect placed_copy(cy, id) == newer

    cancel_copy(cy, id)
    expect cy.send(Server.copies.show(id)).placed is none
  })
}

test "a price can't be accepted once the album has changed to a shape that the copy doesn't have" {
  play_wedding(party => {
    (id, cy) = (party.id, party.relative("cy"))
    order_album(party.ann, id, 40)
    order_copy(cy, id, 230)
    order_album(party.ann, id, 44)
    accepting = Server.copies.accept_price(id, Seen.of(238))
    order_album(party.ann, id, 44, size: "Gallery")
    expect cy.send(accepting) fails e and e.message.contains("The album is now landscape")
    expect placed_copy(cy, id).choice.limit == 230
  })
}

test "a copy isn't ordered in a size that has been changed since its buyer saw it" {
  play_wedding(party => {
    cy = party.relative("cy")
    order_album(party.ann, party.id, 40)
    saving = saving_copy(cy, party.id, 900)
    edit_size(party.pat, "Keepsake", size => {
      AlbumSize { ..size, width: 3, height: 3, copy_page_price: 11 }
    })

    expect cy.send(saving) fails e
      and e.message.contains("3 × 3 in")
      and e.message.contains("now costs $480.00")
  })
}
