// What a copy pays for a size or a cover that it shares with the album.
import server/scenarios
import server/scenarios { TestClient, checkpoint, wait }
import ../share/products { Cover, Money }
import ./albums
import ./catalog
import ./helpers {
  Party, mail_count, order_album, order_copy, placed_copy, play_wedding, remove_cover,
  set_page_prices,
}

with scenarios

// The album's price, and then the copy's.
fn prices_paid(party: Party, relative: TestClient) -> (Money, Money) {
  album = party.ann.send(Server.albums.show(party.id)).album else panic("there's no album")
  (album.price(), placed_copy(relative, party.id).order.price(album.pages))
}

test "a copy gets a price cut when the couple moves to its size, and keeps it" {
  play_wedding(party => {
    (id, cy) = (party.id, party.relative("cy"))
    order_album(party.ann, id, 40, size: "Heirloom")
    order_copy(cy, id, 360, size: "Classic")
    since = checkpoint()
    set_page_prices(party.pat, "Classic", 7, 3)
    expect prices_paid(party, cy) == (920, 360)
    order_album(party.ann, id, 40)
    expect prices_paid(party, cy) == (320, 160)
    expect placed_copy(cy, id).choice.limit == 360

    wait(11m)
    set_page_prices(party.pat, "Classic", 18, 8)
    order_album(party.ann, id, 40, size: "Heirloom")
    expect prices_paid(party, cy) == (920, 160)
    order_copy(cy, id, 400, size: "Classic")
    expect prices_paid(party, cy) == (920, 160)
    wait(11m)
    expect mail_count(since, "cy") == 0
  })
}

test "a cover that's removed and added again is the same cover" {
  play_wedding(party => {
    (id, cy) = (party.id, party.relative("cy"))
    order_album(party.ann, id, 10)
    order_copy(cy, id, 220, size: "Classic", cover: "Cognac leather")
    remove_cover(party.pat, "Cognac leather")
    cheaper = Cover { name: "Cognac leather", color: :cognac, price: 20 }
    party.pat.send(Server.catalog.add_cover(cheaper))
    expect prices_paid(party, cy) == (220, 220)
    order_album(party.ann, id, 10, cover: "Cognac leather")
    expect prices_paid(party, cy) == (200, 100)
  })
}

test "a newcomer to the couple's size pays the lower of its price then and today's" {
  play_wedding(party => {
    (id, cy, di) = (party.id, party.relative("cy"), party.relative("di"))
    order_album(party.ann, id, 40)
    set_page_prices(party.pat, "Classic", 7, 3)
    order_copy(di, id, 900, size: "Classic")
    expect prices_paid(party, di) == (760, 160)
    set_page_prices(party.pat, "Classic", 50, 40)
    order_copy(cy, id, 900, size: "Classic")
    expect prices_paid(party, cy) == (760, 360) and prices_paid(party, di) == (760, 160)
  })
}
