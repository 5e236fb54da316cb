// The store is in memory, and anyone with a link can join a wedding.
import calls { Seen }
import server/scenarios
import server/scenarios { TestClient, stored_rows, wait }
import ./albums
import ./copies
import ./helpers {
  Party, cancel_copy, choose, order_album, order_copy, play_wedding, withdraw_album,
}
import ./invitations

test "customers who keep changing their minds don't make the store grow" with scenarios {
  play_wedding(party => {
    cy = party.relative("cy")
    counts = List.filled_by(2, _ => {
      for _ in 0..5 { go_round(party, cy) }

      // Stet's own tables, such as the answers that it keeps for a day, have their own limits.
      stored_rows().count(row => not row.table.starts_with("kit_"))
    })

    expect counts[0] == counts[1]
  })
}

// Makes every change that a customer can make to a wedding, and ends with no orders.
fn go_round(party: Party, cy: TestClient) {
  Party { id, ann, family_code, .. } = party
  _ = cy.send(Server.invitations.accept(family_code))
  order_album(ann, id, 40)
  order_copy(cy, id, 220)
  order_album(ann, id, 44)
  for customer in [copy ann, copy cy] {
    choose(customer, id, :mail("12 Elm St"))
    choose(customer, id, :collect)
  }

  ann.send(Server.albums.set_finished(id, Seen.of(ann.send(Server.albums.show(id)).revision), true))
  wait(11m)
  cy.send(Server.copies.accept_price(id, Seen.of(238)))
  cancel_copy(cy, id)
  withdraw_album(ann, id)
}
