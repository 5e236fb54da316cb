import calls { Edit, Seen }
import server/scenarios
import server/scenarios { Reply, TestClient, anonymous, checkpoint, wait }
import server/two_worlds
import ./account { joined }
import ./albums
import ./billing
import ./helpers {
  Party, bill_named, choose, choosing, mailing, new_party, order_album, order_copy, party_of, pay,
  play_wedding, play_with_prices, reviewed, saving_copy, send_to_print, sheet_of, withdraw_album,
}
import ./invitations
import ./reset { follow_a_reset_link }

// In one world Cy's copy is held, Cy is emailed, and the copy is left out. In the other it's
// printed. At the end the outsiders try every call, and no reply may differ between the worlds.
test "neither the couple nor another relative can tell what a limit is" with scenarios {
  set_time_limit(20m)
  is_printed = each(false, true)
  two_worlds.run(play_with_prices, worlds => {
    party = new_party()
    (id, cy, di) = (party.id, party.relative("cy"), party.relative("di"))
    order_album(party.ann, id, 40)
    outsiders = [copy party.ann, copy di, anonymous()]
    _ = worlds.secretly_either(
      owner: cy,
      outsiders: outsiders,
      () => cy.post_call(saving_copy(cy, id, 230)),
      () => cy.post_call(saving_copy(cy, id, 900)),
    )

    _ = di.send(saving_copy(di, id, 500))
    withdraw_album(party.ann, id)
    order_album(party.ann, id, 60)
    party.ann.send(Server.albums.set_finished(id, Seen.of(3), true))
    wait(11m)
    if is_printed { send_to_print(party) }
    ask_for_cys_bill(party, outsiders)
    for i, outsider in outsiders { follow_a_reset_link(outsider, "ed{i}") }
  })
}

// A photographer is told which copies are cleared, so that's the same in both worlds. At 60 pages a
// copy costs 310, which clears Cy's and holds Di's. One wedding is printed, and one is only
// reviewed.
test "a photographer can't tell a limit from another that clears or holds the same copy"
    with scenarios {
  set_time_limit(20m)
  two_worlds.run(play_with_prices, worlds => {
    printed = new_party()
    parties = [copy printed, party_of(printed.pat, printed.ann)]
    (cy, di) = (joined("cy"), joined("di"))
    for party in parties {
      for buyer in [copy cy, copy di] {
        _ = buyer.send(Server.invitations.accept(party.family_code))
      }

      order_album(party.ann, party.id, 40)
    }

    _ = worlds.secretly_either(
      owner: cy,
      outsiders: [copy printed.pat],
      () => name_limits(parties, [(copy cy, 310), (copy di, 220)]),
      () => name_limits(parties, [(copy cy, 9_000), (copy di, 309.99)]),
    )

    for party in parties { order_album(party.ann, party.id, 60) }
    wait(11m)
    _ = reviewed(parties[1])
    send_to_print(printed)
    expect sheet_of(printed).batch.copies.size == 1 and sheet_of(printed).held.size == 1
    for party in parties { ask_for_cys_bill(party, [copy party.pat]) }
    _ = printed.pat.send(Server.billing.set_how_to_pay(Edit.of("", "Cash")))
    follow_a_reset_link(printed.pat, "ed")
  })
}

// The test can't guess a bill's id by itself.
fn ask_for_cys_bill(party: Party, outsiders: [TestClient]) {
  asking = Server.billing.show(party.id, bill_named(party.pat, party.id, "cy").row.id)
  for outsider in outsiders { _ = outsider.post_call(asking) }
}

// Each buyer orders a copy in each wedding. This returns the last reply.
fn name_limits(parties: [Party], limits: [(TestClient, Limit)]) -> Reply {
  var replies = List<Reply>()
  for party in parties {
    for (buyer, limit) in limits {
      replies.push(buyer.post_call(saving_copy(buyer, party.id, limit)))
    }
  }

  replies.pop() else panic("there's a buyer")
}

test "a limit is in no email, and not in the log" with scenarios {
  play_wedding(party => {
    (id, cy, since) = (party.id, party.relative("cy"), checkpoint())
    order_album(party.ann, id, 40)
    expect order_copy(cy, id, 211.37) fails e and e.message.contains("over that limit")
    order_copy(cy, id, 231.79)
    order_album(party.ann, id, 44)
    wait(11m)
    send_to_print(party)
    wait(1m)
    expect since.places_reached("211.37") == [] and since.places_reached("231.79") == []

    // The price that tells of a hold goes to its buyer alone.
    expect since.places_reached("238.00") == [:mail("cy@example.com")]
  })
}

// In one world Cy pays, gives an address, and is mailed his book. In the other he does nothing.
test "neither the couple nor another relative can tell anything about a bill or a delivery"
    with scenarios {
  set_time_limit(20m)
  is_printed = each(false, true)
  two_worlds.run(play_with_prices, worlds => {
    party = new_party()
    (id, cy, di) = (party.id, party.relative("cy"), party.relative("di"))
    order_album(party.ann, id, 40)
    for buyer in [copy cy, copy di] { order_copy(buyer, id, 300) }
    sending = reviewed(party)
    if is_printed { party.pat.send(sending) }
    outsiders = [copy party.ann, copy di, anonymous()]
    _ = worlds.secretly(owner: cy, outsiders: outsiders, () => {
      pay(party.pat, id, "cy", 220, note: "Check 1041")
      reply = cy.post_call(choosing(cy, id, :mail("12 Elm St")))
      if is_printed { party.pat.send(mailing(party, "cy", tracking: "9400 1000")) }
      reply
    })

    pay(party.pat, id, "di", 50)
    for customer in [copy party.ann, copy di] { choose(customer, id, :collect) }
    ask_for_cys_bill(party, outsiders)
    _ = party.ann.post_call(Server.albums.set_finished(id, Seen.of(1), true))
    _ = party.ann.post_call(Server.albums.withdraw(id, Seen.of(1)))
    for i, outsider in outsiders { follow_a_reset_link(outsider, "ed{i}") }
  })
}
