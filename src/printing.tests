import server/scenarios { TestClient, wait }
import ./albums
import ./copies
import ./helpers {
  cancel_copy, order_album, order_copy, party_of, play_wedding, remove_guest, reviewed,
  send_to_print, sheet_of, with_a_hold, with_an_asked_hold, withdraw_album,
}
import ./invitations
import ./people { invited }

with scenarios

test "the album and its cleared copies are sent together, once, and a held one is left out" {
  play_wedding(party => {
    _ = with_an_asked_hold(party)
    sending = reviewed(party)
    party.pat.send(sending)
    sent = sheet_of(party)
    expect sent.sent_at is not none and sent.batch.copies.map(line => line.price) == [238]
    expect sent.batch.total() == 1_070
    expect party.pat.send(sending) fails e and e.message.contains("already gone to print")
  })
}

test "a print order is refused if the page count changed after the review, even back again" {
  play_wedding(party => {
    order_album(party.ann, party.id, 40)
    unreviewed = Server.printing.send(party.id, Seen.of(sheet_of(party).batch))
    expect party.pat.send(unreviewed) fails e and e.message.contains("Review this order")

    sending = reviewed(party)
    order_album(party.ann, party.id, 44)
    expect party.pat.send(sending) fails e and e.message.contains("changed from 40 to 44")
    order_album(party.ann, party.id, 40)
    fresh = Server.printing.send(party.id, Seen.of(sheet_of(party).batch))
    expect party.pat.send(fresh) fails e and e.message.contains("changed the album")
    send_to_print(party)
  })
}

test "a review is spoiled by a change to the cleared copies, but not by one to a limit alone" {
  play_wedding(party => {
    (cy, di) = with_a_hold(party)
    sending = reviewed(party)
    order_copy(cy, party.id, 900)
    expect sheet_of(party).review is :current
    order_copy(di, party.id, 238)
    expect party.pat.send(sending) fails e and e.message.contains("cleared copies changed")
  })
}

test "a colleague's newer review doesn't let an old screen review or send" {
  play_wedding(party => {
    (sam, _) = invited("sam", :staff)
    order_album(party.ann, party.id, 40)
    old_screen = Seen.of(sheet_of(party).batch)
    order_album(party.ann, party.id, 60)
    _ = reviewed(party)
    expect sam.send(Server.printing.send(party.id, old_screen)) fails e
      and e.code == "changed_elsewhere"
    expect sam.send(Server.printing.review(party.id, old_screen)) fails e
      and e.code == "changed_elsewhere"
  })
}

test "copies can't be sent once the album is withdrawn, and customers can't send anything" {
  play_wedding(party => {
    (cy, _) = with_a_hold(party)
    sending = reviewed(party)
    expect party.ann.send(sending) fails e and e.kind is :forbidden
    expect cy.send(sending) fails e and e.kind is :forbidden
    withdraw_album(party.ann, party.id)
    expect party.pat.send(sending) fails e and e.message.contains("nothing can be printed")
  })
}

test "a disabled account's copy still goes to print" {
  play_wedding(party => {
    (cy, cy_id) = invited("cy")
    _ = cy.send(Server.invitations.accept(party.family_code))
    order_album(party.ann, party.id, 40)
    order_copy(cy, party.id, 220)
    party.pat.send(Server.people.set_disabled(cy_id, true))
    send_to_print(party)
    expect sheet_of(party).batch.copies.map(line => (copy line.buyer_id, line.price))
      == [(cy_id, 220)]
  })
}

// One wedding's rows are next to the other's, and the same people are in both.
test "two weddings' copies, limits and print orders are kept apart" {
  play_wedding(first => {
    (cy, di) = with_an_asked_hold(first)
    second = party_of(first.pat, first.ann)
    _ = di.send(Server.invitations.accept(second.family_code))
    order_album(second.ann, second.id, 60)
    order_copy(di, second.id, 900)
    expect cy.send(Server.copies.show(second.id)) fails e and e.kind is :not_found
    expect second.ann.send(Server.albums.show(second.id)).buyers == ["di"]

    send_to_print(first)
    order_album(second.ann, second.id, 62)
    send_to_print(second)
    expect sheet_of(first).batch.copies.map(line => line.price) == [238]
    expect sheet_of(second).batch.copies.map(line => line.price) == [319]
  })
}

fn is_too_late(attempt: fn() fails calls.CallError) -> Bool {
  attempt() catch e { return e.message.contains("has gone to print") }
  false
}

test "nobody can change an order after it has gone to print" {
  play_wedding(party => {
    ((cy, di), id) = (with_an_asked_hold(party), party.id)
    send_to_print(party)
    expect is_too_late(() => order_album(party.ann, id, 46))
    expect is_too_late(() => withdraw_album(party.ann, id))
    expect is_too_late(() => cancel_copy(cy, id))
    expect is_too_late(() => di.send(Server.copies.accept_price(id, Seen.of(238))))
    expect is_too_late(() => order_copy(party.relative("ed"), id, 500))
    expect is_too_late(() => remove_guest(party, "cy"))
  })
}
