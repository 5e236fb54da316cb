// People acting at the same moment, on bad networks, and across a restart.
import tasks
import test_tabs
import server/scenarios
import server/scenarios { kill, start, wait }
import ./account { joined }
import ./helpers {
  canceling_copy, order_album, placed_copy, play_wedding, reviewed, saving_album, sheet_of,
  with_an_asked_hold,
}
import ./history
import ./invitations

with scenarios

test "if the couple adds pages as the order is sent, exactly one of the two happens" {
  play_wedding(party => {
    _ = with_an_asked_hold(party)
    (sending, adding) = (reviewed(party), saving_album(party.ann, party.id, 60))
    sender = each(0, 1)
    replies = tasks.map_index(2, i => {
      if i == sender { party.pat.post_call(sending) } else { party.ann.post_call(adding) }
    })

    is_sent = replies[sender].status() == 200
    expect replies.count(reply => reply.status() == 200) == 1
    sheet = sheet_of(party)
    expect (sheet.sent_at is not none) == is_sent
    expect sheet.batch.album.pages == (if is_sent { 44 } else { 60 })
  })
}

test "a copy that's canceled as the order is sent is either printed or canceled, never both" {
  play_wedding(party => {
    (cy, _) = with_an_asked_hold(party)
    sending = reviewed(party)
    canceling = canceling_copy(cy, party.id)
    sender = each(0, 1)
    replies = tasks.map_index(2, i => {
      if i == sender { party.pat.post_call(sending) } else { cy.post_call(canceling) }
    })

    expect replies.count(reply => reply.status() == 200) == 1
    expect sheet_of(party).batch.copies.size
      == (if replies[sender].status() == 200 { 1 } else { 0 })
  })
}

test "of three people who follow the couple's link at once, one gets the last place" {
  play_wedding(party => {
    people = ["bo", "cy", "di"].map(name => joined(name))
    accepting = Server.invitations.accept(party.couple_code)
    replies = tasks.map_index(people.size, i => people[i].post_call(accepting))
    expect replies.map(reply => reply.status()).sorted() == [200, 403, 403]
  })
}

test "an album is changed once, whatever the network does" with test_tabs {
  play_wedding(party => {
    order_album(party.ann, party.id, 40)
    tab = party.ann.open_tab("/weddings/{party.id}/album")
    tab.click("Two more pages")
    tab.set_network(each(:lost_request(1), :lost_reply(1), :repeat(5s)))
    tab.click("Save changes")
    wait(45s)
    changes = party.ann.send(Server.history.recent(party.id))
    expect changes.size == 2 and changes[0].text == "Added 2 pages, making 42."
    expect tab.value("Pages") == "42"
  })
}

test "a review and the holds outlast a restart, and a repeated send isn't refused" {
  play_wedding(party => {
    (_, di) = with_an_asked_hold(party)
    (sending, same_call) = (reviewed(party), party.pat.with_header("idempotency-key", "k1"))
    for _ in 0..2 {
      kill()
      start([])
      same_call.send(sending)
    }

    expect sheet_of(party).batch.total() == 1_070
    expect placed_copy(di, party.id).standing is :over_limit
  })
}
