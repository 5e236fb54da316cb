// A send waits until everyone on hold has been asked.
import calls { Edit, Seen }
import server/scenarios
import server/scenarios { TestClient, checkpoint, set_peer, wait }
import ./albums { AlbumChoice }
import ./copies
import ./helpers {
  Party, cancel_copy, last_mail, mail_count, order_album, play_wedding, reviewed, send_to_print,
  sheet_of, with_a_hold, withdraw_album,
}

with scenarios

test "a send is refused before a buyer on hold has been asked, and names her" {
  play_wedding(party => {
    _ = with_a_hold(party)
    expect send_to_print(party) fails e and e.message.contains("di (di@example.com)")
  })
}

fn dis_asking(party: Party) -> Asking? { sheet_of(party).held.first()?.asking }

// Whether a send is refused for Di's sake, and nobody else's.
fn is_kept_waiting(party: Party) -> Bool {
  send_to_print(party) catch e {
    expect e.message.ends_with("not asked yet: di (di@example.com).")
    return true
  }

  false
}

test "a refusal names each buyer who is on hold, whatever for, and nobody else" {
  play_wedding(party => {
    _ = with_a_hold(party)
    expect send_to_print(party) fails e and not e.message.contains("cy@")
    order_album(party.ann, party.id, 44, size: "Gallery")
    expect send_to_print(party) fails e
      and e.message.ends_with("not asked yet: cy (cy@example.com), di (di@example.com).")
  })
}

test "once her email has gone, the send works with no new review, and leaves her out" {
  play_wedding(party => {
    (cy, _) = with_a_hold(party)
    cancel_copy(cy, party.id)  // so that the album goes with no copy at all
    (sending, since) = (reviewed(party), checkpoint())
    expect party.pat.send(sending) fails e and e.message.contains("not asked yet")
    wait(11m)
    expect mail_count(since, "di") == 1
    party.pat.send(sending)
    expect sheet_of(party).sent_at is not none and sheet_of(party).batch.copies.is_empty()
  })
}

test "a buyer who accepts before she's asked keeps nobody waiting" {
  play_wedding(party => {
    (_, di) = with_a_hold(party)
    _ = reviewed(party)
    di.send(Server.copies.accept_price(party.id, Seen.of(238)))
    send_to_print(party)
    expect sheet_of(party).batch.copies.map(line => line.price) == [238, 238]
  })
}

test "a dead mailbox holds up a send for 24 hours, which a new cover doesn't start again" {
  play_wedding(party => {
    _ = with_a_hold(party)
    set_peer("smtp", :status(550))
    wait(23h)
    expect is_kept_waiting(party)
    order_album(party.ann, party.id, 44, cover: "Navy velvet")
    wait(59m)
    expect is_kept_waiting(party)
    wait(each(1m, 61m))
    expect dis_asking(party) == :unreachable and not is_kept_waiting(party)
  })
}

test "the 24 hours start again when a withdrawn album is ordered again" {
  play_wedding(party => {
    _ = with_a_hold(party)
    withdraw_album(party.ann, party.id)
    wait(25h)
    order_album(party.ann, party.id, 44)
    expect is_kept_waiting(party)
  })
}

test "an email doesn't count if the pages changed while the relay was taking it" {
  play_wedding(party => {
    (cy, _) = with_a_hold(party)
    cancel_copy(cy, party.id)  // since more pages would hold his too
    set_peer("smtp", :slow(8s))
    since = checkpoint()
    wait(10m + 3s)
    expect mail_count(since, "di") == 1 and is_kept_waiting(party)
    order_album(party.ann, party.id, 46)
    wait(5m)
    expect is_kept_waiting(party)
    wait(6m)
    expect mail_count(since, "di") == 2 and not is_kept_waiting(party)
  })
}

test "a new title leaves her asked, but a change of pages or shape doesn't, even if it's undone" {
  play_wedding(party => {
    _ = with_a_hold(party)
    since = checkpoint()
    wait(11m)
    (asked, ours) = (dis_asking(party), party.ann.send(Server.albums.show(party.id)))
    retitled = Edit.of(ours.choice, ours.choice.map(it => AlbumChoice { ..it, title: "Us" }))
    _ = party.ann.send(Server.albums.save(party.id, ours.album?.binding, retitled))
    expect asked is some(:asked(_)) and dis_asking(party) == asked
    wait(11m)
    expect mail_count(since, "di") == 1 and dis_asking(party) == asked

    order_album(party.ann, party.id, 40)
    wait(2m)
    order_album(party.ann, party.id, 44)
    expect dis_asking(party) == :not_yet and is_kept_waiting(party)
    wait(11m)
    expect mail_count(since, "di") == 2

    order_album(party.ann, party.id, 44, size: "Gallery")
    wait(11m)
    expect mail_count(since, "di") == 3 and last_mail(since, "di").contains("choose another size")
  })
}
