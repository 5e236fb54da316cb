import calls { Seen }
import server/scenarios { PeerResponse, checkpoint, kill, set_peer, start, wait }
import ./copies
import ./helpers {
  last_mail, mail_count, order_album, placed_copy, play_family, play_wedding, send_to_print,
  set_page_prices, with_a_hold, with_an_asked_hold, withdraw_album,
}

with scenarios

// How many notices a change has queued for someone. It's here since the queue is private.
pub fn queued_for(tx: Tx, user_id: Str) -> Int { Notices {}.count_for(tx, user_id) }

test "only a relative whose copy is held is asked, once, even across a restart" {
  play_wedding(party => {
    _ = with_a_hold(party)
    since = checkpoint()
    wait(9m)
    expect mail_count(since, "di") == 0
    kill()
    start([])
    wait(2m)
    expect last_mail(since, "di").contains("At 44 pages it costs $238.00")
    expect last_mail(since, "di").contains("https://app.example/weddings/{party.id}/copy")

    order_album(party.ann, party.id, 44, cover: "Navy velvet")
    wait(11m)
    expect ["ann", "cy", "di"].map(name => mail_count(since, name)) == [0, 0, 1]
  })
}

test "nobody is asked about a change that's soon undone, or about a withdrawn album" {
  play_wedding(party => {
    _ = with_a_hold(party)
    since = checkpoint()
    wait(5m)
    if each(true, false) {
      order_album(party.ann, party.id, 40)
    } else {
      withdraw_album(party.ann, party.id)
    }

    wait(20m)
    expect mail_count(since, "di") == 0
  })
}

test "a relative is asked about a new hold, whether they or the couple ended the last one" {
  play_wedding(party => {
    (_, di) = with_a_hold(party)
    since = checkpoint()
    wait(11m)
    if each(true, false) {
      di.send(Server.copies.accept_price(party.id, Seen.of(238)))
    } else {
      order_album(party.ann, party.id, 40)
      wait(11m)
    }

    order_album(party.ann, party.id, 44, size: "Gallery")
    wait(11m)
    expect mail_count(since, "di") == 2 and last_mail(since, "di").contains("is now landscape")
  })
}

test "each buyer is told once what became of their copy" {
  play_wedding(party => {
    _ = with_an_asked_hold(party)
    since = checkpoint()
    send_to_print(party)
    wait(20m)
    expect mail_count(since, "cy") == 1 and mail_count(since, "di") == 1
    expect last_mail(since, "cy").contains("Ann & Bo's album has gone to print, at $238.00.")
    expect last_mail(since, "di").contains("You owe nothing.")
  })
}

test "a restart loses or repeats no email about printing, even if the album had only just changed" {
  play_family(family => {
    // A kill just as the relay takes an email may repeat it, so none goes until after the restart.
    set_peer("smtp", :down, optional: true)
    send_to_print(family.party)
    wait(each(0s, 1m))
    kill()
    set_peer("smtp", :ok)
    since = checkpoint()
    start([])
    wait(20m)
    expect ["ann", "bo", "cy", "di"].map(name => mail_count(since, name)) == [1, 1, 1, 1]
  })
}

test "a hold that was gone when its email could be sent is told once it's back" {
  play_wedding(party => {
    _ = with_a_hold(party)
    set_peer("smtp", :down)
    wait(10m + 1s)
    if each(true, false) {
      order_album(party.ann, party.id, 40)
    } else {
      withdraw_album(party.ann, party.id)
    }

    set_peer("smtp", :ok)
    since = checkpoint()
    wait(5m)
    expect mail_count(since, "di") == 0
    order_album(party.ann, party.id, 46)
    wait(30m)
    expect mail_count(since, "di") == 1 and last_mail(since, "di").contains("At 46 pages")
  })
}

test "an email that the relay couldn't take is sent when it's back" {
  play_wedding(party => {
    _ = with_a_hold(party)
    set_peer("smtp", :down)
    wait(30m)
    set_peer("smtp", :ok)
    since = checkpoint()
    wait(30m)
    expect mail_count(since, "di") == 1 and mail_count(since, "cy") == 0
  })
}

test "a relative who was asked before the album was withdrawn is asked about the next album" {
  play_wedding(party => {
    _ = with_a_hold(party)
    wait(11m)
    withdraw_album(party.ann, party.id)
    wait(2h)
    since = checkpoint()
    order_album(party.ann, party.id, 80)
    wait(11m)
    expect mail_count(since, "di") == 1 and last_mail(since, "di").contains("At 80 pages")
  })
}

test "an email about a hold that has been answered isn't sent as well as the next hold's" {
  play_wedding(party => {
    (_, di) = with_a_hold(party)
    set_peer("smtp", :down)
    wait(11m)
    di.send(Server.copies.accept_price(party.id, Seen.of(238)))
    order_album(party.ann, party.id, 46)
    wait(each(0m, 11m))
    set_peer("smtp", :ok)
    since = checkpoint()
    wait(30m)
    expect mail_count(since, "di") == 1
  })
}

// A time that lost its microseconds would make every hold's notice stale.
test "a queued notice keeps its time exactly, and one from before they had times isn't stale" {
  queued_at = Moment.checked_from_micros(1_800_000_000_123_456)
  notice = Notice { wedding_id: "w", recipient_id: "di", topic: :hold, queued_at }
  expect json.decode<Notice>(json.encode(notice)) == notice

  earlier = json.decode<Notice>(`{"wedding_id": "w", "buyer_id": "di", "topic": "hold"}`)
  expect notice.is_stale(State {}) and not earlier.is_stale(State {})
  expect earlier.part is :relative
}

test "a notice that was saved under its fields' older names still loads, with its time" {
  saved = `{"wedding_id":"w","buyer_id":"di","topic":"hold","asked_at":"1970-01-01T00:00:00Z"}`
  expect json.decode<Notice>(saved)
    == Notice { wedding_id: "w", recipient_id: "di", topic: :hold, queued_at: Moment.epoch() }
}

test "a relative whose mailbox was full is still told of their hold" {
  play_wedding(party => {
    _ = with_a_hold(party)
    set_peer("smtp", :status(552))
    wait(20m)
    set_peer("smtp", :ok)
    since = checkpoint()
    wait(30m)
    expect mail_count(since, "di") == 1
  })
}

test "each kind of email is sent once the relay works, however it failed and for however long" {
  set_time_limit(2m)
  play_wedding(party => {
    is_printed = each(false, true)
    _ = if is_printed { with_an_asked_hold(party) } else { with_a_hold(party) }
    set_peer("smtp", each(PeerResponse.down, :status(450), :status(550), :status(554)))
    if is_printed { send_to_print(party) }
    wait(each(20m, 100h))
    set_peer("smtp", :ok)
    since = checkpoint()
    wait(1h)
    expect ["cy", "di"].map(name => mail_count(since, name)) == [if is_printed { 1 } else { 0 }, 1]
  })
}

test "a relative who was told to accept a price is told when they need another size instead" {
  play_wedding(party => {
    _ = with_a_hold(party)
    since = checkpoint()
    wait(11m)
    order_album(party.ann, party.id, 44, size: "Gallery")
    wait(11m)
    expect mail_count(since, "di") == 2 and last_mail(since, "di").contains("choose another size")
  })
}

test "a relative whose hold goes for two minutes is told that it's back" {
  play_wedding(party => {
    _ = with_a_hold(party)
    since = checkpoint()
    wait(11m)
    if each(true, false) {
      order_album(party.ann, party.id, 40)
    } else {
      withdraw_album(party.ann, party.id)
    }

    wait(2m)
    order_album(party.ann, party.id, 44)
    wait(11m)
    expect mail_count(since, "di") == 2 and last_mail(since, "di").contains("it costs $238.00")
  })
}

test "a new cover, or another size of the same shape, brings no new email even if it's cheaper" {
  play_wedding(party => {
    (_, di) = with_a_hold(party)
    since = checkpoint()
    wait(11m)
    set_page_prices(party.pat, "Keepsake", 12, 4.40)
    order_album(party.ann, party.id, 44, size: "Keepsake", cover: "Navy velvet")
    wait(11m)
    expect placed_copy(di, party.id).order.price(44) == 233.60 and mail_count(since, "di") == 1
  })
}

test "an email that's waiting when the pages change gives way to one new one, ten minutes later" {
  play_wedding(party => {
    _ = with_a_hold(party)
    set_peer("smtp", :down)
    wait(10m + 1s)
    order_album(party.ann, party.id, 46)
    set_peer("smtp", :ok)
    since = checkpoint()
    wait(9m)
    expect mail_count(since, "di") == 0
    wait(30m)
    expect mail_count(since, "di") == 1 and last_mail(since, "di").contains("it costs $247.00")
  })
}
