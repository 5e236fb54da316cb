// The emails at printing and at mailing.
import server/scenarios
import server/scenarios { Checkpoint, PeerResponse, checkpoint, kill, set_peer, start, wait }
import ./helpers {
  choose, collecting, last_mail, mail_count, mailing, order_album, pay, pay_deposits_and_grow,
  play_family, print_with_deposits, remove_guest, reviewed, send_to_print, the_couple,
}
import ./invitations

with scenarios

fn counts(since: Checkpoint) -> List<Int> {
  ["ann", "bo", "cy", "di"].map(name => mail_count(since, name))
}

// An email's lines, without the blank ones.
fn lines_to(since: Checkpoint, name: Str) -> List<Text> {
  last_mail(since, name).lines().filter(line => not line.is_blank()).map(line => Text(line.trim()))
}

fn subjects_to(since: Checkpoint, name: Str) -> List<Text> {
  since.outgoing_calls("MAIL {name}@example.com").map(mail => mail.header("subject"))
}

const asks_for_delivery =
  "Please choose a delivery: collect your books, or give an address to mail them to."

test "from a hold to mailing, each person gets these subjects, in order, and nobody gets more" {
  play_family(family => {
    (party, id, pat, since) = (family.party, family.party.id, family.party.pat, checkpoint())
    order_album(party.ann, id, 44)
    wait(11m)
    send_to_print(party)
    wait(1m)
    choose(party.ann, id, :mail("1 Oak Rd"))
    choose(family.cy, id, :mail("12 Elm St"))
    pay(pat, id, the_couple, 832)
    pay(pat, id, "cy", 238)
    for name in [the_couple, "cy"] { pat.send(mailing(party, name)) }
    wait(1h)
    expect subjects_to(since, "di")
      == ["Your album copy is on hold", "Your album copy wasn't printed"]
    expect subjects_to(since, "cy")
      == ["Your album copy has gone to print", "Your album copy has been mailed"]
    for name in ["ann", "bo"] {
      expect subjects_to(since, name)
        == ["Your album has gone to print", "Your album has been mailed"]
    }

    expect since.outgoing_calls("MAIL").size == 8
  })
}

test "at printing, each buyer and each of the couple is told their own balance, once" {
  play_family(family => {
    party = family.party
    pay_deposits_and_grow(party)
    since = checkpoint()
    send_to_print(party)
    wait(20m)
    expect counts(since) == [1, 1, 1, 1]
    for name in ["ann", "bo"] {
      expect lines_to(since, name) == [
        "Your wedding album has gone to print, at $832.00.",
        "Your balance: $632.00 due.",
        "How to pay:",
        "Checks to Pat Lee Studio",
        asks_for_delivery,
        "https://app.example/weddings/{party.id}/album",
      ]
    }

    expect lines_to(since, "cy") == [
      "Your copy of Ann & Bo's album has gone to print, at $238.00.",
      "Your balance: $138.00 due.",
      "How to pay:",
      "Checks to Pat Lee Studio",
      asks_for_delivery,
      "https://app.example/weddings/{party.id}/copy",
    ]
    expect lines_to(since, "di")[1..]
      == ["Your balance: Nothing due.", "https://app.example/weddings/{party.id}/copy"]
  })
}

test "that email says how to pay only if money is due, and asks only for a missing delivery" {
  play_family(family => {
    (party, id, since) = (family.party, family.party.id, checkpoint())
    pay(party.pat, id, "di", 238)
    pay(party.pat, id, "cy", 138)
    choose(family.bo, id, :collect)
    print_with_deposits(party)
    wait(1m)
    middles = ["ann", "cy", "di"].map(name => {
      lines = lines_to(since, name)
      lines[1..lines.size - 1].join(" ")
    })

    expect middles == [
      "Your balance: $632.00 due. How to pay: Checks to Pat Lee Studio",
      "Your balance: Nothing due. {asks_for_delivery}",
      "Your balance: $238.00 to refund.",
    ]
  })
}

test "mailing sends that bill's people one email each, with any tracking number" {
  play_family(family => {
    (party, id, pat) = (family.party, family.party.id, family.party.pat)
    print_with_deposits(party)
    for customer in [copy family.cy, copy family.bo] { choose(customer, id, :mail("12 Elm St")) }
    wait(1m)
    since = checkpoint()
    pay(pat, id, "cy", 138)
    pay(pat, id, the_couple, 632)
    pat.send(mailing(party, "cy", tracking: "9400 1000"))
    wait(20m)
    expect counts(since) == [0, 0, 1, 0]
    expect lines_to(since, "cy")[..2]
      == ["Your copy of Ann & Bo's album has been mailed.", "Tracking number: 9400 1000"]

    pat.send(mailing(party, the_couple))
    wait(20m)
    expect counts(since) == [1, 1, 1, 0]
    expect lines_to(since, "bo")
      == ["Your wedding album has been mailed.", "https://app.example/weddings/{id}/album"]
  })
}

test "collecting sends no email, and a late one about printing no longer asks for a delivery" {
  play_family(family => {
    party = family.party
    set_peer("smtp", :down)
    send_to_print(party)
    pay(party.pat, party.id, "cy", 220)
    party.pat.send(collecting(party, "cy"))
    wait(5m)
    set_peer("smtp", :ok)
    since = checkpoint()
    wait(30m)
    expect counts(since) == [1, 1, 1, 1]
    expect lines_to(since, "cy")[1..]
      == ["Your balance: Nothing due.", "https://app.example/weddings/{party.id}/copy"]
  })
}

test "these emails outlast an outage and a restart, but don't follow someone out of the couple" {
  set_time_limit(2m)
  play_family(family => {
    (party, id, pat) = (family.party, family.party.id, family.party.pat)
    pay(pat, id, the_couple, 760)
    choose(party.ann, id, :mail("1 Oak Rd"))
    set_peer("smtp", each(PeerResponse.down, :status(550)))
    send_to_print(party)
    pat.send(mailing(party, the_couple, tracking: "9400 1000"))
    remove_guest(party, "bo")
    if each(false, true) {
      _ = family.bo.send(Server.invitations.accept(party.family_code))
    }

    wait(100h)
    kill()
    start([])
    set_peer("smtp", :ok)
    since = checkpoint()
    wait(1h)
    expect counts(since) == [2, 0, 1, 1]
  })
}

test "a relative's payment and address make no difference to anyone else's email" {
  play_family(family => {
    (party, id, since) = (family.party, family.party.id, checkpoint())
    sending = reviewed(party)
    if each(false, true) {
      pay(party.pat, id, "cy", 50, note: "Check 1041")
      choose(family.cy, id, :mail("12 Elm St"))
    }

    party.pat.send(sending)
    wait(20m)
    expect counts(since) == [1, 1, 1, 1] and since.places_reached("12 Elm St") == []
    for name in ["ann", "bo", "di"] {
      (books, price, screen) = if name == "di" {
        ("Your copy of Ann & Bo's album", "$220.00", "copy")
      } else {
        ("Your wedding album", "$760.00", "album")
      }

      expect lines_to(since, name) == [
        "{books} has gone to print, at {price}.",
        "Your balance: {price} due.",
        "How to pay:",
        "Checks to Pat Lee Studio",
        asks_for_delivery,
        "https://app.example/weddings/{id}/{screen}",
      ]
    }
  })
}
