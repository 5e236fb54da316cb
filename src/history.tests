import test_tabs { css }
import server/scenarios
import server/scenarios { TestClient, checkpoint, kill, start, wait }
import ../share/bills { Handover }
import ../share/orders { Batch, sample_album }
import ./account { joined, signed_in }
import ./helpers {
  Family, Party, bill_named, cancel_copy, choose, collecting, guest_named, history_of, mailing,
  order_album, order_copy, party_of, pay, play_family, play_wedding, refund, remove_guest,
  send_to_print, sheet_of, the_couple, withdraw_album,
}
import ./invitations
import ./people
import ./state { couples_bill, PrintOrder }

const ordered = "Ordered 40 pages: Classic, 10 × 10 in, Oat linen."

test "everyone in a wedding can read how its album changed, and nobody else can"
    with scenarios, test_tabs {
  play_wedding(party => {
    id = party.id
    order_album(party.ann, id, 40)
    order_album(party.ann, id, 46)
    order_album(party.ann, id, 44, size: "Gallery", cover: "Blush silk")
    withdraw_album(party.ann, id)
    for tab in [
      party.ann.open_tab("/weddings/{id}/album"),
      party.relative("cy").open_tab("/weddings/{id}/copy"),
      party.pat.open_tab("/weddings/{id}"),
    ] {
      expect tab.texts(css(".timeline span")) == [
        "Withdrew the album.",
        "Took out 2 pages, leaving 44. Changed the size to Gallery, 14 × 10 in. Changed the cover to Blush silk.",
        "Added 6 pages, making 46.",
        "Ordered 40 pages: Classic, 10 × 10 in, Oat linen.",
      ]
    }

    expect joined("mal").send(Server.history.recent(id)) fails e and e.kind is :not_found
  })
}

test "only the last ten changes are shown, and the oldest of them still says what changed"
    with scenarios {
  play_wedding(party => {
    for leaves in 20..32 { order_album(party.ann, party.id, leaves * 2) }
    expect history_of(party.ann, party.id)
      == [62, 60, 58, 56, 54, 52, 50, 48, 46, 44].map(pages => "Added 2 pages, making {pages}.")
  })
}

test "a change that's too old to be shown isn't kept" with scenarios {
  play_wedding(party => {
    for leaves in 20..50 { order_album(party.ann, party.id, leaves * 2) }

    // The tenth change is described by comparing it with the one before.
    expect scenarios.stored_rows("versions").size == 11
  })
}

test "one wedding's changes don't push out another's" with scenarios {
  play_wedding(first => {
    (busy, last) = (party_of(first.pat, first.ann), party_of(first.pat, first.ann))
    for quiet in [copy first, copy last] { order_album(quiet.ann, quiet.id, 40) }
    for leaves in 20..35 { order_album(busy.ann, busy.id, leaves * 2) }
    expect [first.id, last.id].all(id => first.ann.send(Server.history.recent(id)).size == 1)
  })
}

test "printing gets a line with its time, but a copy, a review or a delivery choice doesn't"
    with scenarios, test_tabs {
  play_family(family => {
    (party, id) = (family.party, family.party.id)
    order_copy(family.cy, id, 660, quantity: 3)
    choose(family.di, id, :collect)
    wait(2h)
    send_to_print(party)
    wait(5m)
    expect sheet_of(party).sent_at == party.ann.send(Server.history.recent(id))[0].at
    studio = party.pat.open_tab("/weddings/{id}")
    for tab in [
      party.ann.open_tab("/weddings/{id}/album"),
      family.di.open_tab("/weddings/{id}/copy"),
      copy studio,
    ] {
      expect tab.is_visible("What has happened")
      expect tab.texts(css(".timeline span")) == ["Sent to print.", ordered]
      expect tab.texts(css(".timeline small")) == ["5 minutes ago", "2 hours ago"]
    }

    studio.set_printing(true)
    expect studio.screen().contains("Print order")
    for words in ["What has happened", "Sent to print.", ordered] {
      expect not studio.screen().contains(words)
    }
  })
}

fn take_deposits_and_print(party: Party) {
  pay(party.pat, party.id, the_couple, 200)
  wait(1m)
  pay(party.pat, party.id, "cy", 100, note: "Check 1041")
  wait(1m)
  order_album(party.ann, party.id, 44)
  wait(11m)
  send_to_print(party)
  wait(1m)
}

fn hand_over_and_refund(family: Family) {
  (party, id, pat) = (family.party, family.party.id, family.party.pat)
  choose(family.cy, id, :mail("12 Elm St"))
  pay(pat, id, "cy", 138)
  wait(1m)
  pat.send(mailing(party, "cy", tracking: "9400 1000"))
  wait(1m)
  pay(pat, id, the_couple, 632)
  wait(1m)
  pat.send(collecting(party, the_couple))
  wait(1m)
  refund(pat, id, "cy", 138)
  wait(1m)
}

test "a photographer reads entries and handovers among the changes, and old lines cost no entry"
    with scenarios, test_tabs {
  play_family(family => {
    (party, id, pat) = (family.party, family.party.id, family.party.pat)
    take_deposits_and_print(party)
    early: List<Text> = [
      "Sent to print.",
      "Added 4 pages, making 44.",
      "Payment of $100.00 on cy's bill (Check 1041).",
      "Payment of $200.00 on the couple's bill.",
      ordered,
    ]
    expect history_of(pat, id) == early

    hand_over_and_refund(family)
    late: List<Text> = [
      "Refund of $138.00 on cy's bill.",
      "The couple's books were collected.",
      "Payment of $632.00 on the couple's bill.",
      "cy's books were mailed (9400 1000).",
      "Payment of $138.00 on cy's bill.",
    ]
    expect history_of(pat, id) == late + early
    since = checkpoint()
    kill()
    start([])
    expect history_of(pat, id) == late + early

    pay(pat, id, "cy", 100)
    wait(1m)
    pay(pat, id, "cy", 38)
    last: List<Text> = ["Payment of $38.00 on cy's bill.", "Payment of $100.00 on cy's bill."]
    tab = pat.open_tab("/weddings/{id}")
    expect tab.texts(css(".timeline span")) == (last + late + early)[..10]
    couples = bill_named(pat, id, the_couple)
    expect couples.entries.map(it => it.amount) == [200, 632]
      and couples.row.balance is :nothing_due
    expect since.outgoing_calls("MAIL").is_empty()

    tab.set_printing(true)
    for words in ["Payment", "Refund", "Check 1041", "9400 1000", "collected"] {
      expect not tab.screen().contains(words)
    }
  })
}

test "a customer's history has only their own bill's lines, without notes" with scenarios {
  play_family(family => {
    (party, id) = (family.party, family.party.id)
    take_deposits_and_print(party)
    hand_over_and_refund(family)
    (sent, added) = ("Sent to print.", "Added 4 pages, making 44.")
    expect history_of(family.di, id) == [sent, added, ordered]
    expect history_of(family.cy, id) == [
      "Refund of $138.00 on cy's bill.",
      "cy's books were mailed (9400 1000).",
      "Payment of $138.00 on cy's bill.",
      sent,
      added,
      "Payment of $100.00 on cy's bill.",
      ordered,
    ]
    expect not family.cy.post_call(Server.history.recent(id)).contains("Check 1041")
    for partner in [copy party.ann, copy family.bo] {
      expect history_of(partner, id) == [
        "The couple's books were collected.",
        "Payment of $632.00 on the couple's bill.",
        sent,
        added,
        "Payment of $200.00 on the couple's bill.",
        ordered,
      ]
    }
  })
}

test "a relative reads that their books were collected, and that they have money to come"
    with scenarios, test_tabs {
  play_family(family => {
    (party, id, pat) = (family.party, family.party.id, family.party.pat)
    pay(pat, id, "cy", 220)
    wait(1m)
    order_album(party.ann, id, 36)
    wait(1m)
    send_to_print(party)
    wait(1m)
    pat.send(collecting(party, "cy"))
    tab = family.cy.open_tab("/weddings/{id}/copy")
    expect tab.has_text(css(".banner"), "$18.00 to refund")
    expect tab.texts(css(".timeline span")) == [
      "cy's books were collected.",
      "Sent to print.",
      "Took out 4 pages, leaving 36.",
      "Payment of $220.00 on cy's bill.",
      ordered,
    ]
  })
}

test "someone's lines stay after they're removed, and stay in their wedding" with scenarios {
  play_family(family => {
    (party, id, pat) = (family.party, family.party.id, family.party.pat)
    other = party_of(pat, party.ann)
    _ = family.cy.send(Server.invitations.accept(other.family_code))
    pay(pat, id, "cy", 220)
    cancel_copy(family.cy, id)
    expect refund(pat, id, "cy", 220.01) fails e and e.kind is :invalid
    refund(pat, id, "cy", 220)
    remove_guest(party, "cy")
    expect history_of(pat, id)
      == ["Refund of $220.00 on cy's bill.", "Payment of $220.00 on cy's bill.", ordered]
    expect history_of(family.cy, id) fails e and e.kind is :not_found
    for reader in [copy pat, copy family.cy] { expect history_of(reader, other.id) == [] }
  })
}

test "other people's lines don't push out a customer's" with scenarios {
  play_family(family => {
    Party { id, pat, ann, .. } = family.party
    for _ in 0..11 { pay(pat, id, "cy", 5, note: " ") }
    expect history_of(pat, id) == List.filled(10, Text("Payment of $5.00 on cy's bill."))
    for reader in [copy ann, copy family.di] { expect history_of(reader, id) == [ordered] }
  })
}

test "a photographer who is a relative reads every line, and one of the couple only theirs"
    with scenarios {
  play_family(family => {
    Party { id, pat, .. } = family.party
    pay(pat, id, the_couple, 200, note: "Cash")
    wait(1m)
    pay(pat, id, "cy", 100, note: "Check 1041")
    for name in ["bo", "di"] {
      pat.send(Server.people.set_role(guest_named(pat, id, name).id, :staff))
    }

    expect history_of(signed_in("bo"), id) == ["Payment of $200.00 on the couple's bill.", ordered]
    expect history_of(signed_in("di"), id) == [
      "Payment of $100.00 on cy's bill (Check 1041).",
      "Payment of $200.00 on the couple's bill (Cash).",
      ordered,
    ]
  })
}

test "the longest note fits on a phone" with scenarios, test_tabs {
  play_family(family => {
    Party { id, pat, .. } = family.party
    pay(pat, id, "cy", 100_000, note: "W".repeat(100))
    tab = pat.open_tab("/weddings/{id}")
    tab.resize(390, 700)
    line = tab.bounding_boxes(css(".timeline span"))[0]
    expect line.x + line.width <= 390.0
  })
}

const noon = Moment.epoch() + 12h

// No scene can make all of these happen at once.
fn story_at_noon(second_payment_at: Moment) -> List<Text> {
  var db = State {}
  db.names.put("cy", "Cy")
  db.versions.put(("w", 1), Version { at: noon, album: sample_album(40) })
  batch = Batch { revision: 1, album: sample_album(40), copies: [] }
  db.print_orders.put("w", PrintOrder { batch, sent_at: noon })
  first = Entry { kind: :payment, amount: 1, note: "", at: noon, by: "pat" }
  bills: List<(Text, Bill)> = [
    (couples_bill, Bill { entries: [Entry { ..first, amount: 3 }] }),
    (
      "cy",
      Bill {
        entries: [copy first, Entry { ..first, amount: 2, at: second_payment_at }],
        handover: Handover { way: :mailed(""), at: noon },
      },
    ),
  ]
  latest(db, "w", bills).map(event => describe(db, "w", event.deed))
}

test "where times are equal, handovers come first, then entries, printing and changes" {
  expect story_at_noon(noon) == [
    "Cy's books were mailed.",
    "Payment of $3.00 on the couple's bill.",
    "Payment of $2.00 on Cy's bill.",
    "Payment of $1.00 on Cy's bill.",
    "Sent to print.",
    "Ordered 40 pages: Classic, 10 × 10 in, Linen (Oat).",
  ]
}

test "a bill's entries keep their order if the clock was set back between them" {
  expect story_at_noon(noon - 1h).filter(line => line.ends_with("Cy's bill."))
    == ["Payment of $2.00 on Cy's bill.", "Payment of $1.00 on Cy's bill."]
}
