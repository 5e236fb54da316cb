import tasks
import server/scenarios
import server/scenarios { wait }
import ./helpers {
  balances, bill_named, choose, choosing, collecting, mailing, order_album, own_bill_of, pay,
  play_family, print_with_deposits, refund, send_to_print, status_with, the_couple, totals,
}

with scenarios

test "books go once the last cent is paid, just once, and stay gone if a check bounces" {
  play_family(family => {
    (party, id, pat, cy) = (family.party, family.party.id, family.party.pat, family.cy)
    print_with_deposits(party)
    choose(cy, id, :mail("12 Elm St"))
    pay(pat, id, "cy", 137.99)
    attempts = [mailing(party, "cy", tracking: "9400 1000"), collecting(party, "cy")]
    for attempt in attempts {
      expect pat.send(attempt) fails e and e.message.contains("$0.01 due")
    }

    pay(pat, id, "cy", 0.01)
    pat.send(attempts[0])
    expect choose(cy, id, :mail("9 Ash St")) fails e and e.message.contains("handed over")
    for attempt in attempts {
      expect pat.send(attempt) fails e and e.message.contains("already")
    }

    refund(pat, id, "cy", 138)
    own = own_bill_of(cy, id)
    expect own.balance == :due(138) and own.handover?.way == some(:mailed("9400 1000"))
    expect own.delivery == some(:mail("12 Elm St"))
    expect totals(party) == (770, 0, 1)
  })
}

test "mailing needs an address, and the one that's on the photographer's screen" {
  play_family(family => {
    (party, id, pat) = (family.party, family.party.id, family.party.pat)
    print_with_deposits(party)
    pay(pat, id, the_couple, 632)
    if each(false, true) { choose(party.ann, id, :collect) }
    expect pat.send(mailing(party, the_couple)) fails e and e.message.contains("given an address")

    choose(party.ann, id, :mail("1 Oak Rd"))
    to_anns = mailing(party, the_couple)
    choose(family.bo, id, :mail("2 Pine Rd"))
    expect pat.send(to_anns) fails e and e.code == "changed_elsewhere"

    to_bos = mailing(party, the_couple, tracking: "NUMBER")
    expect party.ann.send(to_bos) fails e and e.kind is :forbidden
    expect status_with(pat, to_bos, "NUMBER", "9".repeat(61)) == 400
    expect status_with(pat, to_bos, "NUMBER", "9".repeat(60)) == 200
  })
}

test "books are collected only once printed, whatever was chosen, even with money to refund" {
  play_family(family => {
    (party, id, pat) = (family.party, family.party.id, family.party.pat)
    pay(pat, id, "cy", 220)
    if each(true, false) {
      choose(family.cy, id, each(Delivery.collect, :mail("12 Elm St")))
    }

    expect pat.send(collecting(party, "cy")) fails e and e.message.contains("has been printed")

    order_album(party.ann, id, 36)
    send_to_print(party)
    row = bill_named(pat, id, "cy").row
    expect row.charge == 202 and row.balance == :to_refund(18)
    expect family.cy.send(collecting(party, "cy")) fails e and e.kind is :forbidden
    pat.send(collecting(party, "cy"))
    expect own_bill_of(family.cy, id).handover?.way == :collected
    expect totals(party) == (890, 18, 2)
  })
}

test "someone who was left out has nothing to hand over" {
  play_family(family => {
    party = family.party
    choose(family.di, party.id, :mail("3 Fir Ave"))
    print_with_deposits(party)
    expect balances(party)[2] == "Nothing due"
    for attempt in [collecting(party, "di"), mailing(party, "di")] {
      expect party.pat.send(attempt) fails e and e.message.contains("has been printed")
    }
  })
}

test "if an address changes, or the books are collected, as they're mailed, just one happens" {
  play_family(family => {
    (party, id, pat, cy) = (family.party, family.party.id, family.party.pat, family.cy)
    pay(pat, id, "cy", 220)
    choose(cy, id, :mail("12 Elm St"))
    send_to_print(party)
    rival =
      each(cy.new_call(choosing(cy, id, :mail("9 Ash St"))), pat.new_call(collecting(party, "cy")))
    (post, mailer) = (pat.new_call(mailing(party, "cy")), each(0, 1))
    replies = tasks.map_index(2, i => if i == mailer { post.send() } else { rival.send() })
    expect replies.map(reply => reply.status()).sorted() == [200, 400]
    expect (own_bill_of(cy, id).handover?.way is some(:mailed(_)))
      == (replies[mailer].status() == 200)
  })
}
