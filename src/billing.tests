import tasks
import server/scenarios { TestClient, kill, start, wait }
import ./account { signed_in }
import ./guest_list
import ./helpers {
  Party, balances, bill_named, cancel_copy, delete_wedding, guest_named, order_copy, party_of, pay,
  pay_deposits_and_grow, placed_copy, play_family, play_wedding, recording, refund, remove_guest,
  reviewed, send_to_print, sheet_of, status_with, the_couple, totals, withdraw_album,
}
import ./invitations
import ./people { invited }
import ./state { couples_bill }

with scenarios

test "what's paid is a deposit until printing, which charges those who are in the print order" {
  play_family(family => {
    party = family.party
    pay_deposits_and_grow(party)
    expect balances(party) == ["$200.00 deposit", "$100.00 deposit", "Nothing paid yet"]
    send_to_print(party)
    expect balances(party) == ["$632.00 due", "$138.00 due", "Nothing due"]
    expect totals(party) == (770, 0, 2)
  })
}

test "paying ends no hold and outdates no review, and what's left out can be refunded in full" {
  play_family(family => {
    (party, id, pat) = (family.party, family.party.id, family.party.pat)
    pay(pat, id, "di", 220)
    pay_deposits_and_grow(party)
    sending = reviewed(party)
    pay(pat, id, "di", 18)
    expect placed_copy(family.di, id).standing is :over_limit
    expect balances(party)[2] == "$238.00 deposit"

    pat.send(sending)
    expect sheet_of(party).held.map(line => copy line.buyer) == ["di"]
    expect balances(party) == ["$632.00 due", "$138.00 due", "$238.00 to refund"]
    expect totals(party) == (770, 238, 2)
    expect refund(pat, id, "di", 238.01) fails e and e.message.contains("more than the $238.00")
    refund(pat, id, "di", 238)
    expect balances(party)[2] == "Nothing due"
    expect refund(pat, id, "di", 0.01) fails e and e.kind is :invalid
  })
}

test "a withdrawn album leaves the couple's money to refund, and a waiting copy's a deposit" {
  play_family(family => {
    party = family.party
    pay_deposits_and_grow(party)
    withdraw_album(party.ann, party.id)
    expect balances(party) == ["$200.00 to refund", "$100.00 deposit", "Nothing paid yet"]
    expect totals(party) == (0, 200, 0)
  })
}

test "of two photographers who record from the same screen, one is refused" {
  play_family(family => {
    (id, staff) = (family.party.id, [copy family.party.pat, invited("sam", :staff).0])
    paying = recording(staff[0], id, "cy", :payment, 100)
    replies = tasks.map_index(2, i => staff[i].post_call(paying))
    expect replies.map(reply => reply.status()).sorted() == [200, 400]
    expect replies.any(reply => reply.contains("changed_elsewhere"))
    expect bill_named(staff[0], id, "cy").row.paid == 100
  })
}

test "a screen has missed an entry even if another has undone it" {
  play_family(family => {
    Party { id, pat, .. } = family.party
    paying = recording(pat, id, "cy", :payment, 100)
    pay(pat, id, "di", 5)
    pay(pat, id, "cy", 5)
    refund(pat, id, "cy", 5)
    expect pat.send(paying) fails e and e.code == "changed_elsewhere"
  })
}

test "an entry is refused out of range, from a customer, or for someone with no bill" {
  play_family(family => {
    Party { id, pat, ann, .. } = family.party
    paying = recording(pat, id, "cy", :payment, 77.77, note: "NOTE")
    for customer in [copy ann, copy family.cy] {
      expect customer.send(paying) fails e and e.kind is :forbidden
    }

    expect pat.send(Server.billing.record(id, "nobody", Seen.of(0), :payment, 5, "")) fails e
      and e.kind is :not_found

    // The page's own types can't hold these, so they're written into its request.
    for (good, bad) in [
      ("77.77", "0"), ("77.77", "0.005"), ("77.77", "100000.01"), ("77.77", "-5"),
    ] {
      expect status_with(pat, paying, good, bad) == 400
    }

    expect status_with(pat, paying, "NOTE", "é".repeat(101)) == 400
    expect status_with(pat, paying, "NOTE", "é".repeat(100)) == 200
    pay(pat, id, "cy", 100_000)
    pay(pat, id, "cy", 0.01)
    expect bill_named(pat, id, "cy").row.paid == 100_077.78
  })
}

test "entries keep their time and who made them, across a restart, and stay in their wedding" {
  play_family(family => {
    Party { id, pat, ann, .. } = family.party
    other = party_of(pat, ann)
    pay(pat, id, the_couple, 200, note: "Check 1041")
    wait(1h)
    refund(invited("sam", :staff).0, id, the_couple, 20)
    kill()
    start([])
    entries = bill_named(pat, id, the_couple).entries
    expect entries.map(it => "{it.kind.label} {it.amount} {it.by} {it.note}")
      == ["Payment 200.00 Admin Check 1041", "Refund 20.00 sam "]
    expect 1h <= entries[1].at - entries[0].at < 61m
    expect balances(other) == ["Nothing paid yet"]
  })
}

test "one of the couple who joins the staff can't see or keep their wedding's bills" {
  play_wedding(party => {
    (bo, bo_id) = invited("bo")
    _ = bo.send(Server.invitations.accept(party.couple_code))
    party.pat.send(Server.people.set_role(bo_id, :staff))
    staff = signed_in("bo")
    expect staff.send(Server.billing.list(party.id)) fails e and e.kind is :forbidden
    expect staff.send(Server.billing.show(party.id, couples_bill)) fails e and e.kind is :forbidden
    expect staff.send(recording(party.pat, party.id, the_couple, :payment, 760)) fails e
      and e.kind is :forbidden
  })
}

test "a relative is removed only once refunded, and their entries outlast that and keep the wedding" {
  play_family(family => {
    (party, id, pat, cy) = (family.party, family.party.id, family.party.pat, family.cy)
    pay(pat, id, "cy", 220)
    expect remove_guest(party, "cy") fails e and e.message.contains("has paid $220.00")
    cancel_copy(cy, id)
    expect balances(party)[1] == "$220.00 to refund"
    expect remove_guest(party, "cy") fails e and e.message.contains("has paid $220.00")
    order_copy(cy, id, 300)
    expect balances(party)[1] == "$220.00 deposit"

    cancel_copy(cy, id)
    refund(pat, id, "cy", 220)
    remove_guest(party, "cy")
    kill()
    start([])
    bill = bill_named(pat, id, "cy")
    expect bill.row.has_left and bill.entries.map(it => it.kind) == [:payment, :refund]

    cancel_copy(family.di, id)
    withdraw_album(party.ann, id)
    expect delete_wedding(party) fails e and e.message.contains("payments on record")
  })
}

test "someone with money paid can't join the couple, even after they've been removed" {
  play_wedding(party => {
    (id, pat, cy) = (party.id, party.pat, party.relative("cy"))
    joining = Server.invitations.accept(party.couple_code)
    pay(pat, id, "cy", 50)
    expect cy.send(joining) fails e and e.message.contains("refund your copy first")

    // The photographer corrects a refund that was never made.
    refund(pat, id, "cy", 50)
    remove_guest(party, "cy")
    pay(pat, id, "cy", 50)
    expect cy.send(joining) fails e and e.message.contains("refund your copy first")
    refund(pat, id, "cy", 50)
    expect cy.send(joining).part is :couple and bill_named(pat, id, "cy").row.has_left
  })
}

test "one of the couple can be removed, and the bill that they shared stays" {
  play_family(family => {
    pay(family.party.pat, family.party.id, the_couple, 200)
    remove_guest(family.party, "bo")
    expect balances(family.party)[0] == "$200.00 deposit"
  })
}

test "a relative who pays as they're removed is either paid up or removed, never both" {
  play_family(family => {
    Party { id, pat, .. } = family.party
    paying = recording(pat, id, "cy", :payment, 100)
    removing = Server.guest_list.remove(id, Seen.of(guest_named(pat, id, "cy")))
    payer = each(0, 1)
    replies = tasks.map_index(2, i => pat.post_call(if i == payer { paying } else { removing }))
    expect replies.count(reply => reply.status() == 200) == 1
  })
}
