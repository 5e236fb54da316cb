import calls { Edit }
import server/scenarios
import server/scenarios { TestClient, checkpoint, wait }
import ./account { joined }
import ./billing
import ./helpers {
  own_bill_of, pay, pay_deposits_and_grow, play_family, remove_guest, send_to_print, status_with,
}
import ./home
import ./invitations

with scenarios

test "the couple shares one bill, and each relative sees their own" {
  play_family(family => {
    (party, id) = (family.party, family.party.id)
    people = [copy party.ann, copy family.bo, copy family.cy, copy family.di]
    pay_deposits_and_grow(party)
    expect people.map(it => own_bill_of(it, id).balance)
      == [:deposit(200), :deposit(200), :deposit(100), :nothing_paid]
    expect people.all(it => it.send(Server.home.my_weddings())[0].due == 0)

    send_to_print(party)
    expect people.map(it => own_bill_of(it, id).balance)
      == [:due(632), :due(632), :due(138), :nothing_due]
    expect people.map(it => it.send(Server.home.my_weddings())[0].due) == [632, 632, 138, 0]
    expect people.all(it => own_bill_of(it, id).how_to_pay == "Checks to Pat Lee Studio")
  })
}

test "a stranger has no bill, and someone removed from the couple no longer sees theirs" {
  play_family(family => {
    (party, id) = (family.party, family.party.id)
    pay_deposits_and_grow(party)
    remove_guest(party, "bo")
    for outsider in [joined("mal"), copy family.bo] {
      expect own_bill_of(outsider, id) fails e and e.kind is :not_found
    }

    _ = family.bo.send(Server.invitations.accept(party.family_code))
    expect own_bill_of(family.bo, id).entries.is_empty()
  })
}

test "a customer sees an entry, and is never sent its note" {
  play_family(family => {
    (party, id, since) = (family.party, family.party.id, checkpoint())
    pay(party.pat, id, "cy", 50, note: "Check 1041")
    send_to_print(party)
    wait(1m)
    expect own_bill_of(family.cy, id).entries.map(it => it.amount) == [50]
    expect not family.cy.post_call(Server.own_bill.show(id)).contains("Check 1041")
    expect since.places_reached("Check 1041") == []
  })
}

test "only a photographer writes how to pay, in up to 500 characters, over the text that they saw" {
  play_family(family => {
    pat = family.party.pat
    writing = Server.billing.set_how_to_pay(Edit.of("Checks to Pat Lee Studio", "TEXT"))
    expect family.party.ann.send(writing) fails e and e.kind is :forbidden
    expect status_with(pat, writing, "TEXT", "é".repeat(501)) == 400
    expect status_with(pat, writing, "TEXT", "é".repeat(500)) == 200
    expect pat.send(writing) fails e and e.code == "changed_elsewhere"
  })
}
