import calls { Edit }
import server/scenarios
import server/scenarios { TestClient, stored_rows }
import ./account { joined }
import ./billing
import ./helpers {
  bill_named, choose, choosing, delete_wedding, own_bill_of, pay, play_family, play_wedding,
  remove_guest, reviewed, status_with,
}

with scenarios

test "a payment and an address outdate no review, and the address can change after printing" {
  play_family(family => {
    (id, pat, cy) = (family.party.id, family.party.pat, family.cy)
    sending = reviewed(family.party)
    pay(pat, id, "cy", 50, note: "Check 1041")
    choose(cy, id, :mail("12 Elm St"))
    pat.send(sending)
    expect pat.send(Server.billing.list(id)).map(row => copy row.delivery)
      == [none, some(:mail("12 Elm St")), none]

    choose(cy, id, :collect)
    expect bill_named(pat, id, "cy").row.delivery == :collect
    expect own_bill_of(cy, id).balance == :due(170)
  })
}

test "the couple shares one choice, and neither changes it from a screen that's out of date" {
  play_family(family => {
    (id, ann) = (family.party.id, family.party.ann)
    collecting = choosing(family.bo, id, :collect)
    choose(ann, id, :mail("1 Oak Rd"))
    expect own_bill_of(family.bo, id).delivery == some(:mail("1 Oak Rd"))
    expect family.bo.send(collecting) fails e and e.code == "changed_elsewhere"
    for outsider in [joined("mal"), copy family.party.pat] {
      expect outsider.send(collecting) fails e and e.kind is :not_found
    }
  })
}

test "an address has up to 300 characters, on several lines, and isn't blank" {
  play_family(family => {
    (id, cy) = (family.party.id, family.cy)
    mailing = choosing(cy, id, :mail("ADDRESS"))
    for bad in ["", " ", "é".repeat(301)] { expect status_with(cy, mailing, "ADDRESS", bad) == 400 }
    expect status_with(cy, mailing, "ADDRESS", "é".repeat(298) + `\nx`) == 200
    expect own_bill_of(cy, id).delivery is some(:mail(address)) and address.lines().size == 2
  })
}

test "a removed relative's choice stays on the list, until the wedding is deleted" {
  play_wedding(party => {
    choose(party.relative("cy"), party.id, :mail("12 Elm St"))
    remove_guest(party, "cy")
    expect bill_named(party.pat, party.id, "cy").row.delivery == some(:mail("12 Elm St"))
    expect stored_rows("bills").size == 1
    delete_wedding(party)
    expect stored_rows("bills").is_empty()
  })
}
