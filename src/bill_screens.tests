// Bills and deliveries, in a browser.
import test_tabs { BrowserTab, css }
import server/scenarios
import server/scenarios { TestClient, becomes_true, wait }
import ./helpers {
  Party, bill_named, choose, collecting, open_bill, order_copy, own_bill_of, pay, play_family,
  print_with_deposits, refund, remove_guest, send_to_print, the_couple,
}
import ./invitations
import ./people { invited }

with scenarios, test_tabs

fn record(tab: BrowserTab, amount: Str) {
  tab.type("Amount ($)", amount)
  tab.click("Record")
}

test "a photographer opens a bill from its wedding, and records a payment and a refund" {
  play_family(family => {
    party = family.party
    print_with_deposits(party)
    tab = party.pat.open_tab("/weddings/{party.id}")
    expect tab.texts(css(".bills td")).chunks(5).map(row => row.join(" | ")) == [
      "The couple | $832.00 | $200.00 | $632.00 due | Not chosen",
      "cy cy@example.com | $238.00 | $100.00 | $138.00 due | Not chosen",
      "di di@example.com |  | $0.00 | Nothing due | Not chosen",
    ]

    tab.click("Bill for cy")
    tab.type("Note", "Check 1041")
    record(tab, "150")
    expect tab.texts(css(".figures dd")) == ["$238.00", "$250.00", "$12.00 to refund"]
    tab.type("Kind", "Refund")
    record(tab, "250.01")
    expect tab.is_visible("That's more than the $250.00 that's paid.")
    record(tab, "12")
    expect tab.texts(css(".figures dd")) == ["$238.00", "$238.00", "Nothing due"]
    expect tab.texts(css(".entries li")) == [
      "Payment of $100.00 Recorded by Admin on Mar 1, 2027, 9:00 AM",
      "Payment of $150.00 Check 1041 Recorded by Admin on Mar 1, 2027, 9:11 AM",
      "Refund of $12.00 Recorded by Admin on Mar 1, 2027, 9:11 AM",
    ]
  })
}

test "of two photographers who open a bill and record the same payment, the second is stopped" {
  play_family(family => {
    Party { id, pat, .. } = family.party
    (first, second) = (open_bill(pat, id, "cy"), open_bill(invited("sam", :staff).0, id, "cy"))
    record(first, "100")

    // By then the second screen may have been brought up to date, without its being noticed.
    wait(each(0s, 5s))
    record(second, "100")
    expect second.count(css(".form-error")) == 1
    expect bill_named(pat, id, "cy").row.paid == 100
  })
}

test "the form refuses an amount that's out of range, or a part of a cent" {
  play_family(family => {
    Party { id, pat, .. } = family.party
    tab = open_bill(pat, id, "cy")
    for amount in ["0", "0.005", "100000.01"] {
      record(tab, amount)
      expect tab.count(css(".field-error")) == 1
    }

    expect bill_named(pat, id, "cy").entries.is_empty()
  })
}

test "a payment is recorded once, whatever the network does" {
  play_family(family => {
    Party { id, pat, .. } = family.party
    tab = open_bill(pat, id, "cy")
    tab.type("Amount ($)", "100")
    tab.set_network(each(:lost_request(1), :lost_reply(1), :repeat(5s)))
    tab.click("Record")
    wait(45s)
    expect tab.texts(css(".figures dd")) == ["$100.00", "$100.00 deposit"]
    expect tab.value("Amount ($)") == ""
  })
}

test "customers see how to pay, their balance, and their entries without the notes" {
  play_family(family => {
    (party, id) = (family.party, family.party.id)
    prices = party.pat.open_tab("/prices")
    expect prices.value("Instructions") == "Checks to Pat Lee Studio"
    prices.type("Instructions", "Cash, or checks")
    prices.click("Save instructions")
    prices.close()

    pay(party.pat, id, "di", 220, note: "Check 1041")
    deposit = family.di.open_tab("/weddings/{id}/copy")
    expect deposit.texts(css(".figures dd")) == ["$220.00", "$220.00 deposit"]
    expect deposit.texts(css(".how-to-pay")) == ["Cash, or checks"]
    expect deposit.texts(css(".entries li"))
      == ["Payment of $220.00 Recorded by Admin on Mar 1, 2027, 9:00 AM"]
    deposit.close()

    print_with_deposits(party)
    expect family.di.open_tab("/weddings/{id}/copy").texts(css(".figures dd"))
      == ["$220.00", "$220.00 to refund"]
    expect family.bo.open_tab("/weddings/{id}/album").texts(css(".figures dd"))
      == ["$832.00", "$200.00", "$632.00 due"]
  })
}

test "a buyer gives an address and then chooses to collect, and the photographer sees each" {
  play_family(family => {
    (id, cy) = (family.party.id, family.cy)
    (tab, studio) = (cy.open_tab("/weddings/{id}/copy"), open_bill(family.party.pat, id, "cy"))
    expect studio.texts(css(".delivery strong")) == ["Not chosen"]
    tab.click("Save delivery")
    expect tab.is_visible("Choose to collect, or give an address.")

    tab.click("By mail, postage included")
    tab.type("Postal address", "12 Elm St\nSalem, OR")
    tab.click("Save delivery")
    expect own_bill_of(cy, id).delivery == some(:mail("12 Elm St\nSalem, OR"))
    expect becomes_true(5s, () => studio.texts(css(".address")) == ["12 Elm St Salem, OR"])

    tab.reload()
    expect tab.value("Postal address") == "12 Elm St\nSalem, OR"
    tab.click("Collect from the studio")
    tab.click("Save delivery")
    expect becomes_true(5s, () => studio.texts(css(".delivery strong")) == ["To collect"])
    expect studio.count(css(".address")) == 0
  })
}

test "mailing is stopped if the address changed while the bill was open, and then shows to all" {
  play_family(family => {
    (party, id) = (family.party, family.party.id)
    print_with_deposits(party)
    pay(party.pat, id, the_couple, 632)
    choose(party.ann, id, :mail("1 Oak Rd"))
    tab = open_bill(party.pat, id, the_couple)
    tab.type("Tracking number", "9400 1000")
    choose(family.bo, id, :mail("2 Pine Rd"))
    wait(each(0s, 5s))
    for button in ["Mark as mailed", "Yes, mailed"] { tab.click(button) }
    expect own_bill_of(party.ann, id).handover is none and tab.count(css(".form-error")) == 1
    expect tab.texts(css(".address")) == ["2 Pine Rd"]

    for button in ["Mark as mailed", "Yes, mailed"] { tab.click(button) }
    ours = party.ann.open_tab("/weddings/{id}/album")
    for screen in [copy tab, copy ours] {
      expect screen.texts(css(".delivery p"))
        == ["Mailed on Mar 1, 2027, 9:11 AM", "2 Pine Rd", "Tracking number: 9400 1000"]
      expect screen.count(css(".delivery button")) == 0
    }
  })
}

test "collected books show on the wedding's screen, and no bill or delivery on its printout" {
  play_family(family => {
    (party, id) = (family.party, family.party.id)
    choose(family.cy, id, :mail("12 Elm St"))
    print_with_deposits(party)
    tab = open_bill(party.pat, id, "cy")
    for button in ["Mark as collected", "Yes, collected"] { tab.click(button) }
    expect tab.has_text(css("body"), "This bill has $138.00 due")
    record(tab, "138")
    for button in ["Mark as collected", "Yes, collected"] { tab.click(button) }

    tab.click("Ann & Bo")
    expect tab.texts(css(".bills td:last-child")) == ["Not chosen", "Collected", "Not chosen"]
    tab.set_printing(true)
    expect tab.screen().contains("Print order")
    for words in ["Bills", "$200.00", " due", "Collected", "Not chosen", "Elm"] {
      expect not tab.screen().contains(words)
    }
  })
}

test "the list of weddings keeps what's due apart from what's to refund" {
  play_family(family => {
    party = family.party
    pay(party.pat, party.id, "di", 238)
    print_with_deposits(party)
    tab = party.pat.open_tab("/")
    expect tab.texts(css("th"))[7..] == ["Due", "To refund", "Awaiting handover"]
    expect tab.texts(css("td"))[7..] == ["$770.00", "$238.00", "2"]
  })
}

test "after printing, each customer's banner gives their balance, and follows a payment" {
  play_family(family => {
    (party, id) = (family.party, family.party.id)
    pay(party.pat, id, "di", 220)
    cys = family.cy.open_tab("/weddings/{id}/copy")
    expect cys.count(css(".own-balance")) == 0
    cys.close()

    print_with_deposits(party)
    for (customer, balance) in [
      (copy family.di, "$220.00 to refund"),
      (party.relative("ed"), "Nothing due"),
      (copy family.cy, "$138.00 due"),
    ] {
      expect customer.open_tab("/weddings/{id}/copy").texts(css(".banner .own-balance"))
        == ["Your balance: {balance}"]
    }

    ours = party.ann.open_tab("/weddings/{id}/album")
    expect ours.has_text(css(".banner"), "$632.00 due")
    pay(party.pat, id, the_couple, 632)
    expect becomes_true(5s, () => ours.has_text(css(".banner"), "Nothing due"))
  })
}

test "on a small phone, what's due shows with no scrolling" {
  play_family(family => {
    (party, id) = (family.party, family.party.id)
    order_copy(family.cy, id, 660, quantity: 3)
    send_to_print(party)
    for (tab, due) in [
      (party.ann.open_tab("/weddings/{id}/album"), "$760.00 due"),
      (family.cy.open_tab("/weddings/{id}/copy"), "$660.00 due"),
    ] {
      tab.resize(320, 568)
      expect tab.texts(css(".banner .own-balance")) == ["Your balance: {due}"]

      // A phone has the nav along its bottom.
      line = tab.bounding_boxes(css(".own-balance"))[0]
      nav = tab.bounding_boxes(css("nav"))[0]
      expect 0.0 <= line.y and line.y + line.height <= nav.y < 568.0
    }
  })
}

test "a bill says what to pack once it's printed, and what was packed once it's handed over" {
  play_family(family => {
    (party, id, pat) = (family.party, family.party.id, family.party.pat)
    order_copy(family.cy, id, 660, quantity: 3)
    (cys, couples) = (open_bill(pat, id, "cy"), open_bill(pat, id, the_couple))
    expect cys.count(css(".packing")) == 0 and couples.count(css(".packing")) == 0

    send_to_print(party)
    wait(5s)
    expect cys.texts(css(".packing")) == ["Pack 3 of Keepsake, 6 × 6 in, Oat linen."]
    expect couples.texts(css(".packing")) == ["Pack 1 of Classic, 10 × 10 in, Oat linen."]

    pay(pat, id, "cy", 660)
    pat.send(collecting(party, "cy"))
    wait(5s)
    expect cys.texts(css(".packing")) == ["Packed 3 of Keepsake, 6 × 6 in, Oat linen."]
  })
}

test "a copy is packed in its own cover, and one that was left out isn't packed" {
  play_family(family => {
    (party, id, pat) = (family.party, family.party.id, family.party.pat)
    order_copy(family.cy, id, 2_000, size: "Heirloom", cover: "Navy velvet", quantity: 2)
    print_with_deposits(party)
    expect open_bill(pat, id, "cy").texts(css(".packing"))
      == ["Pack 2 of Heirloom, 12 × 12 in, Navy velvet."]
    expect open_bill(pat, id, "di").count(css(".packing")) == 0
  })
}

test "a removed relative's bill is listed only if it has a record, and is marked until they're back" {
  set_time_limit(2m)
  play_family(family => {
    (party, id, pat) = (family.party, family.party.id, family.party.pat)
    pay(pat, id, "cy", 50)
    refund(pat, id, "cy", 50)
    for name in ["cy", "di"] { remove_guest(party, name) }
    (studio, bill) = (pat.open_tab("/weddings/{id}"), open_bill(pat, id, "cy"))
    expect studio.texts(css(".bills td:first-child"))
      == ["The couple", "cy No longer a relative cy@example.com"]
    expect bill.has_text(css("hgroup"), "No longer a relative")
    expect bill.is_visible("Nothing on this bill has been printed.")

    _ = family.cy.send(Server.invitations.accept(party.family_code))
    wait(5s)
    expect studio.texts(css(".bills td:first-child")) == ["The couple", "cy cy@example.com"]
    expect not bill.has_text(css("hgroup"), "No longer a relative")
    expect family.cy.open_tab("/weddings/{id}/copy").texts(css(".entries strong"))
      == ["Payment of $50.00", "Refund of $50.00"]
  })
}
