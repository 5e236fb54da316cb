// A photographer's screens, and what everyone sees once an order has gone, in a browser.
import calls { Seen }
import test_tabs { css }
import server/scenarios
import server/scenarios { becomes_true, checkpoint, set_peer, wait }
import ./albums
import ./copies
import ./guest_list
import ./helpers {
  add_wedding, order_album, order_copy, play_wedding, reviewed, send_to_print, sheet_of,
  with_a_hold, with_an_asked_hold,
}
import ./history
import ./home
import ./printing

with scenarios, test_tabs

test "the sheet lists what will be printed and what's held, and adds up only the first" {
  play_wedding(party => {
    _ = with_a_hold(party)
    order_copy(
      party.relative("ed"),
      party.id,
      900,
      size: "Classic",
      cover: "Navy velvet",
      quantity: 2,
    )
    tab = party.pat.open_tab("/weddings/{party.id}")
    expect tab.texts(css(".stats dd")) == ["44", "4", "1", "$1,954.00"]
    expect tab.texts(css(".to-print td")).chunks(5).map(row => row.join(" | ")) == [
      "Main album | Classic, 10 × 10 in | Oat linen | 1 | $832.00",
      "cy cy@example.com | Keepsake, 6 × 6 in | Oat linen | 1 | $238.00",
      "ed ed@example.com | Classic, 10 × 10 in | Navy velvet | 2 | $884.00",
    ]
    expect tab.texts(css(".held td")) == [
      "di Over limit di@example.com Not asked yet",
      "Keepsake, 6 × 6 in",
      "Oat linen",
      "1",
      "$238.00",
    ]
  })
}

test "a photographer reviews, is told of a change, reviews again and sends" {
  play_wedding(party => {
    _ = with_an_asked_hold(party)
    tab = party.pat.open_tab("/weddings/{party.id}")
    tab.click("Mark as reviewed")
    expect tab.is_visible("Reviewed at 44 pages, and nothing has changed since.")

    // The couple's change lands while the photographer is being asked to confirm.
    tab.click("Send to print")
    expect tab.has_text(css("dialog"), "This leaves out 1 order on hold.")
    tab.set_network(:late_request(2s))
    tab.click("Send")
    order_album(party.ann, party.id, 42)
    expect becomes_true(15s, () => tab.has_text(css("body"), "Nothing was sent."))
    expect tab.is_visible("The page count changed from 44 to 42 after the review.")
    expect sheet_of(party).sent_at is none

    tab.set_network(:ok)
    tab.reload()
    tab.click("Mark as reviewed")
    tab.click("Send to print")
    expect tab.has_text(css("dialog"), "Send 3 books to print?")
    tab.click("Send")
    expect tab.is_visible("Print this sheet")
    expect tab.texts(css(".stats dd")) == ["42", "3", "0", "$1,254.00"]
  })
}

test "the sheet says whether a buyer on hold has been asked, and a send waits for that" {
  play_wedding(party => {
    _ = with_a_hold(party)
    tab = party.pat.open_tab("/weddings/{party.id}")
    for button in ["Mark as reviewed", "Send to print", "Send"] { tab.click(button) }
    expect tab.has_text(css("body"), "On hold, and not asked yet: di (di@example.com).")
    expect tab.texts(css(".asking")) == ["Not asked yet"]
    tab.close()

    wait(11m)
    later = party.pat.open_tab("/weddings/{party.id}")
    expect later.texts(css(".asking")) == ["Asked on Mar 1, 2027, 9:10 AM"]
    for button in ["Send to print", "Send"] { later.click(button) }
    expect later.is_visible("Left out")
    expect later.texts(css(".asking")) == ["Asked on Mar 1, 2027, 9:10 AM"]
  })
}

test "an open sheet says that a buyer couldn't be reached, once 24 hours have passed" {
  play_wedding(party => {
    _ = with_a_hold(party)
    set_peer("smtp", :status(550))
    wait(24h - 20s)
    tab = party.pat.open_tab("/weddings/{party.id}")
    expect tab.texts(css(".asking")) == ["Not asked yet"]
    expect becomes_true(30s, () => tab.texts(css(".asking")) == ["Couldn't be reached"])
  })
}

test "the list of weddings shows each one's stage and figures" {
  play_wedding(party => {
    _ = (with_an_asked_hold(party), add_wedding(party.pat, "Flo & Gus"))
    order_copy(party.relative("ed"), party.id, 300)
    tab = party.pat.open_tab("/")
    expect tab.texts(css("tbody tr:first-child td")) == [
      "Ann & Bo", "Sep 12, 2026", "Couple is choosing", "44", "2", "1", "$1,308.00", "$0.00",
      "$0.00", "0",
    ]

    party.ann.send(Server.albums.set_finished(party.id, Seen.of(2), true))
    expect becomes_true(
      15s,
      () => tab.texts(css("td .badge")) == ["Ready to review", "No album yet"],
    )
    sending = reviewed(party)
    expect becomes_true(15s, () => tab.is_visible("Ready to send"))
    party.pat.send(sending)
    expect becomes_true(15s, () => tab.texts(css("td .badge")) == ["No album yet", "Sent to print"])
  })
}

test "after printing, each person is told what became of their order" {
  play_wedding(party => {
    ((cy, di), address) = (with_an_asked_hold(party), "/weddings/{party.id}/copy")
    send_to_print(party)
    expect cy.open_tab(address).is_visible("Your copy has gone to print, at $238.00.")
    expect di.open_tab(address).has_text(css(".banner"), "wasn't printed and you owe nothing")
    expect party.relative("ed").open_tab(address).is_visible("It's too late to order a copy.")

    tab = party.ann.open_tab("/weddings/{party.id}/album")
    expect tab.is_visible("Your album has gone to print.") and not tab.is_visible("Save changes")
    expect tab.texts(css(".total dd")) == ["$832.00"]
  })
}

test "a photographer tells two Moms apart by addresses that no customer is sent" {
  play_wedding(party => {
    (id, ann, cy) = (party.id, copy party.ann, party.relative("cy"))
    order_album(ann, id, 40)
    order_copy(party.relative_called("Mom", mailbox: "ruth"), id, 900)
    order_copy(party.relative_called("Mom", mailbox: "joan"), id, 220)
    order_copy(cy, id, 900)
    order_album(ann, id, 42)
    tab = party.pat.open_tab("/weddings/{id}")
    expect tab.texts(css(".couple .email")) == ["ann@example.com"]
    expect tab.texts(css(".relative .name")) == ["cy", "Mom", "Mom"]
    expect tab.texts(css(".relative .email"))
      == ["cy@example.com", "ruth@example.com", "joan@example.com"]
    expect tab.texts(css(".to-print .email")) == ["cy@example.com", "ruth@example.com"]
    expect tab.texts(css(".held .email")) == ["joan@example.com"]
    tab.set_printing(true)
    expect tab.screen().contains("Mom") and not tab.screen().contains("@example.com")
    tab.close()

    since = checkpoint()
    expect send_to_print(party) fails e and e.message.ends_with(": Mom (joan@example.com).")
    wait(11m)
    send_to_print(party)
    wait(1m)
    for address in ["ruth@example.com", "joan@example.com"] {
      expect since.places_reached(address).all(place => place == :mail(address))
      for customer in [copy ann, copy cy] {
        replies = [
          customer.post_call(Server.albums.show(id)),
          customer.post_call(Server.copies.show(id)),
          customer.post_call(Server.history.recent(id)),
          customer.post_call(Server.home.my_weddings()),
          customer.post_call(Server.guest_list.show(id)),
          customer.post_call(Server.printing.sheet(id)),
        ]
        expect not replies.any(reply => reply.contains(address))
      }
    }
  })
}
