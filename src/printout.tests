// The sheet that's printed for the lab, in a browser.
import test_tabs { BrowserTab, css }
import server/scenarios
import server/scenarios { TestClient, anonymous, checkpoint }
import ./account { mailed_code, signed_in }
import ./albums { order_album }
import ./copies { order_copy }
import ./invitations { Party, play_wedding }
import ./people
import ./printing { reviewed }
import ./reset
import ./state { UserName }

with scenarios, test_tabs

// In pixels: Letter and A4 inside Chromium's own margins, and A4 inside margins of an inch.
const paper_widths = [739, 717, 602]

fn relative_called(party: Party, name: UserName) -> TestClient {
  since = checkpoint()
  party.pat.send(Server.people.invite(name, "cy@example.com", :member))
  anonymous().send(Server.reset.set_password(mailed_code("cy", since), "a-password"))
  relative = signed_in("cy")
  _ = relative.send(Server.invitations.accept(party.family_code))
  relative
}

// Sends the order, and returns the printout's lines once they've been seen to fit each paper.
fn printed_lines(party: Party) -> List<Text> {
  party.pat.send(reviewed(party))
  tab = party.pat.open_tab("/weddings/{party.id}")
  tab.set_printing(true)
  for width in paper_widths {
    tab.resize(width, 1_000)
    expect_to_fit(tab, F64(width))
  }

  tab.texts(css(".to-print td")).chunks(5).map(row => row.join(" | "))
}

fn expect_to_fit(tab: BrowserTab, width: F64) {
  cells = css(".to-print :is(th, td)")
  expect tab.bounding_boxes(cells).all(box => box.x >= 0.0 and box.x + box.width <= width)
  expect not tab.overflows_horizontally(cells)
  expect not tab.overflows_horizontally(css(".to-print div"))
  expect not tab.overflows_horizontally(css("html"))
}

test "a relative's long name cuts nothing off the printout" {
  play_wedding(party => {
    name = UserName.of("x".repeat(100)) else never
    order_album(party.ann, party.id, 40)
    order_copy(relative_called(party, name), party.id, 900, quantity: 2)
    order_copy(party.relative("di"), party.id, 900, cover: "Navy velvet", quantity: 3)
    expect printed_lines(party) == [
      "Main album | Classic, 10 × 10 in | Oat linen | 1 | $760.00",
      "{name} | Keepsake, 6 × 6 in | Oat linen | 2 | $440.00",
      "di | Keepsake, 6 × 6 in | Navy velvet | 3 | $810.00",
    ]
  })
}
