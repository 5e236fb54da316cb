// The sheet that's printed for the lab, in a browser.
import calls { Edit }
import test_tabs { BrowserTab, css }
import server/scenarios
import ../share/orders { Album }
import ../share/products { AlbumSize, Cover, ProductName }
import ./albums { AlbumChoice }
import ./catalog
import ./helpers { Party, binding_named, order_album, order_copy, play_wedding, send_to_print }
import ./prices
import ./state { CoupleNames, UserName }
import ./weddings { Details }

with scenarios, test_tabs

// In pixels: Letter and A4 inside Chromium's own margins, and A4 inside margins of an inch.
const paper_widths = [739, 717, 602]

// Sends the order, and returns the printout's lines once they've been seen to fit each paper.
fn printed_lines(party: Party) -> List<Text> {
  send_to_print(party)
  tab = party.pat.open_tab("/weddings/{party.id}")
  tab.set_printing(true)
  for width in paper_widths {
    tab.resize(width, 1_000)
    expect_to_fit(tab, F64(width))
  }

  tab.texts(css(".to-print td")).chunks(5).map(row => row.join(" | "))
}

fn expect_to_fit(tab: BrowserTab, width: F64) {
  cells = css(".to-print :is(th, td)")
  expect tab.bounding_boxes(cells).all(box => box.x >= 0.0 and box.x + box.width <= width)
  expect not tab.overflows_horizontally(cells)
  expect not tab.overflows_horizontally(css(".to-print div"))
  expect not tab.overflows_horizontally(css("html"))
}

test "a relative's long name cuts nothing off the printout" {
  play_wedding(party => {
    name = UserName.of("x".repeat(100)) else never
    order_album(party.ann, party.id, 40)
    order_copy(party.relative_called(name, mailbox: "cy"), party.id, 900, quantity: 2)
    order_copy(party.relative("di"), party.id, 900, cover: "Navy velvet", quantity: 3)
    expect printed_lines(party) == [
      "Main album | Classic, 10 × 10 in | Oat linen | 1 | $760.00",
      "{name} | Keepsake, 6 × 6 in | Oat linen | 2 | $440.00",
      "di | Keepsake, 6 × 6 in | Navy velvet | 3 | $810.00",
    ]
  })
}

// The widest letter, the widest character of all, and text that breaks in other ways or not at all.
const fillers: List<Text> = ["W", "\u{fdfd}", "W\u{a0}W", "W W", "漢", "\u{1f492}"]

fn filled_with(filler: Str, length: Int) -> Text {
  var text = Text(filler.repeat(length / filler.char_count()))
  text.add("W".repeat(length - text.char_count()))
  text
}

test "the printout fits when every name is as long, and every figure as large, as is allowed" {
  set_time_limit(5m)
  play_wedding(party => {
    (id, pat, filler) = (party.id, party.pat, fillers[each(0..fillers.size)])
    name = ProductName.of(filled_with(filler, 40)) else never
    size = AlbumSize { name, width: 30, height: 30, page_price: 10_000, copy_page_price: 9_999.99 }
    pat.send(Server.catalog.add_size(size))
    pat.send(Server.catalog.add_cover(Cover { name, color: :charcoal, price: 10_000 }))

    details = pat.send(Server.weddings.heading(id)).details
    names = CoupleNames.of(filled_with(filler, 60)) else never
    _ = pat.send(Server.weddings.change(id, Edit.of(details, Details { ..details, names })))
    binding = binding_named(pat.send(Server.prices.list()), name, name)
    choice = AlbumChoice(Album { binding, pages: 200, title: names })
    _ = party.ann.send(Server.albums.save(id, binding, Edit.of(none, some(choice))))

    buyer = UserName.of(filled_with(filler, 100)) else never
    order_copy(
      party.relative_called(buyer, mailbox: "cy"),
      id,
      30_000_000,
      size: name,
      cover: name,
      quantity: 10,
    )
    books = "{name}, 30 × 30 in | {name} (Charcoal)"
    expect printed_lines(party)
      == [
        "Main album | {books} | 1 | $2,010,000.00",
        "{buyer} | {books} | 10 | $20,099,980.00",
      ].map(line => line.replace("\u{a0}", " "))
  })
}
