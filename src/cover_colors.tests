// A cover is named with its color, wherever anyone sees it.
import test_tabs { BrowserTab, css }
import server/scenarios
import server/scenarios { wait }
import ../share/products { Cover }
import ./catalog
import ./helpers {
  history_of, open_bill, order_album, order_copy, play_wedding, send_to_print, the_couple,
}

with scenarios, test_tabs

test "two covers of one name are told apart when they're offered, printed and packed" {
  set_time_limit(2m)
  play_wedding(party => {
    (id, pat) = (party.id, party.pat)
    pat.send(Server.catalog.add_cover(Cover { name: "Linen", color: :ivory, price: 40 }))
    pat.send(Server.catalog.add_cover(Cover { name: "Linen", color: :navy, price: 40 }))
    pat.send(Server.catalog.add_cover(Cover { name: "Navy silk", color: :charcoal, price: 40 }))
    ours = party.ann.open_tab("/weddings/{id}/album")
    expect ours.texts(css(".choice:has(.swatch) strong")) == [
      "Oat linen", "Linen (Ivory)", "Linen (Navy)", "Navy silk (Charcoal)", "Sage linen",
      "Blush silk", "Navy velvet", "Cognac leather",
    ]

    ours.type("Pages", "40")
    for button in ["Classic", "Linen (Ivory)", "Order this album"] { ours.click(button) }
    ours.close()
    for (name, cover) in [("cy", "Linen (Ivory)"), ("di", "Linen (Navy)")] {
      mine = party.relative(name).open_tab("/weddings/{id}/copy")
      for button in [cover, "No more pages: $220.00", "Order my copy"] { mine.click(button) }
      mine.close()
    }

    send_to_print(party)
    expect pat.open_tab("/weddings/{id}").texts(css(".to-print td:nth-child(3)"))
      == ["Linen (Ivory)", "Linen (Ivory)", "Linen (Navy)"]
    expect open_bill(pat, id, "di").texts(css(".packing"))
      == ["Pack 1 of Keepsake, 6 × 6 in, Linen (Navy)."]
    expect history_of(pat, id)[1] == "Ordered 40 pages: Classic, 10 × 10 in, Linen (Ivory)."
  })
}

// This reads all that each screen shows, with its labels, so it also covers a place that's added.
test "no screen names a cover without its color, before or after printing" {
  set_time_limit(5m)
  play_wedding(party => {
    (id, ann, cy, di) = (party.id, party.ann, party.relative("cy"), party.relative("di"))
    party.pat.send(Server.catalog.add_cover(Cover { name: "Suede", color: :wine, price: 40 }))
    order_album(ann, id, 40, cover: "Suede")
    order_copy(cy, id, 900, cover: "Suede")
    order_copy(di, id, 220, cover: "Suede")
    order_album(ann, id, 40)
    order_album(ann, id, 44, cover: "Suede")
    wait(11m)
    for is_printed in [false, true] {
      if is_printed { send_to_print(party) }
      for (reader, address) in [
        (copy party.pat, "/prices"),
        (copy party.pat, "/weddings/{id}"),
        (copy ann, "/weddings/{id}/album"),
        (copy cy, "/weddings/{id}/copy"),
      ] {
        expect_colors(reader.open_tab(address))
      }
    }

    for name in [the_couple, "cy"] { expect_colors(open_bill(party.pat, id, name)) }
  })
}

fn expect_colors(tab: BrowserTab) {
  screen = tab.screen()
  expect screen.contains("Suede")
  expect not screen.replace("Suede (Wine)", "").contains("Suede")
  tab.close()
}
