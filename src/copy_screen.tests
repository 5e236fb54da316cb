// A relative's screen, in a browser.
import test_tabs { css }
import server/scenarios
import server/scenarios { becomes_true }
import ../share/products { AlbumSize }
import ./catalog
import ./helpers {
  order_album, order_copy, placed_copy, play_family, play_wedding, set_page_prices, withdraw_album,
}

with scenarios, test_tabs

test "a relative chooses among the sizes that fit, and sees what their limit covers" {
  play_wedding(party => {
    tab = party.relative("cy").open_tab("/weddings/{party.id}/copy")
    expect tab.has_text(css(".empty"), "hasn't chosen their album yet")
    order_album(party.ann, party.id, 40, size: "Heirloom", cover: "Navy velvet")
    expect becomes_true(15s, () => tab.is_visible("Order my copy"))
    expect tab.texts(css(".choice:has(.outline) strong")) == ["Heirloom", "Classic", "Keepsake"]

    tab.click("Classic")
    tab.click("Sage linen")
    tab.type("How many copies", "2")
    expect tab.texts(css(".breakdown dd")) == ["$320.00", "$45.00", "× 2", "$730.00"]
    expect tab.is_visible("Reusing their design saves you $800.00.")
    expect tab.name_of(css("figure:last-child .book"))
      == "Classic, 10 × 10 in, Sage linen, 40 pages"

    tab.type("The most I'd pay ($)", "700")
    expect tab.has_text(css(".covers"), "less than the $730.00")
    tab.type("The most I'd pay ($)", "800")
    expect tab.has_text(css(".covers"), "up to 44 pages, so the couple can add 4")
    tab.click("10 more: $890.00")
    tab.click("Order my copy")
    expect tab.is_visible("Your copy is cleared to print, at $730.00.")
    expect tab.has_text(css(".banner"), "if it passes $890.00")
  })
}

test "a copy is drawn to scale beside the album" {
  play_wedding(party => {
    order_album(party.ann, party.id, 40, size: "Gallery")
    tab = party.relative("cy").open_tab("/weddings/{party.id}/copy")
    [album, postcard] = tab.bounding_boxes(css(".book .front")) else panic("there are two books")
    expect (album.width / album.height * 10.0).round() == 14.0
    expect (album.height / postcard.height * 10.0).round() == 20.0
    expect not album.overlaps(postcard)
  })
}

test "an open screen shows a hold as it happens, and one press accepts the new price" {
  play_wedding(party => {
    (id, cy) = (party.id, party.relative("cy"))
    order_album(party.ann, id, 40)
    order_copy(cy, id, 230)
    tab = cy.open_tab("/weddings/{id}/copy")
    order_album(party.ann, id, 44)
    expect becomes_true(15s, () => tab.is_visible("Your copy is on hold."))
    expect tab.has_text(css(".banner"), "At 44 pages it costs $238.00, which is $8.00 over")
    tab.click("Accept $238.00")
    expect tab.is_visible("Your copy is cleared to print, at $238.00.")
    expect placed_copy(cy, id).choice.limit == 238
  })
}

test "accepting a price doesn't accept a higher one that came meanwhile" {
  play_wedding(party => {
    (id, cy) = (party.id, party.relative("cy"))
    order_album(party.ann, id, 40)
    order_copy(cy, id, 230)
    order_album(party.ann, id, 44)
    tab = cy.open_tab("/weddings/{id}/copy")
    tab.set_network(:late_request(2s))
    tab.click("Accept $238.00")
    order_album(party.ann, id, 60)
    expect becomes_true(15s, () => tab.has_text(css("body"), "The price has changed again"))
    expect placed_copy(cy, id).choice.limit == 230
  })
}

test "after a change of shape a relative chooses again, and later cancels" {
  play_wedding(party => {
    (id, cy) = (party.id, party.relative("cy"))
    order_album(party.ann, id, 40)
    order_copy(cy, id, 230)
    order_album(party.ann, id, 40, size: "Gallery")
    tab = cy.open_tab("/weddings/{id}/copy")
    expect tab.has_text(css(".banner"), "now landscape, so it no longer fits your Keepsake")
    tab.click("Postcard")
    tab.click("Save changes")
    expect tab.is_visible("Your copy is cleared to print, at $200.00.")
    expect party.ann.open_tab("/weddings/{id}/album").texts(css(".buyer"))
      == ["cy asked for a copy"]

    tab.click("Cancel my copy")
    tab.click("Yes, cancel it")
    expect tab.is_visible("Order my copy") and tab.value("The most I'd pay ($)") == ""
  })
}

test "a price that rises as the order is sent is shown, and a second press takes it" {
  play_wedding(party => {
    order_album(party.ann, party.id, 40)
    tab = party.relative("cy").open_tab("/weddings/{party.id}/copy")
    tab.type("The most I'd pay ($)", "900")
    tab.set_network(:late_request(2s))
    tab.click("Order my copy")
    set_page_prices(party.pat, "Keepsake", 12, 6)
    expect becomes_true(15s, () => tab.has_text(css("form"), "now costs $280.00"))

    tab.set_network(:ok)
    expect becomes_true(15s, () => tab.texts(css(".total dd")) == ["$280.00"])
    tab.click("Order my copy")
    expect tab.is_visible("Your copy is cleared to print, at $280.00.")
  })
}

test "an open screen shows a price cut, and what the copy then saves" {
  play_wedding(party => {
    (id, cy) = (party.id, party.relative("cy"))
    order_album(party.ann, id, 40, size: "Heirloom")
    order_copy(cy, id, 360, size: "Classic")
    tab = cy.open_tab("/weddings/{id}/copy")
    set_page_prices(party.pat, "Classic", 7, 3)
    order_album(party.ann, id, 40)
    expect becomes_true(15s, () => tab.is_visible("Your copy is cleared to print, at $160.00."))
    expect tab.texts(css(".breakdown dd")) == ["$120.00", "$40.00", "$160.00"]
    expect tab.is_visible("Reusing their design saves you $160.00.")
    expect tab.has_text(css(".banner"), "if it passes $360.00")
  })
}

test "a portrait album holds every square copy, and a relative has to pick the one size that fits" {
  set_time_limit(2m)
  play_family(family => {
    (party, id) = (family.party, family.party.id)
    folio = AlbumSize { name: "Folio", width: 8, height: 11, page_price: 15, copy_page_price: 6 }
    party.pat.send(Server.catalog.add_size(folio))
    order_album(party.ann, id, 40, size: "Folio")
    studio = party.pat.open_tab("/weddings/{id}")
    expect studio.texts(css(".to-print td:last-child")) == ["$640.00"]
    expect studio.texts(css(".held .badge")) == ["Wrong shape", "Wrong shape"]
    studio.close()

    tab = family.di.open_tab("/weddings/{id}/copy")
    expect tab.texts(css(".choice:has(.outline) strong")) == ["Folio"]
    tab.click("Save changes")
    expect tab.is_visible("The album is portrait. Choose one of the sizes that are shown.")
    for button in ["Folio", "Save changes"] { tab.click(button) }
    expect tab.is_visible("At 40 pages this costs $280.00, which is over that limit.")
    tab.type("The most I'd pay ($)", "280")
    tab.click("Save changes")
    expect tab.is_visible("Your copy is cleared to print, at $280.00.")
  })
}

test "while the album is withdrawn, a relative can cancel or choose a delivery, but not change a copy" {
  play_family(family => {
    withdraw_album(family.party.ann, family.party.id)
    tab = family.cy.open_tab("/weddings/{family.party.id}/copy")
    expect tab.texts(css(".banner p")) == [
      "The couple has withdrawn their album for now. Your order and your limit of $300.00 will stand if they order it again.",
    ]
    expect tab.is_visible("Cancel my copy") and tab.is_visible("Save delivery")
    expect tab.count(css("form.order")) == 0
  })
}

test "a limit is put in pages, from no room at all to the longest album" {
  play_family(family => {
    tab = family.di.open_tab("/weddings/{family.party.id}/copy")
    expect tab.texts(css(".covers"))
      == ["That covers today's 40 pages. If the couple adds any, we'll ask you again."]
    tab.type("The most I'd pay ($)", "939.99")
    expect tab.texts(css(".covers"))
      == ["That covers up to 198 pages, so the couple can add 158 before we ask you again."]
    tab.type("The most I'd pay ($)", "940")
    expect tab.texts(css(".covers")) == ["That covers the album however long it gets."]
  })
}
