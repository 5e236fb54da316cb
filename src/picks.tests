// What a press orders after the studio has edited the price list under an open form, in a browser.
import test_tabs { css }
import server/scenarios
import server/scenarios { wait }
import ../share/products { Cover }
import ./albums { order_album, set_page_prices }
import ./catalog { edit_cover }
import ./copies { order_copy, placed_copy }
import ./invitations { Party, play_wedding }

with scenarios, test_tabs

const limit_field = "The most I'd pay ($)"

fn album_price(party: Party) -> products.Money? {
  party.ann.send(Server.albums.show(party.id)).album?.price()
}

test "a raised price stops the couple's next press, also after a reload, and a second one orders" {
  play_wedding(party => {
    tab = party.ann.open_tab("/weddings/{party.id}/album")
    tab.click("Sage linen")
    expect tab.texts(css(".total dd")) == ["$705.00"]
    set_page_prices(party.pat, "Heirloom", 30, 11)
    wait(5s)
    if each(false, true) { tab.reload() }
    tab.click("Order this album")
    expect album_price(party) is none
    expect tab.is_visible(
      "The price list has changed. This is Heirloom, 12 × 12 in, Sage linen, and now costs $945.00."
    )

    tab.click("Order this album")
    expect album_price(party) == some(945)
  })
}

test "an edit to another size stops nobody" {
  play_wedding(party => {
    tab = party.ann.open_tab("/weddings/{party.id}/album")
    tab.click("Sage linen")
    set_page_prices(party.pat, "Gallery", 30, 10)
    wait(5s)
    tab.click("Order this album")
    expect album_price(party) == some(705)
  })
}

test "a cover that's edited into another stops whoever picked it, but not someone who keeps it" {
  play_wedding(party => {
    (id, cy, di) = (party.id, party.relative("cy"), party.relative("di"))
    order_album(party.ann, id, 40)
    order_copy(di, id, 400, cover: "Blush silk")
    (cys, dis) = (cy.open_tab("/weddings/{id}/copy"), di.open_tab("/weddings/{id}/copy"))
    cys.click("Blush silk")
    cys.type(limit_field, "400")
    edit_cover(party.pat, "Blush silk", Cover { name: "Wine velvet", color: :wine, price: 120 })
    wait(5s)
    cys.click("Order my copy")
    expect cy.send(Server.copies.show(id)).placed is none
    expect cys.is_visible(
      "The price list has changed. This is Keepsake, 6 × 6 in, Wine velvet, and now costs $300.00."
    )

    cys.click("Order my copy")
    expect placed_copy(cy, id).order.binding.cover.item.name == "Wine velvet"

    dis.type(limit_field, "450")
    dis.click("Save changes")
    kept = placed_copy(di, id)
    expect kept.choice.limit == 450 and kept.order.price(40) == 250
    expect kept.order.binding.cover.item.name == "Blush silk"
  })
}

// Covers are listed by price, and the first is preselected.
test "a preselected cover stays selected when an edit moves it down the list" {
  play_wedding(party => {
    tab = party.ann.open_tab("/weddings/{party.id}/album")
    edit_cover(party.pat, "Blush silk", Cover { name: "Blush silk", color: :blush, price: 10 })
    wait(5s)
    tab.click("Order this album")
    expect album_price(party) == some(700)
  })
}
