// What a press orders after the studio has edited the price list under an open form, in a browser.
import test_tabs { BrowserTab, css }
import server/scenarios
import server/scenarios { TestClient, becomes_true, wait }
import ../share/money { dollars }
import ../share/orders { Binding }
import ../share/products { AlbumSize, Cover, CoverColor, Inches, Money, Price, PriceList }
import ./albums
import ./copies
import ./helpers {
  Party, edit_cover, edit_size, order_album, order_copy, placed_copy, play_wedding, remove_cover,
  set_page_prices, size_named,
}
import ./prices

with scenarios, test_tabs

const limit_field = "The most I'd pay ($)"

fn album_price(party: Party) -> Money? {
  party.ann.send(Server.albums.show(party.id)).album?.price()
}

// A page puts back what was entered after each of these.
type Absence = stays | reload | reload_twice | go_back | new_tab

test "a raised price stops the couple's next press, also after a reload, and a second one orders" {
  set_time_limit(2m)
  play_wedding(party => {
    var tab = party.ann.open_tab("/weddings/{party.id}/album")
    tab.click("Sage linen")
    tab.type("Words on the cover", "Us")
    expect tab.texts(css(".total dd")) == ["$705.00"]
    set_page_prices(party.pat, "Heirloom", 30, 11)
    wait(5s)
    match Absence.all[each(0..Absence.all.size)] {
      :stays => {}
      :reload => tab.reload()
      :reload_twice => for _ in 0..2 { tab.reload() }
      :go_back => {
        tab.click("Prices")
        tab.back()
      }
      :new_tab => {
        tab.close()
        tab = party.ann.open_tab("/weddings/{party.id}/album")
      }
    }

    wait(1s)
    tab.click("Order this album")
    expect album_price(party) is none
    expect tab.is_visible(
      "The price list has changed. This is Heirloom, 12 × 12 in, Sage linen, and now costs $945.00."
    )

    tab.click("Order this album")
    expect album_price(party) == some(945)
  })
}

// The page may put back only the first of two picks, which README.md gives as a limit. So the price
// is read from the form.
test "whichever of two picks is edited, a press after a reload is stopped, and a second one orders" {
  set_time_limit(2m)
  play_wedding(party => {
    tab = party.ann.open_tab("/weddings/{party.id}/album")
    if each("size", "cover") == "size" {
      for choice in ["Classic", "Sage linen"] { tab.click(choice) }
      set_page_prices(party.pat, "Classic", 19, 8)
    } else {
      for choice in ["Sage linen", "Classic"] { tab.click(choice) }
      edit_cover(party.pat, "Sage linen", it => Cover { ..it, price: 75 })
    }

    tab.reload()
    wait(1s)
    total = tab.texts(css(".total dd"))[0]
    tab.click("Order this album")
    expect tab.has_text(css(".form-error"), "now costs {total}.") and album_price(party) is none
    tab.click("Order this album")
    expect album_price(party).map(price => dollars(price)) == total
  })
}

test "an edit to another size stops nobody" {
  play_wedding(party => {
    tab = party.ann.open_tab("/weddings/{party.id}/album")
    tab.click("Sage linen")
    set_page_prices(party.pat, "Gallery", 30, 10)
    wait(5s)
    tab.click("Order this album")
    expect album_price(party) == some(705)
  })
}

test "an edit that has been undone stops nobody" {
  play_wedding(party => {
    tab = party.ann.open_tab("/weddings/{party.id}/album")
    tab.click("Sage linen")
    set_page_prices(party.pat, "Heirloom", 30, 11)
    expect becomes_true(5s, () => tab.texts(css(".total dd")) == ["$945.00"])
    set_page_prices(party.pat, "Heirloom", 22, 11)
    wait(5s)
    tab.click("Order this album")
    expect album_price(party) == some(705)
  })
}

test "an edit to a size's price for copies stops the couple too, though their price is the same" {
  play_wedding(party => {
    tab = party.ann.open_tab("/weddings/{party.id}/album")
    tab.click("Sage linen")
    set_page_prices(party.pat, "Heirloom", 22, 12)
    wait(5s)
    tab.click("Order this album")
    expect album_price(party) is none
    expect tab.is_visible(
      "The price list has changed. This is Heirloom, 12 × 12 in, Sage linen, and now costs $705.00."
    )

    tab.click("Order this album")
    expect album_price(party) == some(705)
  })
}

test "whoever has picked a cover that's then removed has to choose another" {
  play_wedding(party => {
    (id, cy) = (party.id, party.relative("cy"))
    ours = party.ann.open_tab("/weddings/{id}/album")
    ours.click("Sage linen")
    remove_cover(party.pat, "Sage linen")
    wait(5s)
    ours.click("Order this album")
    expect album_price(party) is none
    expect ours.is_visible("That size or cover is no longer offered. Choose another.")
    for button in ["Blush silk", "Order this album"] { ours.click(button) }
    expect album_price(party) == some(730)

    mine = cy.open_tab("/weddings/{id}/copy")
    mine.click("Navy velvet")
    mine.type(limit_field, "400")
    remove_cover(party.pat, "Navy velvet")
    wait(5s)
    mine.click("Order my copy")
    expect cy.send(Server.copies.show(id)).placed is none
    expect mine.is_visible("That cover is no longer offered. Choose another.")
  })
}

test "a cover that's edited into another stops whoever picked it, but not someone who keeps it" {
  set_time_limit(2m)
  play_wedding(party => {
    (id, cy, di) = (party.id, party.relative("cy"), party.relative("di"))
    order_album(party.ann, id, 40)
    order_copy(di, id, 400, cover: "Blush silk")
    (cys, dis) = (cy.open_tab("/weddings/{id}/copy"), di.open_tab("/weddings/{id}/copy"))
    cys.click("Blush silk")
    cys.type(limit_field, "400")
    wine_velvet = Cover { name: "Wine velvet", color: :wine, price: 120 }
    edit_cover(party.pat, "Blush silk", _ => copy wine_velvet)
    wait(5s)
    cys.click("Order my copy")
    expect cy.send(Server.copies.show(id)).placed is none
    expect cys.is_visible(
      "The price list has changed. This is Keepsake, 6 × 6 in, Wine velvet, and now costs $300.00."
    )

    cys.click("Order my copy")
    expect placed_copy(cy, id).order.binding.cover.item.name == "Wine velvet"

    dis.type(limit_field, "450")
    dis.click("Save changes")
    kept = placed_copy(di, id)
    expect kept.choice.limit == 450 and kept.order.price(40) == 250
    expect kept.order.binding.cover.item.name == "Blush silk"
  })
}

// Covers are listed by price, and the first is preselected.
test "a preselected cover stays selected when an edit moves it down the list" {
  play_wedding(party => {
    tab = party.ann.open_tab("/weddings/{party.id}/album")
    edit_cover(party.pat, "Blush silk", it => Cover { ..it, price: 10 })
    wait(5s)
    tab.click("Order this album")
    expect album_price(party) == some(700)
  })
}

// Sizes are listed from the largest, which is preselected for the couple, to the smallest, which is
// for a relative.
test "a preselected size stays selected when an edit puts another in its place" {
  set_time_limit(2m)
  play_wedding(party => {
    ours = party.ann.open_tab("/weddings/{party.id}/album")
    edit_size(party.pat, "Classic", it => AlbumSize { ..it, width: 20, height: 20 })
    wait(5s)
    ours.click("Order this album")
    expect album_price(party) == some(700)

    mine = party.relative("cy").open_tab("/weddings/{party.id}/copy")
    edit_size(party.pat, "Classic", it => AlbumSize { ..it, width: 4, height: 4 })
    wait(5s)
    expect mine.texts(css(".choice:has(.outline) strong")) == ["Heirloom", "Keepsake", "Classic"]
    expect mine.is_checked("Keepsake")
  })
}

test "an edit from before they picked it stops nobody, whatever they picked on an earlier visit" {
  play_wedding(party => {
    earlier = party.ann.open_tab("/weddings/{party.id}/album")
    earlier.click("Classic")
    set_page_prices(party.pat, "Classic", 20, 8)
    tab = party.ann.open_tab("/weddings/{party.id}/album")
    set_page_prices(party.pat, "Classic", 21, 8)
    wait(5s)
    tab.click("Classic")
    tab.click("Order this album")
    expect album_price(party) == some(670)
  })
}

test "picking another cover doesn't excuse an edited size, and nor does being told of an earlier edit" {
  play_wedding(party => {
    tab = party.ann.open_tab("/weddings/{party.id}/album")
    for (page_price, cover, total) in [
      (30, "Sage linen", "$945.00"), (31, "Blush silk", "$1,000.00"),
    ] {
      set_page_prices(party.pat, "Heirloom", Price.of(Money.units(page_price * 100)) else never, 11)
      wait(5s)
      tab.click(cover)
      tab.click("Order this album")
      expect tab.has_text(css(".form-error"), "now costs {total}.") and album_price(party) is none
    }

    tab.click("Order this album")
    expect album_price(party) == some(1_000)
  })
}

test "someone who has been told, and then reloads, keeps their entries and isn't stopped again" {
  play_wedding(party => {
    tab = party.ann.open_tab("/weddings/{party.id}/album")
    tab.click("Sage linen")
    set_page_prices(party.pat, "Heirloom", 30, 11)
    wait(5s)
    tab.click("Order this album")
    expect album_price(party) is none
    tab.reload()
    tab.click("Order this album")
    expect album_price(party) == some(945)
  })
}

test "a relative who hasn't begun is offered the couple's new shape and cover, and isn't stopped" {
  play_wedding(party => {
    (id, cy) = (party.id, party.relative("cy"))
    order_album(party.ann, id, 40)
    tab = cy.open_tab("/weddings/{id}/copy")
    order_album(party.ann, id, 40, size: "Gallery", cover: "Navy velvet")
    wait(5s)
    tab.type(limit_field, "400")
    tab.click("Order my copy")
    expect placed_copy(cy, id).order.binding.summary() == "Postcard, 7 × 5 in, Navy velvet"
  })
}

test "a copy's own size, once the studio gives it the album's new shape, is unsaved and told of" {
  play_wedding(party => {
    (id, cy) = (party.id, party.relative("cy"))
    order_album(party.ann, id, 40)
    order_copy(cy, id, 400)
    order_album(party.ann, id, 40, size: "Gallery")
    edit_size(party.pat, "Keepsake", it => AlbumSize { ..it, width: 8 })
    tab = cy.open_tab("/weddings/{id}/copy")
    expect tab.is_visible("Not saved yet.")
    tab.click("Save changes")
    expect tab.has_text(css(".form-error"), "This is Keepsake, 8 × 6 in, Oat linen")
    tab.click("Save changes")
    expect placed_copy(cy, id).standing is :cleared and not tab.is_visible("Not saved yet.")
  })
}

// ## Any edit, among any picks and presses

// The first is the one that's preselected.
type Entry = Int where 0 <= it <= 1
type Detail = name | looks | dearer | cheaper

type Deed =
  | pick_size(Entry)
  | pick_cover(Entry)
  | edit_size(Entry, Detail)
  | edit_cover(Entry, Detail)
  | press

type Visit {
  party: Party,
  relative: TestClient?,  // With none, it's the couple's form.
  tab: BrowserTab,
  size_ids: List<Text>,
  cover_ids: List<Text>,
  size: Entry = 0,
  cover: Entry = 0,
  // Whether what's selected has been edited since it was picked, or since they were told.
  is_size_edited: Bool = false,
  is_cover_edited: Bool = false,
  edits: Int = 0,
}

test "a press is stopped exactly if what's selected was edited, and otherwise orders just that" (
  is_couple: Bool,
  deeds: [Deed; 16],
) {
  set_time_limit(5m)
  play_wedding(party => {
    var visit = Visit(party, is_couple)
    ending: List<Deed> = [:press, :press]
    for deed in deeds.map(deed => copy deed) + ending {
      visit.perform(deed)
      wait(3s)
    }
  })
}

fn Visit.new(party: Party, is_couple: Bool) -> Visit {
  list = party.pat.send(Server.prices.list())
  size_ids = [if is_couple { "Heirloom" } else { "Keepsake" }, "Classic"].map(
    name => size_named(list, name).id
  )
  cover_ids = list.covers[..2].map(cover => copy cover.id)
  if is_couple {
    tab = party.ann.open_tab("/weddings/{party.id}/album")
    return Visit { party, relative: none, tab, size_ids, cover_ids }
  }

  order_album(party.ann, party.id, 40, size: "Heirloom")
  cy = party.relative("cy")
  tab = cy.open_tab("/weddings/{party.id}/copy")
  tab.type(limit_field, "9000")
  Visit { party, relative: cy, tab, size_ids, cover_ids }
}

// What's on offer to this customer, and what they've ordered.
fn Visit.on_server(self) -> (PriceList, Binding?) {
  if @relative is some(cy) {
    mine = cy.send(Server.copies.show(@party.id))
    return (mine.prices, mine.placed?.order.binding)
  }

  ours = @party.ann.send(Server.albums.show(@party.id))
  (ours.prices, ours.album?.binding)
}

fn Visit.selected(self) -> Binding {
  Binding.from(@on_server().0, @size_ids[@size], @cover_ids[@cover]) else never
}

fn Visit.perform(edit self, deed: Deed) {
  (before, saved) = (@selected(), @on_server().1)
  match deed {
    :pick_size(entry) => {
      @tab.click(css("input[value='{@size_ids[entry]}']"))
      if entry != @size { (@size, @is_size_edited) = (entry, false) }
    }
    :pick_cover(entry) => {
      @tab.click(css("input[value='{@cover_ids[entry]}']"))
      if entry != @cover { (@cover, @is_cover_edited) = (entry, false) }
    }
    :edit_size(entry, detail) => {
      @edit_size(entry, detail)
      if @selected().size != before.size { @is_size_edited = true }
    }
    :edit_cover(entry, detail) => {
      @edit_cover(entry, detail)
      if @selected().cover != before.cover { @is_cover_edited = true }
    }
    :press => {
      @tab.click(css(".order button.primary"))
      is_stopped = @is_size_edited or @is_cover_edited
      warning = "The price list has changed. This is {before.summary()}, and now costs"
      expect @tab.has_text(css(".order"), warning) == is_stopped
      expect @on_server().1 == (if is_stopped { saved } else { some(before) })
      (@is_size_edited, @is_cover_edited) = (false, false)
    }
  }
}

// No edit puts back an earlier value, and a size stays square.
fn Visit.edit_size(edit self, entry: Entry, detail: Detail) {
  @edits += 1
  list = @party.pat.send(Server.prices.list())
  was = (Binding.from(list, @size_ids[entry], @cover_ids[0]) else never).size.item
  inches = Inches.of(12 + @edits) else never
  copy_page_price = price_after(@edits, detail)
  page_price = Price.of(copy_page_price * 2) else never
  changed = match detail {
    :name => AlbumSize { ..was, name: "Size {@edits}" }
    :looks => AlbumSize { ..was, width: inches, height: inches }
    :dearer | :cheaper => AlbumSize { ..was, page_price, copy_page_price }
  }

  edit_size(@party.pat, was.name, _ => copy changed)
}

fn Visit.edit_cover(edit self, entry: Entry, detail: Detail) {
  @edits += 1
  list = @party.pat.send(Server.prices.list())
  was = (Binding.from(list, @size_ids[0], @cover_ids[entry]) else never).cover.item
  next_color = CoverColor.all[(Int(was.color) + 1) % CoverColor.all.size]
  changed = match detail {
    :name => Cover { ..was, name: "Cover {@edits}" }
    :looks => Cover { ..was, color: next_color }
    :dearer | :cheaper => Cover { ..was, price: price_after(@edits, detail) }
  }

  edit_cover(@party.pat, was.name, _ => copy changed)
}

fn price_after(edits: Int, detail: Detail) -> Price {
  Price.of(Money.units((if detail is :dearer { 10_000 } else { 100 }) + edits)) else never
}
