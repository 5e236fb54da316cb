// The couple's screen, in a browser.
import test_tabs { css }
import server/scenarios
import server/scenarios { checkpoint, wait }
import ../share/products { Cover }
import ./albums
import ./catalog
import ./helpers { mail_count, order_album, order_copy, placed_copy, play_family, play_wedding }

with scenarios, test_tabs

test "the couple sees the price and the drawing follow their choices, and orders" {
  play_wedding(party => {
    tab = party.ann.open_tab("/weddings/{party.id}/album")
    expect tab.texts(css(".breakdown dd")) == ["$660.00", "$40.00", "$700.00"]
    tab.click("Gallery")
    tab.click("Navy velvet")
    tab.click("Two more pages")
    expect tab.texts(css(".breakdown dt")) == ["32 pages at $21.00", "Navy velvet cover", "Total"]
    expect tab.texts(css(".breakdown dd")) == ["$672.00", "$90.00", "$762.00"]
    expect tab.name_of(css(".book")) == "Gallery, 14 × 10 in, Navy velvet, 32 pages"

    tab.click("Order this album")
    expect tab.is_visible("Your album is ordered.")
    expect party.ann.send(Server.albums.show(party.id)).album?.price() == some(762)
  })
}

test "the couple is told what a change will do before they save it" {
  play_wedding(party => {
    order_album(party.ann, party.id, 40)
    tab = party.ann.open_tab("/weddings/{party.id}/album")
    notice = css(".consequences")
    expect tab.count(notice) == 0
    tab.type("Pages", "44")
    expect tab.has_text(notice, "adds $72.00") and tab.has_text(notice, "Copies will cost more")
    tab.type("Pages", "38")
    expect tab.has_text(notice, "takes $36.00 off") and tab.has_text(notice, "puts no copy on hold")
    tab.click("Postcard")
    expect tab.has_text(notice, "whose copy isn't landscape")
    tab.click("Save changes")
    expect tab.count(notice) == 0
  })
}

test "new pages, cover and words are told of together, in the form and then in the history" {
  play_family(family => {
    (party, id) = (family.party, family.party.id)
    silk = Cover { name: "Navy-blue silk", color: :navy, price: 70 }
    party.pat.send(Server.catalog.add_cover(silk))
    tab = party.ann.open_tab("/weddings/{id}/album")
    tab.click("Navy-blue silk (Navy)")
    tab.type("Pages", "42")
    tab.type("Words on the cover", "Us")
    expect tab.texts(css(".consequences")) == [
      "Not saved yet. This adds $66.00 to your album. Copies will cost more too, and anyone whose limit that passes will be asked again.",
    ]

    tab.click("Save changes")
    expect tab.texts(css(".timeline span"))[0]
      == "Added 2 pages, making 42. Changed the cover to Navy-blue silk (Navy). Changed the title to “Us”."
  })
}

test "the couple isn't promised that nobody will be asked, and is told the same whoever is on hold" {
  play_wedding(party => {
    order_album(party.ann, party.id, 40)
    order_copy(party.relative("di"), party.id, each(220, 500))
    order_album(party.ann, party.id, 48)
    tab = party.ann.open_tab("/weddings/{party.id}/album")
    tab.type("Pages", "44")
    expect tab.texts(css(".consequences")) == [
      "Not saved yet. This takes $72.00 off your album. Saving puts no copy on hold. Anyone already on hold may be asked again.",
    ]

    tab.type("Pages", "48")
    tab.click("Sage linen")
    expect tab.texts(css(".consequences"))
      == ["Not saved yet. This adds $5.00 to your album. Saving puts no copy on hold."]
  })
}

// Cy's limit has no room to spare, and Di is on hold and has been asked, so whatever can happen to
// a relative happens to one of them.
test "what the form says about holds and asking is just what saving does" {
  set_time_limit(5m)
  play_wedding(party => {
    (id, cy) = (party.id, party.relative("cy"))
    order_album(party.ann, id, 40)
    order_copy(party.relative("di"), id, 220)
    order_album(party.ann, id, 48)
    order_copy(cy, id, 256)
    wait(11m)

    (tab, since) = (party.ann.open_tab("/weddings/{id}/album"), checkpoint())
    tab.type("Pages", each("44", "48", "50"))
    tab.click(each("Sage linen", "Heirloom", "Gallery"))
    said = tab.texts(css(".consequences")).join(" ")
    tab.click("Save changes")
    tab.close()
    wait(11m)

    is_asked = mail_count(since, "di") > 0
    expect is_asked == (said.contains("will be asked") or said.contains("may be asked"))
    expect (placed_copy(cy, id).standing is :cleared) == said.contains("puts no copy on hold")
  })
}

test "an odd page count is explained" {
  play_wedding(party => {
    tab = party.ann.open_tab("/weddings/{party.id}/album")
    tab.type("Pages", each("41", "8", "202"))
    tab.click("Order this album")
    expect tab.is_visible("Choose an even number from 10 to 200.")
  })
}

test "the couple finishes, thinks again, withdraws and orders anew" {
  play_wedding(party => {
    order_album(party.ann, party.id, 40)
    tab = party.ann.open_tab("/weddings/{party.id}/album")
    tab.click("We've finished")
    tab.click("We need more time")
    tab.click("Withdraw order")
    tab.click("Withdraw")
    expect party.ann.send(Server.albums.show(party.id)).album is none
    tab.click("Order this album")
    expect party.ann.send(Server.albums.show(party.id)).album?.pages == some(30)
  })
}
