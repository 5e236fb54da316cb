import test_tabs { css }
import server/scenarios
import ../share/orders { Binding }
import ./account { joined, signed_in }
import ./albums
import ./helpers {
  binding_named, edit_cover, edit_size, order_album, placed_copy, play_wedding, saving_album,
  saving_copy,
}
import ./main { play }
import ./prices

with scenarios

test "a photographer adds, edits and removes a size" with test_tabs {
  play(() => {
    tab = signed_in("admin").open_tab("/prices")
    tab.click("Add a size")
    tab.type("Name", "Folio")
    tab.type("Width (in)", "8")
    tab.type("Height (in)", "11")
    tab.type("Main album page ($)", "15")
    tab.type("Copy page ($)", "15")
    tab.click("Add")
    expect tab.is_visible("A copy's page has to cost less than a main album's.")
    tab.type("Copy page ($)", "6.25")
    tab.click("Add")
    expect tab.texts(css("tbody td"))[..4] == ["Folio", "8 × 11 in, portrait", "$15.00", "$6.25"]

    tab.click("Edit Folio")
    tab.type("Height (in)", "8")
    tab.click("Save")
    expect tab.is_visible("8 × 8 in, square")
    tab.click("Remove Folio")
    tab.click("Remove")
    expect tab.is_visible("There are no sizes yet.")
  })
}

test "a photographer adds, edits and removes a cover" with test_tabs {
  play(() => {
    tab = signed_in("admin").open_tab("/prices")
    tab.click("Add a cover")
    tab.type("Name", "Suede")
    tab.type("Price ($)", "-1")
    tab.click("Add")
    expect tab.is_visible("Enter a price from 0 to 10,000.")
    tab.type("Price ($)", "80")
    tab.click("Add")
    tab.click("Edit Suede (Ivory)")
    tab.type("Price ($)", "85.50")
    tab.click("Save")
    expect tab.texts(css(".cover-samples small")) == ["$85.50"]
    tab.click("Remove Suede (Ivory)")
    tab.click("Remove")
    expect tab.is_visible("There are no covers yet.")
  })
}

test "the typical list is added once, and a customer can only read it" with test_tabs {
  play(() => {
    (pat, ann) = (signed_in("admin"), joined("ann"))
    expect ann.send(Server.catalog.add_typical()) fails e and e.kind is :forbidden
    pat.open_tab("/prices").click("Add a typical price list")
    expect pat.send(Server.catalog.add_typical()) fails e and e.message.contains("isn't empty")

    tab = ann.open_tab("/prices")
    expect tab.texts(css("td strong")) == ["Heirloom", "Gallery", "Classic", "Keepsake", "Postcard"]
    expect not tab.is_visible("Add a size") and not tab.is_visible("Edit Classic")
  })
}

// Each field of a size and a cover, and one edit that changes nothing.
type Detail =
  | size_name
  | width
  | height
  | page_price
  | copy_page_price
  | cover_name
  | color
  | cover_price
  | unchanged

fn with_new_detail(binding: Binding, detail: Detail) -> (AlbumSize, Cover) {
  var size = copy binding.size.item, cover = copy binding.cover.item
  match detail {
    :size_name => size.name = "Pocket"
    :width => size.width = 5
    :height => size.height = 5
    :page_price => size.page_price = 13
    :copy_page_price => size.copy_page_price = 5
    :cover_name => cover.name = "Navy paper"
    :color => cover.color = :wine
    :cover_price => cover.price = 89
    :unchanged => {}
  }

  (size, cover)
}

test "an album or a copy is ordered just as its screen showed it, or else refused" {
  play_wedding(party => {
    (id, ann, cy) = (party.id, copy party.ann, party.relative("cy"))
    order_album(ann, id, 40)
    shown = binding_named(party.pat.send(Server.prices.list()), "Keepsake", "Navy velvet")
    as_album = saving_album(ann, id, 40, size: "Keepsake", cover: "Navy velvet")
    as_copy = saving_copy(cy, id, 900, cover: "Navy velvet")
    detail = Detail.all[each(0..Detail.all.size)]
    (size, cover) = with_new_detail(shown, detail)
    edit_size(party.pat, "Keepsake", _ => copy size)
    edit_cover(party.pat, "Navy velvet", _ => copy cover)

    statuses = (cy.post_call(as_copy).status(), ann.post_call(as_album).status())
    expect statuses == (if detail is :unchanged { (200, 200) } else { (400, 400) })
    if detail is :unchanged {
      expect placed_copy(cy, id).order.binding == shown
      expect ann.send(Server.albums.show(id)).album?.binding == shown
    }
  })
}
