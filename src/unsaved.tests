// What a customer's forms say about changes that haven't been saved, in a browser.
import test_tabs { BrowserTab, css, role }
import server/scenarios
import server/scenarios { wait }
import ../share/orders { Binding }
import ./albums
import ./helpers {
  Family, bill_named, choose, history_of, order_album, order_copy, own_bill_of, placed_copy,
  play_family, play_wedding, send_to_print,
}

with scenarios, test_tabs

const order_form = "form.order"
const delivery_form = ".delivery form"
const refusal = "Save or undo your changes first."

fn undo_button(form: Str) -> Text { css("{form} button", text: "Undo changes") }

// The words and the button always come together.
fn says_unsaved(tab: BrowserTab, form: Str) -> Bool {
  says_so = tab.has_text(css(form), "Not saved yet.")
  expect tab.is_visible(undo_button(form)) == says_so
  says_so
}

test "new words for the cover are marked as unsaved, and have to be saved before finishing" {
  play_wedding(party => {
    order_album(party.ann, party.id, 40)
    tab = party.ann.open_tab("/weddings/{party.id}/album")
    studio = party.pat.open_tab("/weddings/{party.id}")
    tab.type("Words on the cover", "Ann and Bo")
    expect says_unsaved(tab, order_form)
    for _ in 0..2 {
      tab.reload()
      expect says_unsaved(tab, order_form) and tab.value("Words on the cover") == "Ann and Bo"
      tab.click("We've finished")
      wait(5s)
      expect tab.is_visible(refusal)
      expect studio.has_text(css(".banner"), "The couple may still be making changes.")
    }

    tab.click("Save changes")
    expect not says_unsaved(tab, order_form)
    tab.click("We've finished")
    expect not tab.is_visible(refusal)
    send_to_print(party)
    wait(5s)
    expect studio.is_visible("Each cover reads “Ann and Bo”.")
  })
}

test "on a phone, the refusal to finish is in view, and undoing changes nothing that's saved" {
  play_wedding(party => {
    order_album(party.ann, party.id, 40)
    tab = party.ann.open_tab("/weddings/{party.id}/album")
    tab.resize(320, 568)
    tab.type("Pages", each("44", "41"))
    expect says_unsaved(tab, order_form)
    tab.click("We've finished")

    message = tab.bounding_box(role(:alert))
    expect tab.has_text(role(:alert), refusal)
    expect 0.0 <= message.y and message.y + message.height <= 568.0

    tab.click("Undo changes")
    expect tab.value("Pages") == "40" and not says_unsaved(tab, order_form)
    tab.click("We've finished")
    ours = party.ann.send(Server.albums.show(party.id))
    expect ours.is_finished and ours.album?.price() == some(760)
    expect history_of(party.ann, party.id).size == 1
  })
}

test "an unsaved limit and address are both marked after a reload, and are undone separately" {
  play_family(family => {
    (id, pat, cy) = (family.party.id, family.party.pat, family.cy)
    choose(cy, id, :mail("12 Elm St"))
    tab = cy.open_tab("/weddings/{id}/copy")
    tab.type("The most I'd pay ($)", "500")
    tab.type("Postal address", "9 Oak Ave")
    tab.reload()
    expect says_unsaved(tab, order_form) and says_unsaved(tab, delivery_form)

    tab.click(undo_button(order_form))
    expect tab.value("The most I'd pay ($)") == "300.00" and not says_unsaved(tab, order_form)
    expect tab.value("Postal address") == "9 Oak Ave" and says_unsaved(tab, delivery_form)
    expect bill_named(pat, id, "cy").row.delivery == some(:mail("12 Elm St"))

    tab.click("Save delivery")
    expect not says_unsaved(tab, delivery_form) and placed_copy(cy, id).choice.limit == 300
    expect bill_named(pat, id, "cy").row.delivery == some(:mail("9 Oak Ave"))
  })
}

test "a form for a first order says nothing about being unsaved" {
  play_wedding(party => {
    ours = party.ann.open_tab("/weddings/{party.id}/album")
    ours.type("Pages", "40")
    expect not says_unsaved(ours, order_form)
    ours.click("Order this album")
    expect not says_unsaved(ours, order_form)

    mine = party.relative("cy").open_tab("/weddings/{party.id}/copy")
    mine.type("The most I'd pay ($)", "300")
    expect not says_unsaved(mine, order_form)
    mine.click("Order my copy")
    expect mine.is_visible("Save changes") and not says_unsaved(mine, order_form)
  })
}

test "a change made just after a save can be undone while that save's toast is showing" {
  play_wedding(party => {
    order_album(party.ann, party.id, 40)
    tab = party.ann.open_tab("/weddings/{party.id}/album")
    for button in ["Save changes", "Keepsake"] { tab.click(button) }
    expect tab.is_visible("Your album has been saved.")
    tab.click("Undo changes")
    expect tab.is_checked("Classic") and not says_unsaved(tab, order_form)
  })
}

// ## Any field, after anything that a customer might do

// An odd value is one that can't be saved, if the field has such a thing.
type Variation = usual | other | odd

type Deed =
  | size(Variation)
  | cover(Variation)
  | number(Variation)  // of pages, or of copies
  | words_or_limit(Variation)
  | collect
  | address(Variation)
  | save(is_delivery: Bool)
  | undo(is_delivery: Bool)
  | reload
  | save_elsewhere  // as a partner or another device would

type Customer { family: Family, is_couple: Bool, tab: BrowserTab }

test "a form says that it's unsaved exactly while one of its fields differs from what's saved" (
  is_couple: Bool,
  deeds: [Deed; 10],
) {
  set_time_limit(5m)
  play_deeds(is_couple, deeds)
}

// Those stories are slow, so few are drawn. This one is sure to reach every field.
test "a change to any one field is marked, also after a reload, until it's undone" {
  set_time_limit(5m)
  edits: List<Deed> = [
    :size(:odd), :cover(:other), :number(:other), :number(:odd), :words_or_limit(:other),
    :words_or_limit(:odd), :collect, :address(:other), :address(:odd),
  ]
  afterward: List<Deed> = [:reload, :undo(false), :undo(true)]
  play_deeds(each(true, false), edits.flat_map(deed => List.filled(1, deed) + afterward))
}

fn play_deeds(is_couple: Bool, deeds: [Deed]) {
  play_family(family => {
    tab = if is_couple {
      family.party.ann.open_tab("/weddings/{family.party.id}/album")
    } else {
      family.cy.open_tab("/weddings/{family.party.id}/copy")
    }

    customer = Customer { family, is_couple, tab }
    for deed in deeds {
      customer.perform(deed)
      wait(1s)
      expect says_unsaved(tab, order_form) == not customer.shows_saved_order()
      expect says_unsaved(tab, delivery_form) == not customer.shows_saved_delivery()
    }
  })
}

fn Customer.perform(self, deed: Deed) {
  (tab, id) = (@tab, @family.party.id)
  match (deed, @is_couple) {
    (:size(it), _) => tab.click(["Classic", "Keepsake", "Heirloom"][Int(it)])
    (:cover(it), _) => tab.click(["Oat linen", "Sage linen", "Navy velvet"][Int(it)])
    (:number(it), true) => tab.type("Pages", ["40", "44", "41"][Int(it)])
    (:number(it), false) => tab.type("How many copies", ["1", "2", "11"][Int(it)])
    (:words_or_limit(it), true) => tab.type("Words on the cover", ["Our day", "Us", ""][Int(it)])
    (:words_or_limit(it), false) =>
      tab.type("The most I'd pay ($)", ["300.00", "2000.00", "lots"][Int(it)])
    (:collect, _) => tab.click("Collect from the studio")
    (:address(it), _) => {
      tab.click("By mail, postage included")
      tab.type("Postal address", ["12 Elm St", "9 Oak Ave", ""][Int(it)])
    }
    (:save(is_delivery), _) => tab.click(if is_delivery { "Save delivery" } else { "Save changes" })
    (:undo(is_delivery), _) => {
      button = undo_button(if is_delivery { delivery_form } else { order_form })

      // A key reaches it even under a notice, which a person would scroll it away from.
      if tab.is_visible(button) { tab.press_in(button, "enter") }
      expect if is_delivery { @shows_saved_delivery() } else { @shows_saved_order() }
    }
    (:reload, _) => tab.reload()
    (:save_elsewhere, true) => {
      order_album(@family.bo, id, 44, cover: "Sage linen")
      choose(@family.bo, id, :mail("12 Elm St"))
    }
    (:save_elsewhere, false) => {
      order_copy(@family.cy, id, 2_000, cover: "Sage linen")
      choose(@family.cy, id, :collect)
    }
  }
}

fn Customer.shows_saved_order(self) -> Bool {
  (tab, id) = (@tab, @family.party.id)
  if @is_couple {
    album = @family.party.ann.send(Server.albums.show(id)).album else never
    return shows_binding(tab, album.binding)
      and tab.value("Pages") == "{album.pages}"
      and tab.value("Words on the cover") == album.title
  }

  placed = placed_copy(@family.cy, id)
  shows_binding(tab, placed.order.binding)
    and tab.value("How many copies") == "{placed.order.quantity}"
    and tab.value("The most I'd pay ($)") == "{placed.choice.limit}"
}

fn shows_binding(tab: BrowserTab, binding: Binding) -> Bool {
  tab.is_checked(binding.size.item.name) and tab.is_checked(binding.cover.item.name)
}

fn Customer.shows_saved_delivery(self) -> Bool {
  client = if @is_couple { @family.party.ann } else { @family.cy }
  collects = @tab.is_checked("Collect from the studio")
  mails = @tab.is_checked("By mail, postage included")
  match own_bill_of(client, @family.party.id).delivery {
    none => not collects and not mails
    some(:collect) => collects
    some(:mail(address)) => mails and @tab.value("Postal address") == address
  }
}
