// What a customer's forms say about changes that haven't been saved, in a browser.
import test_tabs { BrowserTab, css, role }
import server/scenarios
import server/scenarios { wait }
import ./albums { order_album }
import ./billing { bill_named, play_family }
import ./copies { placed_copy }
import ./delivery { choose }
import ./history { history_of }
import ./invitations { play_wedding }
import ./printing { reviewed }

with scenarios, test_tabs

const order_form = "form.order"
const delivery_form = ".delivery form"
const refusal = "Save or undo your changes first."

fn undo_button(form: Str) -> Text { css("{form} button", text: "Undo changes") }

// The words and the button always come together.
fn says_unsaved(tab: BrowserTab, form: Str) -> Bool {
  says_so = tab.has_text(css(form), "Not saved yet.")
  expect tab.is_visible(undo_button(form)) == says_so
  says_so
}

test "new words for the cover are marked as unsaved, and have to be saved before finishing" {
  play_wedding(party => {
    order_album(party.ann, party.id, 40)
    tab = party.ann.open_tab("/weddings/{party.id}/album")
    studio = party.pat.open_tab("/weddings/{party.id}")
    tab.type("Words on the cover", "Ann and Bo")
    expect says_unsaved(tab, order_form)
    for _ in 0..2 {
      tab.reload()
      expect says_unsaved(tab, order_form) and tab.value("Words on the cover") == "Ann and Bo"
      tab.click("We've finished")
      wait(5s)
      expect tab.is_visible(refusal)
      expect studio.has_text(css(".banner"), "The couple may still be making changes.")
    }

    tab.click("Save changes")
    expect not says_unsaved(tab, order_form)
    tab.click("We've finished")
    expect not tab.is_visible(refusal)
    party.pat.send(reviewed(party))
    wait(5s)
    expect studio.is_visible("Each cover reads “Ann and Bo”.")
  })
}

test "on a phone, the refusal to finish is in view, and undoing changes nothing that's saved" {
  play_wedding(party => {
    order_album(party.ann, party.id, 40)
    tab = party.ann.open_tab("/weddings/{party.id}/album")
    tab.resize(320, 568)
    tab.type("Pages", each("44", "41"))
    expect says_unsaved(tab, order_form)
    tab.click("We've finished")

    // A phone has the nav along its bottom.
    (message, nav) = (tab.bounding_box(role(:alert)), tab.bounding_boxes(css("nav"))[0])
    expect tab.has_text(role(:alert), refusal)
    expect 0.0 <= message.y and message.y + message.height <= nav.y < 568.0

    tab.click("Undo changes")
    expect tab.value("Pages") == "40" and not says_unsaved(tab, order_form)
    tab.click("We've finished")
    ours = party.ann.send(Server.albums.show(party.id))
    expect ours.is_finished and ours.album?.price() == some(760)
    expect history_of(party.ann, party.id).size == 1
  })
}

test "an unsaved limit and address are both marked after a reload, and are undone separately" {
  play_family(family => {
    (id, pat, cy) = (family.party.id, family.party.pat, family.cy)
    choose(cy, id, :mail("12 Elm St"))
    tab = cy.open_tab("/weddings/{id}/copy")
    tab.type("The most I'd pay ($)", "500")
    tab.type("Postal address", "9 Oak Ave")
    tab.reload()
    expect says_unsaved(tab, order_form) and says_unsaved(tab, delivery_form)

    tab.click(undo_button(order_form))
    expect tab.value("The most I'd pay ($)") == "300.00" and not says_unsaved(tab, order_form)
    expect tab.value("Postal address") == "9 Oak Ave" and says_unsaved(tab, delivery_form)
    expect bill_named(pat, id, "cy").row.delivery == some(:mail("12 Elm St"))

    tab.click("Save delivery")
    expect not says_unsaved(tab, delivery_form) and placed_copy(cy, id).choice.limit == 300
    expect bill_named(pat, id, "cy").row.delivery == some(:mail("9 Oak Ave"))
  })
}
