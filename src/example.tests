// The example in README.md, step by step. If this has to change, so does that.
import test_tabs { BrowserTab, css, open_tab }
import server/scenarios
import server/scenarios { checkpoint, wait }
import ./account { join_by_form, sign_in_by_form }
import ./helpers { last_mail }
import ./main { play }

with scenarios, test_tabs

fn press(tab: BrowserTab, buttons: [Str]) {
  for button in buttons { tab.click(button) }
}

fn join_by_link(tab: BrowserTab, link: Str, name: Str) {
  tab.click("Sign out")
  tab.visit("/join/{link.cut_last('/').1 else never}")
  join_by_form(tab, name)
}

fn open_wedding_as(tab: BrowserTab, name: Str) {
  tab.click("Sign out")
  sign_in_by_form(tab, name, "a-password")
  tab.click(css("main a[href^='/weddings/']"))
}

test "the README's example goes from an empty studio to the lab's sheet, with its figures" {
  set_time_limit(5m)
  play(() => {
    tab = open_tab("/")
    sign_in_by_form(tab, "admin", "a-password")
    press(tab, ["Prices", "Add a typical price list", "Weddings", "Add a wedding"])
    tab.type("The couple", "Ann & Bo")
    tab.type("Wedding day", "2027-06-05")
    tab.click("Add")
    (couples_link, family_link) = (tab.value("Couple's link"), tab.value("Family link"))

    join_by_link(tab, couples_link, "Ann")
    press(tab, ["Open our album", "Classic"])
    tab.type("Pages", "40")
    expect tab.texts(css(".breakdown dd")) == ["$720.00", "$40.00", "$760.00"]
    tab.click("Order this album")

    for (name, limit) in [("Cy", "300"), ("Di", "220")] {
      join_by_link(tab, family_link, name)
      tab.click("See the album")
      tab.type("The most I'd pay ($)", limit)
      tab.click("Order my copy")
      expect tab.is_visible("Your copy is cleared to print, at $220.00.")
    }

    open_wedding_as(tab, "ann")
    tab.type("Pages", "44")
    tab.click("Save changes")

    open_wedding_as(tab, "admin")
    expect tab.texts(css(".held .asking")) == ["Not asked yet"]
    press(tab, ["Mark as reviewed", "Send to print", "Send"])
    expect tab.is_visible("Nothing was sent. On hold, and not asked yet: Di (di@example.com).")

    // A tab that was left open would make the wait slow.
    (address, since) = (tab.address(), checkpoint())
    tab.close()
    wait(10m + 5s)
    expect last_mail(since, "di").contains("is on hold. At 44 pages it costs $238.00")

    later = open_tab(address)
    press(later, ["Send to print", "Send"])
    expect later.is_visible("Print this sheet") and later.is_visible("Left out")
    later.set_printing(true)
    expect later.texts(css(".stats dd")).last() == "$1,070.00"
    expect later.texts(css(".to-print td")).chunks(5).map(row => row.join(" | ")) == [
      "Main album | Classic, 10 × 10 in | Oat linen | 1 | $832.00",
      "Cy | Keepsake, 6 × 6 in | Oat linen | 1 | $238.00",
    ]
  })
}
