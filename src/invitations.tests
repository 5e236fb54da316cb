import test_tabs { css, open_tab }
import server/scenarios { TestClient, anonymous }
import ./account { join_by_form, joined, signed_in }
import ./guest_list
import ./helpers { play_wedding }
import ./home
import ./people { invited }
import ./printing
import ./weddings

with scenarios

test "a newcomer follows the link that the photographer copied" with test_tabs {
  play_wedding(party => {
    studio = party.pat.open_tab("/weddings/{party.id}")
    studio.click("Copy family link")
    expect (studio.copied() else "").ends_with("/join/{party.family_code}")

    tab = open_tab("/join/{party.family_code}", browser: "phone")
    expect tab.is_visible("Ann & Bo")
    join_by_form(tab, "cy")
    tab.click("See the album")
    expect tab.is_visible("September 12, 2026")
    studio.reload()
    expect studio.texts(css(".couple .name")) == ["ann"]
    expect studio.texts(css(".relative .name")) == ["cy"]
  })
}

test "the couple's link takes two people, even one who came by the family's first" {
  play_wedding(party => {
    as_couple = Server.invitations.accept(party.couple_code)
    expect party.relative("bo").send(as_couple).part is :couple
    expect joined("cy").send(as_couple) fails e and e.message.contains("have both joined")
    expect party.ann.send(as_couple).part is :couple
    expect party.ann.send(Server.invitations.accept(party.family_code)).part is :couple
  })
}

test "a photographer who tries the couple's link doesn't take their place" {
  play_wedding(party => {
    expect party.pat.send(Server.invitations.accept(party.couple_code)) fails e
      and e.message.contains("for you to send on")
  })
}

test "someone who is removed can't come back once the link is replaced" with test_tabs {
  play_wedding(party => {
    mal = party.relative("mal")
    studio = party.pat.open_tab("/weddings/{party.id}")
    studio.click("Remove mal")
    studio.click("Remove")
    studio.click("Replace family link")
    studio.click("Replace link")
    expect mal.send(Server.home.my_weddings()).is_empty()
    expect mal.send(Server.invitations.accept(party.family_code)) fails e
      and e.message.contains("doesn't work any more")
    expect anonymous().send(Server.invitations.preview(party.couple_code)).part is :couple
  })
}

test "replacing the couple's link ends the old one, and leaves the family's" {
  play_wedding(party => {
    party.pat.send(Server.guest_list.replace_link(party.id, :couple))
    (bo, links) = (party.relative("bo"), party.pat.send(Server.guest_list.show(party.id)))
    expect bo.send(Server.invitations.accept(party.couple_code)) fails e and e.kind is :not_found
    expect bo.send(Server.invitations.accept(links.couple_code)).part is :couple
  })
}

test "one of the couple who joins the staff can't work on their own wedding" {
  play_wedding(party => {
    (bo, bo_id) = invited("bo")
    _ = bo.send(Server.invitations.accept(party.couple_code))
    party.pat.send(Server.people.set_role(bo_id, :staff))
    expect signed_in("bo").send(Server.weddings.list()).is_empty()
    expect signed_in("bo").send(Server.guest_list.show(party.id)) fails e
      and e.message.contains("your own wedding")
    expect signed_in("bo").send(Server.printing.sheet(party.id)) fails e
      and e.message.contains("your own wedding")
  })
}
