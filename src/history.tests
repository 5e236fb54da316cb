import test_tabs { css }
import server/scenarios
import server/scenarios { TestClient, wait }
import ./account { joined }
import ./albums { order_album, withdraw_album }
import ./billing { play_family }
import ./copies { order_copy }
import ./delivery { choose }
import ./invitations { party_of, play_wedding }
import ./printing { reviewed, sheet_of }

const ordered = "Ordered 40 pages: Classic, 10 × 10 in, Oat linen."

pub fn history_of(reader: TestClient, id: Str) -> List<Text> {
  reader.send(Server.history.recent(id)).map(line => copy line.text)
}

test "everyone in a wedding can read how its album changed, and nobody else can"
    with scenarios, test_tabs {
  play_wedding(party => {
    id = party.id
    order_album(party.ann, id, 40)
    order_album(party.ann, id, 46)
    order_album(party.ann, id, 44, size: "Gallery", cover: "Blush silk")
    withdraw_album(party.ann, id)
    for tab in [
      party.ann.open_tab("/weddings/{id}/album"),
      party.relative("cy").open_tab("/weddings/{id}/copy"),
      party.pat.open_tab("/weddings/{id}"),
    ] {
      expect tab.texts(css(".timeline span")) == [
        "Withdrew the album.",
        "Took out 2 pages, leaving 44. Changed the size to Gallery, 14 × 10 in. Changed the cover to Blush silk.",
        "Added 6 pages, making 46.",
        "Ordered 40 pages: Classic, 10 × 10 in, Oat linen.",
      ]
    }

    expect joined("mal").send(Server.history.recent(id)) fails e and e.kind is :not_found
  })
}

test "only the last ten changes are shown, and the oldest of them still says what changed"
    with scenarios {
  play_wedding(party => {
    for leaves in 20..32 { order_album(party.ann, party.id, leaves * 2) }
    expect history_of(party.ann, party.id)
      == [62, 60, 58, 56, 54, 52, 50, 48, 46, 44].map(pages => "Added 2 pages, making {pages}.")
  })
}

test "a change that's too old to be shown isn't kept" with scenarios {
  play_wedding(party => {
    for leaves in 20..50 { order_album(party.ann, party.id, leaves * 2) }

    // The tenth change is described by comparing it with the one before.
    expect scenarios.stored_rows("versions").size == 11
  })
}

test "one wedding's changes don't push out another's" with scenarios {
  play_wedding(first => {
    (busy, last) = (party_of(first.pat, first.ann), party_of(first.pat, first.ann))
    for quiet in [copy first, copy last] { order_album(quiet.ann, quiet.id, 40) }
    for leaves in 20..35 { order_album(busy.ann, busy.id, leaves * 2) }
    expect [first.id, last.id].all(id => first.ann.send(Server.history.recent(id)).size == 1)
  })
}

test "printing gets a line with its time, but a copy, a review or a delivery choice doesn't"
    with scenarios, test_tabs {
  play_family(family => {
    (party, id) = (family.party, family.party.id)
    order_copy(family.cy, id, 660, quantity: 3)
    choose(family.di, id, :collect)
    wait(2h)
    party.pat.send(reviewed(party))
    wait(5m)
    expect sheet_of(party).sent_at == party.ann.send(Server.history.recent(id))[0].at
    studio = party.pat.open_tab("/weddings/{id}")
    for tab in [
      party.ann.open_tab("/weddings/{id}/album"),
      family.di.open_tab("/weddings/{id}/copy"),
      copy studio,
    ] {
      expect tab.is_visible("What has happened")
      expect tab.texts(css(".timeline span")) == ["Sent to print.", ordered]
      expect tab.texts(css(".timeline small")) == ["5 minutes ago", "2 hours ago"]
    }

    studio.set_printing(true)
    expect studio.screen().contains("Print order")
    for words in ["What has happened", "Sent to print.", ordered] {
      expect not studio.screen().contains(words)
    }
  })
}
