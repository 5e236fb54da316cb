import test_tabs { css }
import server/scenarios
import server/scenarios { TestClient }
import ./account { joined }
import ./helpers { play_wedding, send_to_print, with_an_asked_hold }

with scenarios, test_tabs

// A tab that was left open would make the wait for Di's email slow.
fn badges(person: TestClient) -> List<Text> {
  tab = person.open_tab("/")
  texts = tab.texts(css(".badge"))
  tab.close()
  texts
}

test "the first screen tells each person where their order stands" {
  set_time_limit(120s)
  play_wedding(party => {
    ed = party.relative("ed")
    expect badges(joined("mal")).is_empty()
    expect badges(party.ann) == ["Choose your album"] and badges(ed) == ["Waiting for the couple"]

    (cy, di) = with_an_asked_hold(party)
    expect badges(party.ann) == ["Your album: 44 pages, $832.00"]
    expect badges(cy) == ["Your copy is cleared at $238.00"]
    expect badges(di) == ["On hold: needs your answer"]
    expect badges(ed) == ["Order a copy"]

    send_to_print(party)
    expect badges(party.ann) == ["Your album has gone to print", "$832.00 due"]
    expect badges(cy) == ["Your copy has gone to print", "$238.00 due"]
    expect badges(di) == ["Your copy wasn't printed"]
    expect badges(ed) == ["Orders have closed"]
  })
}
