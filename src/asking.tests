// A send waits until everyone on hold has been asked.
import server/scenarios
import server/scenarios { TestClient }
import ./albums { order_album }
import ./copies { order_copy }
import ./invitations { Party, play_wedding }
import ./printing { reviewed }

with scenarios

// Two more pages take Di's copy to 229, and her limit is 220.
fn hold_di(party: Party) -> TestClient {
  di = party.relative("di")
  order_album(party.ann, party.id, 40)
  order_copy(di, party.id, 220)
  order_album(party.ann, party.id, 42)
  di
}

test "a send is refused before a buyer on hold has been asked, and names her" {
  play_wedding(party => {
    _ = hold_di(party)
    expect party.pat.send(reviewed(party)) fails e and e.message.contains("di (di@example.com)")
  })
}
