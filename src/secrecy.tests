import calls { Seen }
import server/scenarios
import server/scenarios { anonymous, wait }
import server/two_worlds
import ./albums { order_album, withdraw_album }
import ./catalog { play_with_prices }
import ./copies { saving_copy }
import ./invitations { new_party }
import ./printing { reviewed }

// In one world Cy's copy is held, Cy is emailed, and the copy is left out. In the other it's
// printed. At the end the outsiders try every call, and no reply may differ between the worlds.
test "neither the couple nor another relative can tell what a limit is" with scenarios {
  set_time_limit(5m)
  is_printed = each(false, true)
  two_worlds.run(play_with_prices, worlds => {
    party = new_party()
    (id, cy, di) = (party.id, party.relative("cy"), party.relative("di"))
    order_album(party.ann, id, 40)
    _ = worlds.secretly_either(
      owner: cy,
      outsiders: [copy party.ann, copy di, anonymous()],
      () => cy.post_call(saving_copy(cy, id, 230)),
      () => cy.post_call(saving_copy(cy, id, 900)),
    )

    _ = di.send(saving_copy(di, id, 500))
    withdraw_album(party.ann, id)
    order_album(party.ann, id, 60)
    party.ann.send(Server.albums.set_finished(id, Seen.of(3), true))
    wait(11m)
    if is_printed { party.pat.send(reviewed(party)) }
  })
}
