import calls { Seen }
import server/access_test { Customer }
import server/scenarios { anonymous }
import server/two_worlds
import ./account { joined, signed_in }
import ./copies { order_copy, placed_copy }
import ./invitations { guest_named }
import ./main { play }
import ./people { invited }
import ./weddings { add_wedding }
import ./albums { order_album }
import ./catalog { play_with_prices }
import ./guest_list

// This fails if a user can see or change what's another's, or use what's only for staff. It finds
// each export by itself. Whatever the app is meant to share is listed here.
test "each route keeps users apart" with scenarios {
  set_time_limit(5m)
  access_test.run(play_with_prices, set_up_users, [
    :shared("/_calls/account/join"),
    :shared("/_calls/reset/*"),
    :shared("/_calls/prices/list"),
    :shared_input("/_calls/invitations/*", "code"),
    :grants_access("/_calls/invitations/accept"),
  ])
}

// This plays a scene twice, changing only a secret, and fails if any route then sends an outsider
// something different. secrecy.tests does the same for limits.
test "only staff can tell what a member's email address is" with scenarios {
  set_time_limit(5m)
  two_worlds.run(play, worlds => {
    (admin, (bo, _)) = (signed_in("admin"), invited("bo"))
    _ = worlds.secretly_either(
      owner: admin,
      outsiders: [bo, anonymous()],
      () => admin.post_call(Server.people.invite("Ann", "ann@example.com", :member)),
      () => admin.post_call(Server.people.invite("Ann", "amy@example.com", :member)),
    )
  })
}

// List what a lower role may use after `except`, so that a route that's added later is refused too.
const only_for_admins = """
  /_calls/people/* except /_calls/people/list /_calls/people/invite /_calls/people/withdraw
  /_calls/people/set_disabled
  """

// This is called for each of two users, on one server. If the test can't make an export work, it
// prints a line to add here, and a release waits for that.
fn set_up_users(name: Str) -> Customer {
  (user, signed_out, admin) = (joined(name), joined("old-{name}"), signed_in("admin"))
  expect signed_out.post("/_calls/sign_out", "").status() == 204
  ((clerk, _), (leaver, leaver_id)) =
    (invited("clerk-{name}", :staff), invited("left-{name}", :staff))
  id = add_wedding(admin, "{name} & co")
  (relative, guests) = (joined("aunt-{name}"), admin.send(Server.guest_list.show(id)))
  _ = user.send(Server.invitations.accept(guests.couple_code))
  _ = relative.send(Server.invitations.accept(guests.family_code))
  order_album(user, id, 40)
  order_copy(relative, id, 300)
  relative.send(Server.copies.cancel(id, Seen.of(placed_copy(relative, id).choice)))
  order_copy(relative, id, 220)
  for is_finished in [true, false] {
    user.send(Server.albums.set_finished(id, Seen.of(1), is_finished))
  }

  order_album(user, id, 42)
  relative.send(Server.copies.accept_price(id, Seen.of(229)))
  gatecrasher = joined("crasher-{name}")
  _ = gatecrasher.send(Server.invitations.accept(guests.family_code))
  admin.send(Server.guest_list.remove(id, Seen.of(guest_named(admin, id, "crasher-{name}"))))
  Customer {
    people: [user, relative],
    staff: [copy admin, copy clerk],  // They may see every user's data.
    staff_only: [
      "/_calls/people/*", "/_calls/catalog/*", "/_calls/weddings/*", "/_calls/guest_list/*",
      "/_calls/printing/*",
    ],
    refused: [(signed_out, "/_calls/account/my_name"), (clerk, only_for_admins)],
    leavers: [(leaver, admin.new_call(Server.people.set_disabled(leaver_id, true)))],
  }
}
