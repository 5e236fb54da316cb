import calls { Edit, Seen }
import server/access_test { Customer }
import server/scenarios { Reply, TestClient, anonymous }
import server/two_worlds
import ../share/products { AlbumSize }
import ./account { joined, signed_in }
import ./albums
import ./billing
import ./catalog
import ./copies
import ./guest_list
import ./helpers {
  Party, add_wedding, bill_named, cancel_copy, choose, edit_cover, guest_named, mailing, new_party,
  order_album, order_copy, party_of, pay, play_with_prices, refund, saving_album, send_to_print,
  sheet_of, size_named, the_couple,
}
import ./invitations
import ./people { invited }
import ./prices
import ./printing
import ./reset { follow_a_reset_link }

// This fails if a user can see or change what's another's, or use what's only for staff. It finds
// each export by itself. Whatever the app is meant to share is listed here.
test "each route keeps users apart" with scenarios {
  set_time_limit(5m)
  access_test.run(play_with_prices, set_up_users, [
    :shared("/_calls/account/join"),
    :shared("/_calls/reset/*"),
    :shared("/_calls/prices/list"),
    :shared_input("/_calls/invitations/*", "code"),
    :grants_access("/_calls/invitations/accept"),
  ])
}

// This plays a scene twice, changing only a secret, and fails if any route then sends an outsider
// something different. secrecy.tests does the same for limits.
test "only staff can tell what a member's email address is" with scenarios {
  set_time_limit(20m)
  two_worlds.run(play_with_prices, worlds => {
    party = new_party()
    (admin, id, outsiders) = (party.pat, party.id, [copy party.ann, anonymous()])
    order_album(party.ann, id, 40)
    _ = worlds.secretly_either(
      owner: admin,
      outsiders: outsiders,
      () => order_from_mailbox(party, "cy"),
      () => order_from_mailbox(party, "cj"),
    )

    // The test can't make up arguments for these writes.
    size = AlbumSize { name: "Mini", width: 6, height: 6, page_price: 8, copy_page_price: 3 }
    try_first(outsiders, admin, Server.catalog.add_size(size))
    listed = size_named(admin.send(Server.prices.list()), "Mini")
    try_first(outsiders, admin, Server.catalog.change_size(listed.id, Edit.of(size, size)))
    try_first(outsiders, admin, Server.catalog.remove_size(Seen.of(listed)))
    try_first([anonymous()], party.ann, saving_album(party.ann, id, 42))
    seen = Seen.of(sheet_of(party).batch)
    try_first(outsiders, admin, Server.printing.review(id, seen))
    try_first(outsiders, admin, Server.printing.send(id, seen))
    try_first(outsiders, admin, Server.billing.show(id, bill_named(admin, id, "Cy").row.id))
    for i, outsider in outsiders { follow_a_reset_link(outsider, "ed{i}") }
  })
}

// Cy is invited at this mailbox, joins the wedding, and orders a copy.
fn order_from_mailbox(party: Party, mailbox: Str) -> Reply {
  cy = party.relative_called("Cy", mailbox: mailbox)
  order_copy(cy, party.id, 500)

  // Every other account has the first password, so an outsider would sign in with it.
  cy.post_call(Server.account.change_password("a-password", "only-cy-knows-this"))
}

// Each of `refused` tries the call while its arguments are still good, and then `allowed` makes it.
fn try_first<T: Owned>(refused: [TestClient], allowed: TestClient, call: calls.ExportCall<T>) {
  for client in refused { expect client.post_call(call).status() is 401 | 403 }
  _ = allowed.send(call)
}

// List what a lower role may use after `except`, so that a route that's added later is refused too.
const only_for_admins = """
  /_calls/people/* except /_calls/people/list /_calls/people/invite /_calls/people/withdraw
  /_calls/people/set_disabled
  """

// This is called for each of two users, on one server. If the test can't make an export work, it
// prints a line to add here, and a release waits for that.
fn set_up_users(name: Str) -> Customer {
  (user, signed_out, admin) = (joined(name), joined("old-{name}"), signed_in("admin"))
  expect signed_out.post("/_calls/sign_out", "").status() == 204
  ((clerk, _), (leaver, leaver_id)) =
    (invited("clerk-{name}", :staff), invited("left-{name}", :staff))
  id = add_wedding(admin, "{name} & co")
  (relative, guests) = (joined("aunt-{name}"), admin.send(Server.guest_list.show(id)))
  _ = user.send(Server.invitations.accept(guests.couple_code))
  _ = relative.send(Server.invitations.accept(guests.family_code))
  order_album(user, id, 40)
  order_copy(relative, id, 300)
  cancel_copy(relative, id)
  order_copy(relative, id, 220)
  for is_finished in [true, false] {
    user.send(Server.albums.set_finished(id, Seen.of(1), is_finished))
  }

  order_album(user, id, 42)
  relative.send(Server.copies.accept_price(id, Seen.of(229)))
  gatecrasher = joined("crasher-{name}")
  _ = gatecrasher.send(Server.invitations.accept(guests.family_code))
  admin.send(Server.guest_list.remove(id, Seen.of(guest_named(admin, id, "crasher-{name}"))))
  edit_cover(admin, "Oat linen", it => copy it)
  choose(user, id, :collect)
  choose(relative, id, :mail("12 {name} St"))
  pay(admin, id, "aunt-{name}", 50)
  refund(admin, id, "aunt-{name}", 5)
  finish_a_wedding(admin, user, name)
  Customer {
    people: [user, relative],
    staff: [copy admin, copy clerk],  // They may see every user's data.
    staff_only: [
      "/_calls/people/*", "/_calls/catalog/*", "/_calls/weddings/*", "/_calls/guest_list/*",
      "/_calls/printing/*", "/_calls/billing/*", "/_calls/handover/*",
    ],
    refused: [(signed_out, "/_calls/account/my_name"), (clerk, only_for_admins)],
    leavers: [(leaver, admin.new_call(Server.people.set_disabled(leaver_id, true)))],
  }
}

// The test can't find its own way to a print order, or to books that may be mailed.
fn finish_a_wedding(admin: TestClient, user: TestClient, name: Str) {
  party = party_of(admin, user)
  order_album(user, party.id, 40)
  choose(user, party.id, :mail("1 {name} Rd"))
  pay(admin, party.id, the_couple, 760)
  send_to_print(party)
  admin.send(mailing(party, the_couple))
}
