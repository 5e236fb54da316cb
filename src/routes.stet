// The server's routes.
import server/backend
import server/http
import ./account
import ./account_mail
import ./albums
import ./billing
import ./catalog
import ./copies
import ./guest_list
import ./handover
import ./history
import ./home
import ./invitations
import ./notices
import ./own_bill
import ./people
import ./prices
import ./printing
import ./reset
import ./state { database }
import ./weddings

// To keep one user from filling the server, add `calls_per_tenant` (`stet doc OVERLOAD`).
pub fn config() -> http.Config {
  http.Config {
    logged_params: ["id"],  // The log shows each mutation's id, so it mustn't be a secret.
  }
}

// A file's add_routes serves its queries and mutations.
pub fn add(edit router: backend.Router) {
  account.add_routes(edit router)
  albums.add_routes(edit router)
  billing.add_routes(edit router)
  catalog.add_routes(edit router)
  copies.add_routes(edit router)
  guest_list.add_routes(edit router)
  handover.add_routes(edit router)
  history.add_routes(edit router)
  home.add_routes(edit router)
  invitations.add_routes(edit router)
  own_bill.add_routes(edit router)
  people.add_routes(edit router)
  prices.add_routes(edit router)
  printing.add_routes(edit router)
  reset.add_routes(edit router)
  weddings.add_routes(edit router)
  backend.add_sign_out(edit router, database)
  router.background(() => account_mail.send_codes(database))
  router.background(() => account_mail.send_links(database))
  notices.add_jobs(edit router)
}

// Says who sent each request.
pub fn identify(request: backend.Credentials) -> backend.Identity {
  backend.identify(request, database.members())
}
