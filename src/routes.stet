// The server's routes.
import server/backend
import server/http
import ./account
import ./account_mail
import ./cards
import ./desk
import ./evidence
import ./holders
import ./impact
import ./kinds
import ./levels
import ./loans
import ./people
import ./reset
import ./sources
import ./state { database }

// To keep one user from filling the server, add `calls_per_tenant` (`stet doc OVERLOAD`).
pub fn config() -> http.Config {
  http.Config {
    logged_params: ["id"],  // The log shows each mutation's id, so it mustn't be a secret.
  }
}

// A file's add_routes serves its queries and mutations.
pub fn add(edit router: backend.Router) {
  account.add_routes(edit router)
  cards.add_routes(edit router)
  desk.add_routes(edit router)
  evidence.add_routes(edit router)
  holders.add_routes(edit router)
  impact.add_routes(edit router)
  kinds.add_routes(edit router)
  levels.add_routes(edit router)
  loans.add_routes(edit router)
  people.add_routes(edit router)
  reset.add_routes(edit router)
  sources.add_routes(edit router)
  backend.add_sign_out(edit router, database)
  router.background(() => account_mail.send_codes(database))
  router.background(() => account_mail.send_links(database))
}

// Says who sent each request.
pub fn identify(request: backend.Credentials) -> backend.Identity {
  backend.identify(request, database.members())
}
