// The server's routes.
import server/backend
import server/http
import ./account
import ./account_mail
import ./bundles
import ./changes
import ./desk
import ./history
import ./holds
import ./log
import ./machines
import ./nearby
import ./needles
import ./people
import ./pieces
import ./report
import ./reset
import ./searches
import ./state { database }
import ./tolerance

pub fn config() -> http.Config {
  http.Config {
    logged_params: ["id"],  // The log shows each mutation's id, so it mustn't be a secret.
  }
}

// A file's add_routes serves its queries and mutations.
pub fn add(edit router: backend.Router) {
  account.add_routes(edit router)
  bundles.add_routes(edit router)
  changes.add_routes(edit router)
  desk.add_routes(edit router)
  history.add_routes(edit router)
  holds.add_routes(edit router)
  log.add_routes(edit router)
  machines.add_routes(edit router)
  nearby.add_routes(edit router)
  needles.add_routes(edit router)
  people.add_routes(edit router)
  pieces.add_routes(edit router)
  report.add_routes(edit router)
  reset.add_routes(edit router)
  searches.add_routes(edit router)
  tolerance.add_routes(edit router)
  backend.add_sign_out(edit router, database)
  router.background(() => account_mail.send_links(database))
}

// Says who sent each request.
pub fn identify(request: backend.Credentials) -> backend.Identity {
  backend.identify(request, database.members())
}
