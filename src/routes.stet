// The server's routes.
import server/backend
import server/http
import ./account
import ./account_mail
import ./all_lots
import ./board
import ./decisions
import ./goods
import ./incident_releases
import ./incident_sheet
import ./incidents
import ./journeys
import ./people
import ./places
import ./reset
import ./sample
import ./sheet
import ./spells
import ./state { database }

// To keep one user from filling the server, add `calls_per_tenant` (`stet doc OVERLOAD`).
pub fn config() -> http.Config {
  http.Config {
    logged_params: ["id"],  // The log shows each mutation's id, so it mustn't be a secret.
  }
}

// A file's add_routes serves its queries and mutations.
pub fn add(edit router: backend.Router) {
  account.add_routes(edit router)
  all_lots.add_routes(edit router)
  board.add_routes(edit router)
  decisions.add_routes(edit router)
  goods.add_routes(edit router)
  incident_releases.add_routes(edit router)
  incident_sheet.add_routes(edit router)
  incidents.add_routes(edit router)
  journeys.add_routes(edit router)
  people.add_routes(edit router)
  places.add_routes(edit router)
  reset.add_routes(edit router)
  sample.add_routes(edit router)
  sheet.add_routes(edit router)
  spells.add_routes(edit router)
  backend.add_sign_out(edit router, database)
  router.background(() => account_mail.send_links(database))
}

// Says who sent each request.
pub fn identify(request: backend.Credentials) -> backend.Identity {
  backend.identify(request, database.members())
}
