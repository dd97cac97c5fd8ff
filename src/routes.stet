// The server's routes.
import server/backend
import server/http
import ../share/condenser { max_lines }
import ./account
import ./account_mail
import ./stations
import ./condensers
import ./engineers
import ./history
import ./people
import ./planning
import ./plugs
import ./readings
import ./replacements
import ./reports
import ./reset
import ./state { database }

// To keep one user from filling the server, add `calls_per_tenant` (`stet doc OVERLOAD`).
pub fn config() -> http.Config {
  http.Config {
    logged_params: ["id"],  // The log shows each mutation's id, so it mustn't be a secret.
  }
}

// A file's add_routes serves its queries and mutations.
pub fn add(edit router: backend.Router) {
  account.add_routes(edit router)
  condensers.add_routes(edit router)
  engineers.add_routes(edit router)
  history.add_routes(edit router)
  people.add_routes(edit router)
  replacements.add_routes(edit router)
  reports.add_routes(edit router)
  reset.add_routes(edit router)
  stations.add_routes(edit router)

  // These calls may name every tube of the largest condenser, at under 80 bytes each.
  router.with(http.Options { max_body: 80 * max_lines * max_lines }, group => {
    planning.add_routes(edit group)
    plugs.add_routes(edit group)
    readings.add_routes(edit group)
  })

  backend.add_sign_out(edit router, database)
  router.background(() => account_mail.send_links(database))
}

// Says who sent each request.
pub fn identify(request: backend.Credentials) -> backend.Identity {
  backend.identify(request, database.members())
}
