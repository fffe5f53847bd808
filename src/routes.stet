// The server's routes.
import server/backend
import server/http
import ./account
import ./account_mail
import ./briefings
import ./convoy_briefings
import ./convoys
import ./groups
import ./logbook
import ./notes
import ./people
import ./refits
import ./register
import ./reset
import ./retirements
import ./ships
import ./state { database }

// To keep one user from filling the server, add `calls_per_tenant` (`stet doc OVERLOAD`).
pub fn config() -> http.Config {
  http.Config {
    logged_params: ["id"],  // The log shows each mutation's id, so it mustn't be a secret.
  }
}

// A file's add_routes serves its queries and mutations.
pub fn add(edit router: backend.Router) {
  account.add_routes(edit router)
  briefings.add_routes(edit router)
  convoy_briefings.add_routes(edit router)
  convoys.add_routes(edit router)
  groups.add_routes(edit router)
  logbook.add_routes(edit router)
  notes.add_routes(edit router)
  people.add_routes(edit router)
  refits.add_routes(edit router)
  register.add_routes(edit router)
  reset.add_routes(edit router)
  retirements.add_routes(edit router)
  ships.add_routes(edit router)
  backend.add_sign_out(edit router, database)
  router.background(() => account_mail.send_links(database))
}

// Says who sent each request.
pub fn identify(request: backend.Credentials) -> backend.Identity {
  backend.identify(request, database.members())
}
