// The server's routes.
import server/backend
import server/http
import ./account
import ./account_mail
import ./conditions
import ./corrections
import ./obstacles
import ./outlook
import ./people
import ./positions
import ./reports
import ./reset
import ./springs
import ./state { database }
import ./strips
import ./trail

pub fn config() -> http.Config {
  http.Config {
    logged_params: ["id"],  // The log shows each mutation's id, so it mustn't be a secret.
  }
}

// A file's add_routes serves its queries and mutations.
pub fn add(edit router: backend.Router) {
  account.add_routes(edit router)
  conditions.add_routes(edit router)
  corrections.add_routes(edit router)
  obstacles.add_routes(edit router)
  outlook.add_routes(edit router)
  people.add_routes(edit router)
  positions.add_routes(edit router)
  reports.add_routes(edit router)
  reset.add_routes(edit router)
  springs.add_routes(edit router)
  strips.add_routes(edit router)
  trail.add_routes(edit router)
  backend.add_sign_out(edit router, database)
  router.background(() => account_mail.send_codes(database))
  router.background(() => account_mail.send_links(database))
}

// Says who sent each request.
pub fn identify(request: backend.Credentials) -> backend.Identity {
  backend.identify(request, database.members())
}
