// The server's routes.
import server/backend
import server/http
import ./account
import ./account_mail
import ./calendar
import ./check_in
import ./download
import ./explanations
import ./hours
import ./inbox
import ./overview
import ./people
import ./problems
import ./records
import ./reset
import ./roster
import ./shift_log
import ./shifts
import ./state { database }

// To keep one user from filling the server, add `calls_per_tenant` (`stet doc OVERLOAD`).
pub fn config() -> http.Config {
  http.Config {
    logged_params: ["id"],  // The log shows each mutation's id, so it mustn't be a secret.
  }
}

// A file's add_routes serves its queries and mutations.
pub fn add(edit router: backend.Router) {
  account.add_routes(edit router)
  calendar.add_routes(edit router)
  check_in.add_routes(edit router)
  download.add_routes(edit router)
  explanations.add_routes(edit router)
  hours.add_routes(edit router)
  inbox.add_routes(edit router)
  overview.add_routes(edit router)
  people.add_routes(edit router)
  problems.add_routes(edit router)
  records.add_routes(edit router)
  reset.add_routes(edit router)
  roster.add_routes(edit router)
  shift_log.add_routes(edit router)
  shifts.add_routes(edit router)
  backend.add_sign_out(edit router, database)
  router.background(() => account_mail.send_links(database))
}

// Says who sent each request.
pub fn identify(request: backend.Credentials) -> backend.Identity {
  backend.identify(request, database.members())
}
