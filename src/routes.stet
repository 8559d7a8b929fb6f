// The server's routes.
import server/backend
import server/http
import ./absences
import ./account
import ./account_mail
import ./casting
import ./people
import ./progress
import ./recuts
import ./requests
import ./reset
import ./routines
import ./sections
import ./shots
import ./sign_offs
import ./state { database }
import ./steps
import ./take_backs
import ./undos

// To keep one user from filling the server, add `calls_per_tenant` (`stet doc OVERLOAD`).
pub fn config() -> http.Config {
  http.Config {
    logged_params: ["id"],  // The log shows each mutation's id, so it mustn't be a secret.
  }
}

// A file's add_routes serves its queries and mutations.
pub fn add(edit router: backend.Router) {
  absences.add_routes(edit router)
  account.add_routes(edit router)
  casting.add_routes(edit router)
  people.add_routes(edit router)
  progress.add_routes(edit router)
  recuts.add_routes(edit router)
  requests.add_routes(edit router)
  reset.add_routes(edit router)
  routines.add_routes(edit router)
  sections.add_routes(edit router)
  shots.add_routes(edit router)
  sign_offs.add_routes(edit router)
  steps.add_routes(edit router)
  take_backs.add_routes(edit router)
  undos.add_routes(edit router)
  backend.add_sign_out(edit router, database)
  router.background(() => account_mail.send_links(database))
}

// Says who sent each request.
pub fn identify(request: backend.Credentials) -> backend.Identity {
  backend.identify(request, database.members())
}
