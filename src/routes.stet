// The server's routes.
import server/backend
import server/http
import ./account
import ./account_mail
import ./applications
import ./clerk
import ./files
import ./limits
import ./notices
import ./people
import ./reminders
import ./requests
import ./reset
import ./state { database }

// allowance.stet limits what one user can save. To limit their reads too, add `calls_per_tenant`.
pub fn config() -> http.Config {
  http.Config {
    logged_params: ["id"],  // The log shows each mutation's id, so it mustn't be a secret.
  }
}

// A file's add_routes serves its queries and mutations.
pub fn add(edit router: backend.Router) {
  account.add_routes(edit router)
  applications.add_routes(edit router)
  clerk.add_routes(edit router)
  files.add_routes(edit router)
  limits.add_routes(edit router)
  people.add_routes(edit router)
  requests.add_routes(edit router)
  reset.add_routes(edit router)
  backend.add_sign_out(edit router, database)
  router.background(() => account_mail.send_codes(database))
  router.background(() => account_mail.send_links(database))
  router.background(() => notices.send_all())
  router.background(() => reminders.send_when_due())
}

// Says who sent each request.
pub fn identify(request: backend.Credentials) -> backend.Identity {
  backend.identify(request, database.members())
}
