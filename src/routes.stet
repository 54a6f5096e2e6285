// The server's routes.
import server/backend
import server/http
import ./account
import ./account_mail
import ./case_lists
import ./cases
import ./disputes
import ./my_cases
import ./people
import ./permits
import ./queues
import ./reminders
import ./reset
import ./state { database }

// This sets no limit on one account's calls. `calls_per_tenant` would (`stet doc OVERLOAD`).
pub fn config() -> http.Config {
  http.Config {
    logged_params: ["id"],  // The log shows each mutation's id, so it mustn't be a secret.
  }
}

// A file's add_routes serves its queries and mutations.
pub fn add(edit router: backend.Router) {
  account.add_routes(edit router)
  case_lists.add_routes(edit router)
  cases.add_routes(edit router)
  disputes.add_routes(edit router)
  my_cases.add_routes(edit router)
  people.add_routes(edit router)
  permits.add_routes(edit router)
  queues.add_routes(edit router)
  reset.add_routes(edit router)
  backend.add_sign_out(edit router, database)
  router.background(() => account_mail.send_codes(database))
  router.background(() => account_mail.send_links(database))
  reminders.add_jobs(edit router)
}

// Says who sent each request.
pub fn identify(request: backend.Credentials) -> backend.Identity {
  backend.identify(request, database.members())
}
