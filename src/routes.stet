// The server's routes.
import server/backend
import server/http
import ./account
import ./account_mail
import ./challenges
import ./changes
import ./diaries
import ./excuses
import ./people
import ./race
import ./reset
import ./results
import ./roster
import ./starts
import ./state { database }
import ./teams
import ./usuals

pub fn config() -> http.Config {
  http.Config {
    logged_params: ["id"],  // The log shows each mutation's id, so it mustn't be a secret.
  }
}

// A file's add_routes serves its queries and mutations.
pub fn add(edit router: backend.Router) {
  account.add_routes(edit router)
  challenges.add_routes(edit router)
  changes.add_routes(edit router)
  diaries.add_routes(edit router)
  excuses.add_routes(edit router)
  people.add_routes(edit router)
  race.add_routes(edit router)
  reset.add_routes(edit router)
  results.add_routes(edit router)
  roster.add_routes(edit router)
  teams.add_routes(edit router)
  usuals.add_routes(edit router)
  backend.add_sign_out(edit router, database)
  router.background(() => account_mail.send_codes(database))
  router.background(() => account_mail.send_links(database))
  router.background(() => starts.record_each())
}

// Says who sent each request.
pub fn identify(request: backend.Credentials) -> backend.Identity {
  backend.identify(request, database.members())
}
