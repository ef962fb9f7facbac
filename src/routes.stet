// The server's routes.
import server/backend
import server/http
import ./account
import ./account_mail
import ./books
import ./history
import ./hosting
import ./mending
import ./people
import ./plans
import ./program
import ./reset
import ./results
import ./seasons
import ./state { database }
import ./voting

pub fn config() -> http.Config {
  http.Config {
    logged_params: ["id"],  // The log shows each mutation's id, so it mustn't be a secret.
  }
}

// A file's add_routes serves its queries and mutations.
pub fn add(edit router: backend.Router) {
  account.add_routes(edit router)
  books.add_routes(edit router)
  history.add_routes(edit router)
  hosting.add_routes(edit router)
  mending.add_routes(edit router)
  people.add_routes(edit router)
  plans.add_routes(edit router)
  program.add_routes(edit router)
  reset.add_routes(edit router)
  results.add_routes(edit router)
  seasons.add_routes(edit router)
  voting.add_routes(edit router)
  backend.add_sign_out(edit router, database)
  router.background(() => account_mail.send_codes(database))
  router.background(() => account_mail.send_links(database))
}

// Says who sent each request.
pub fn identify(request: backend.Credentials) -> backend.Identity {
  backend.identify(request, database.members())
}
