// The server's routes.
import error
import server/backend
import server/http
import ./account
import ./account_mail
import ./challenges
import ./menu
import ./notes
import ./people
import ./proposals
import ./records
import ./reset
import ./rolls
import ./setup
import ./signboard
import ./state { database }
import ./voting

pub fn config() -> http.Config {
  http.Config {
    logged_params: ["id"],  // The log shows each mutation's id, so it mustn't be a secret.
  }
}

// A file's add_routes serves its queries and mutations.
pub fn add(edit router: backend.Router) {
  account.add_routes(edit router)
  challenges.add_routes(edit router)
  menu.add_routes(edit router)
  notes.add_routes(edit router)
  people.add_routes(edit router)
  proposals.add_routes(edit router)
  records.add_routes(edit router)
  reset.add_routes(edit router)
  rolls.add_routes(edit router)
  setup.add_routes(edit router)
  signboard.add_routes(edit router)
  voting.add_routes(edit router)
  backend.add_sign_out(edit router, database)
  router.background(() => account_mail.send_links(database))
}

// Says who sent each request.
pub fn identify(request: backend.Credentials) -> backend.Identity {
  backend.identify(request, database.members())
}

pub fn error_response(request: backend.Request, problem: error.Error) -> http.Response {
  backend.error_response(request, people.reworded(request, problem))
}
