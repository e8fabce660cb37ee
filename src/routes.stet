// The server's routes.
import server/backend
import server/http
import ./account
import ./ladders
import ./overview
import ./people
import ./progress
import ./spreadsheet
import ./state { database }
import ./time_zone
import ./weighing

pub fn config() -> http.Config {
  http.Config {
    logged_params: ["id"],  // The log shows each mutation's id, so it mustn't be a secret.
  }
}

// A file's add_routes serves its queries and mutations.
pub fn add(edit router: backend.Router) {
  account.add_routes(edit router)
  ladders.add_routes(edit router)
  overview.add_routes(edit router)
  people.add_routes(edit router)
  progress.add_routes(edit router)
  spreadsheet.add_routes(edit router)
  time_zone.add_routes(edit router)
  weighing.add_routes(edit router)
  backend.add_sign_out(edit router, database)
}

// Says who sent each request.
pub fn identify(request: backend.Credentials) -> backend.Identity {
  backend.identify(request, database.members())
}
