// The server's routes.
import server/backend
import server/http
import ./account
import ./account_mail
import ./approvals
import ./bookings
import ./history
import ./news
import ./people
import ./pieces
import ./pipes
import ./reset
import ./shows
import ./state { database }
import ./undo

pub fn config() -> http.Config {
  http.Config {
    logged_params: ["id"],  // The log shows each mutation's id, so it mustn't be a secret.
  }
}

// A file's add_routes serves its queries and mutations.
pub fn add(edit router: backend.Router) {
  account.add_routes(edit router)
  approvals.add_routes(edit router)
  bookings.add_routes(edit router)
  history.add_routes(edit router)
  people.add_routes(edit router)
  pieces.add_routes(edit router)
  pipes.add_routes(edit router)
  reset.add_routes(edit router)
  shows.add_routes(edit router)
  undo.add_routes(edit router)
  backend.add_sign_out(edit router, database)
  router.background(() => account_mail.send_links(database))
  router.background(() => news.send_letters())
}

// Says who sent each request.
pub fn identify(request: backend.Credentials) -> backend.Identity {
  backend.identify(request, database.members())
}
