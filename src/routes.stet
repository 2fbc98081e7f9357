// The server's routes.
import server/backend
import server/http
import ./account
import ./account_mail
import ./board
import ./briefings
import ./crew_cover
import ./crews
import ./network
import ./people
import ./questions
import ./reading
import ./reset
import ./sign_off
import ./state { database }
import ./tellings

// To keep one user from filling the server, add `calls_per_tenant` (`stet doc OVERLOAD`).
pub fn config() -> http.Config {
  http.Config {
    logged_params: ["id"],  // The log shows each mutation's id, so it mustn't be a secret.
  }
}

// A file's add_routes serves its queries and mutations.
pub fn add(edit router: backend.Router) {
  account.add_routes(edit router)
  board.add_routes(edit router)
  briefings.add_routes(edit router)
  crew_cover.add_routes(edit router)
  crews.add_routes(edit router)
  network.add_routes(edit router)
  people.add_routes(edit router)
  questions.add_routes(edit router)
  reading.add_routes(edit router)
  reset.add_routes(edit router)
  tellings.add_routes(edit router)
  sign_off.add_routes(edit router)
  backend.add_sign_out(edit router, database)
  router.background(() => account_mail.send_links(database))
}

// Says who sent each request.
pub fn identify(request: backend.Credentials) -> backend.Identity {
  backend.identify(request, database.members())
}
