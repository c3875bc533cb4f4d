// The server's routes.
import server/backend
import server/http
import ./account
import ./account_mail
import ./board
import ./classes
import ./corrections
import ./dismissals
import ./learners
import ./logbook
import ./people
import ./register
import ./reset
import ./sample
import ./seats
import ./sessions
import ./side_room
import ./sign_ins
import ./state { database }
import ./teaching
import ./time_zone
import ./topics

pub fn config() -> http.Config {
  http.Config {
    logged_params: ["id"],  // The log shows each mutation's id, so it mustn't be a secret.
  }
}

// A file's add_routes serves its queries and mutations.
pub fn add(edit router: backend.Router) {
  account.add_routes(edit router)
  board.add_routes(edit router)
  classes.add_routes(edit router)
  corrections.add_routes(edit router)
  dismissals.add_routes(edit router)
  learners.add_routes(edit router)
  logbook.add_routes(edit router)
  people.add_routes(edit router)
  register.add_routes(edit router)
  reset.add_routes(edit router)
  sample.add_routes(edit router)
  seats.add_routes(edit router)
  sessions.add_routes(edit router)
  side_room.add_routes(edit router)
  sign_ins.add_routes(edit router)
  teaching.add_routes(edit router)
  time_zone.add_routes(edit router)
  topics.add_routes(edit router)
  backend.add_sign_out(edit router, database)
  router.background(() => account_mail.send_links(database))
}

// Says who sent each request.
pub fn identify(request: backend.Credentials) -> backend.Identity {
  backend.identify(request, database.members())
}
