// The server's routes.
import server/backend
import server/http
import ./account
import ./account_mail
import ./board
import ./earlier_notices
import ./less_room
import ./more_room
import ./new_pace
import ./notice_mail
import ./outdated
import ./people
import ./planning
import ./reset
import ./schedule
import ./sign_ups
import ./state { database }
import ./trials

pub fn config() -> http.Config {
  http.Config {
    logged_params: ["id"],  // The log shows each mutation's id, so it mustn't be a secret.
  }
}

// A file's add_routes serves its queries and mutations.
pub fn add(edit router: backend.Router) {
  account.add_routes(edit router)
  board.add_routes(edit router)
  less_room.add_routes(edit router)
  more_room.add_routes(edit router)
  new_pace.add_routes(edit router)
  outdated.add_routes(edit router)
  people.add_routes(edit router)
  planning.add_routes(edit router)
  reset.add_routes(edit router)
  schedule.add_routes(edit router)
  sign_ups.add_routes(edit router)
  trials.add_routes(edit router)
  backend.add_sign_out(edit router, database)
  router.background(() => account_mail.send_codes(database))
  router.background(() => account_mail.send_links(database))
  router.background(() => notice_mail.send_all())
  router.background(() => earlier_notices.retry_given_up())
}

// Says who sent each request.
pub fn identify(request: backend.Credentials) -> backend.Identity {
  backend.identify(request, database.members())
}
