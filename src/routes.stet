// The server's routes.
import server/backend
import server/http
import ./account
import ./account_mail
import ./board
import ./circles
import ./helping
import ./history
import ./homes
import ./invitations
import ./offers
import ./people
import ./repeats
import ./reset
import ./roster
import ./state { database }

// To keep one user from filling the server, add `calls_per_tenant` (`stet doc OVERLOAD`).
pub fn config() -> http.Config {
  http.Config {
    logged_params: ["id"],  // The log shows each mutation's id, so it mustn't be a secret.
  }
}

// A file's add_routes serves its queries and mutations.
pub fn add(edit router: backend.Router) {
  account.add_routes(edit router)
  board.add_routes(edit router)
  circles.add_routes(edit router)
  helping.add_routes(edit router)
  history.add_routes(edit router)
  homes.add_routes(edit router)
  invitations.add_routes(edit router)
  offers.add_routes(edit router)
  people.add_routes(edit router)
  repeats.add_routes(edit router)
  reset.add_routes(edit router)
  roster.add_routes(edit router)
  backend.add_sign_out(edit router, database)
  state.add_search_timers(edit router)
  state.add_undo_timer(edit router)
  state.add_repeat_timer(edit router)
  state.add_notice_sender(edit router)
  state.add_reminder_timer(edit router)
  router.background(() => account_mail.send_codes(database))
  router.background(() => account_mail.send_links(database))
}

// Says who sent each request.
pub fn identify(request: backend.Credentials) -> backend.Identity {
  backend.identify(request, database.members())
}
