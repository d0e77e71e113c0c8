// The server's routes.
import server/backend
import server/http
import ./account
import ./account_mail
import ./deadlines
import ./history
import ./line_mail
import ./missed_turn_mail
import ./people
import ./playing
import ./profiles
import ./questions
import ./quizmaster
import ./reset
import ./results
import ./roster
import ./seasons
import ./standings
import ./state { database }
import ./time_away
import ./turn_mail
import ./upgrade

// To keep one user from filling the server, add `calls_per_tenant` (`stet doc OVERLOAD`).
pub fn config() -> http.Config {
  http.Config {
    logged_params: ["id"],  // The log shows each mutation's id, so it mustn't be a secret.
  }
}

// A file's add_routes serves its queries and mutations.
pub fn add(edit router: backend.Router) {
  account.add_routes(edit router)
  history.add_routes(edit router)
  line_mail.add_routes(edit router)
  people.add_routes(edit router)
  playing.add_routes(edit router)
  profiles.add_routes(edit router)
  questions.add_routes(edit router)
  quizmaster.add_routes(edit router)
  reset.add_routes(edit router)
  results.add_routes(edit router)
  roster.add_routes(edit router)
  seasons.add_routes(edit router)
  standings.add_routes(edit router)
  time_away.add_routes(edit router)
  backend.add_sign_out(edit router, database)
  up_since = Clock.now()
  router.background(() => deadlines.enforce_when_due(up_since))
  router.background(() => deadlines.follow_bookings(up_since))
  router.background(() => upgrade.move_and_time_turn())
  router.background(() => missed_turn_mail.send_queued())
  router.background(() => line_mail.send_queued())
  router.background(() => turn_mail.send_queued())
  router.background(() => account_mail.send_codes(database))
  router.background(() => account_mail.send_links(database))
}

// Says who sent each request.
pub fn identify(request: backend.Credentials) -> backend.Identity {
  backend.identify(request, database.members())
}
