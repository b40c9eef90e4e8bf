// The server's routes.
import server/backend
import server/http
import server/jobs
import ./absences
import ./account
import ./account_mail
import ./archive
import ./dealing
import ./desk
import ./fairness
import ./pauses
import ./people
import ./reset
import ./review_mail
import ./reviews
import ./state { database }
import ./story
import ./whereabouts

// To keep one user from filling the server, add `calls_per_tenant` (`stet doc OVERLOAD`).
pub fn config() -> http.Config {
  http.Config {
    logged_params: ["id"],  // The log shows each mutation's id, so it mustn't be a secret.
  }
}

// A file's add_routes serves its queries and mutations.
pub fn add(edit router: backend.Router) {
  absences.add_routes(edit router)
  account.add_routes(edit router)
  archive.add_routes(edit router)
  desk.add_routes(edit router)
  fairness.add_routes(edit router)
  pauses.add_routes(edit router)
  people.add_routes(edit router)
  reset.add_routes(edit router)
  reviews.add_routes(edit router)
  story.add_routes(edit router)
  whereabouts.add_routes(edit router)
  backend.add_sign_out(edit router, database)
  router.background(() => account_mail.send_links(database))
  router.background(() => review_mail.send_notices())
  router.background(
    () => jobs.when_due(database, db => db.alarms.times(it => it.due), dealing.settle_at_alarm)
  )
}

// Says who sent each request.
pub fn identify(request: backend.Credentials) -> backend.Identity {
  backend.identify(request, database.members())
}
