// The server's routes.
import server/backend
import server/http
import ./account
import ./account_mail
import ./actor_mail
import ./actors
import ./as_seen
import ./cast
import ./cast_list
import ./contact
import ./cutting
import ./decisions
import ./deletion
import ./merging
import ./notes
import ./people
import ./productions
import ./reminders
import ./removal
import ./reset
import ./review
import ./sample
import ./state { database }

pub fn config() -> http.Config {
  http.Config {
    logged_params: ["id"],  // The log shows each mutation's id, so it mustn't be a secret.
  }
}

// A file's add_routes serves its queries and mutations.
pub fn add(edit router: backend.Router) {
  account.add_routes(edit router)
  actors.add_routes(edit router)
  as_seen.add_routes(edit router)
  cast.add_routes(edit router)
  cast_list.add_routes(edit router)
  contact.add_routes(edit router)
  cutting.add_routes(edit router)
  decisions.add_routes(edit router)
  deletion.add_routes(edit router)
  merging.add_routes(edit router)
  notes.add_routes(edit router)
  people.add_routes(edit router)
  productions.add_routes(edit router)
  reminders.add_routes(edit router)
  removal.add_routes(edit router)
  reset.add_routes(edit router)
  review.add_routes(edit router)
  sample.add_routes(edit router)
  backend.add_sign_out(edit router, database)
  router.background(() => account_mail.send_links(database))
  router.background(() => actor_mail.send_queued())
}

// Says who sent each request.
pub fn identify(request: backend.Credentials) -> backend.Identity {
  backend.identify(request, database.members())
}
