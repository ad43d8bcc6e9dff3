// The server's routes.
import server/backend
import server/http
import ./account
import ./account_mail
import ./catalog
import ./people
import ./reset
import ./state { database }
import ./posting
import ./parties
import ./desk
import ./door
import ./notice_mail
import ./old_notes

pub fn config() -> http.Config {
  http.Config {
    logged_params: ["id"],  // The log shows each mutation's id, so it mustn't be a secret.
  }
}

// A file's add_routes serves its queries and mutations.
pub fn add(edit router: backend.Router) {
  account.add_routes(edit router)
  catalog.add_routes(edit router)
  desk.add_routes(edit router)
  door.add_routes(edit router)
  parties.add_routes(edit router)
  people.add_routes(edit router)
  posting.add_routes(edit router)
  reset.add_routes(edit router)
  backend.add_sign_out(edit router, database)
  router.background(() => account_mail.send_codes(database))
  router.background(() => account_mail.send_links(database))
  router.background(() => notice_mail.send_all())
  router.background(() => old_notes.keep_sweeping())
}

// Says who sent each request.
pub fn identify(request: backend.Credentials) -> backend.Identity {
  backend.identify(request, database.members())
}
