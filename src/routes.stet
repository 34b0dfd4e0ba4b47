// The server's routes.
import server/backend
import server/http
import ./account
import ./account_mail
import ./anniversaries
import ./categories
import ./employees
import ./handbook_mail
import ./one_topic
import ./passages
import ./people
import ./publishing
import ./readership
import ./reading
import ./records
import ./reminders
import ./reset
import ./sample
import ./state { database }
import ./topics

// To keep one user from filling the server, add `calls_per_tenant` (`stet doc OVERLOAD`).
pub fn config() -> http.Config {
  http.Config {
    logged_params: ["id"],  // The log shows each mutation's id, so it mustn't be a secret.
  }
}

// A file's add_routes serves its queries and mutations.
pub fn add(edit router: backend.Router) {
  account.add_routes(edit router)
  anniversaries.add_routes(edit router)
  categories.add_routes(edit router)
  employees.add_routes(edit router)
  one_topic.add_routes(edit router)
  passages.add_routes(edit router)
  people.add_routes(edit router)
  publishing.add_routes(edit router)
  readership.add_routes(edit router)
  reading.add_routes(edit router)
  records.add_routes(edit router)
  reminders.add_routes(edit router)
  reset.add_routes(edit router)
  sample.add_routes(edit router)
  topics.add_routes(edit router)
  backend.add_sign_out(edit router, database)
  router.background(() => account_mail.send_links(database))
  router.background(() => handbook_mail.send_edition_mails())
  router.background(() => reminders.send_queued())
}

// Says who sent each request.
pub fn identify(request: backend.Credentials) -> backend.Identity {
  backend.identify(request, database.members())
}
