// The server's routes.
import server/backend
import server/http
import ./account
import ./account_mail
import ./couples
import ./daily_mail
import ./days
import ./excuses
import ./home
import ./invitations
import ./months
import ./outbox
import ./passes
import ./purchases
import ./request_mail
import ./reset
import ./state { database }
import ./subscriptions

// To keep one user from filling the server, add `calls_per_tenant` (`stet doc OVERLOAD`).
pub fn config() -> http.Config {
  http.Config {
    logged_params: ["id"],  // The log shows each mutation's id, so it mustn't be a secret.
  }
}

// A file's add_routes serves its queries and mutations.
pub fn add(edit router: backend.Router) {
  account.add_routes(edit router)
  couples.add_routes(edit router)
  days.add_routes(edit router)
  excuses.add_routes(edit router)
  home.add_routes(edit router)
  invitations.add_routes(edit router)
  months.add_routes(edit router)
  passes.add_routes(edit router)
  purchases.add_routes(edit router)
  reset.add_routes(edit router)
  subscriptions.add_routes(edit router)
  backend.add_sign_out(edit router, database)
  router.background(() => account_mail.send_codes(database))
  router.background(() => account_mail.send_links(database))
  router.background(() => daily_mail.check_when_due())
  router.background(() => request_mail.tell_when_due())
  router.background(() => outbox.send_letters())
}

// Says who sent each request.
pub fn identify(request: backend.Credentials) -> backend.Identity {
  backend.identify(request, database.members())
}
