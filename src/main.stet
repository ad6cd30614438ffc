// Starts the server, which embeds the built page. Its settings are HOST, PORT, HOSTS, DATA,
// STET_BEHIND_PROXY and those in mail_settings.stet.

import cores
import settings
import system
import server/backend
import server/built_page
import server/compression
import server/config
import server/earlier_pages
import server/http
import server/mail
import server/private_rows
import server/saved_state
import ./access
import ./account_mail
import ./couples
import ./daily_mail
import ./days
import ./excuses
import ./harms
import ./home
import ./months
import ./outbox
import ./passes
import ./purchases
import ./request_mail
import ./routes
import ./state { database }

// Only these can look inside a private row. The last two send nobody what they read.
claim never uses private_rows.read_as except [
  access.own_invitation,
  access.invitation_with_code,
  access.viewer,
  access.own_subscription,
  access.subscription_with_code,
  access.addressee,
  state.State.rules,
  state.State.invariants,
]

// Only queries can take whichever match the user is in now. A mutation may have been sent from an
// earlier one, so it has to name its match to `access.sender`.
claim never uses access.viewer except [
  access.sender,
  couples.mine,
  couples.mine_if_any,
  days.one,
  excuses.agenda,
  home.header,
  home.overview,
  months.list,
  months.one,
  passes.history,
  purchases.correction,
]

// Only mail can look at a match for someone who hasn't signed in, and no caller is sent what it
// reads.
claim never uses access.addressee except [
  daily_mail.check_when_due,
  outbox.post,
  outbox.send_letters,
]

// The claims on these are then about all the mail that a match causes.
claim never uses outbox.post except [
  daily_mail.check,
  request_mail.tell_of_request,
  request_mail.tell_of_answer,
]

claim never uses mail.try_send_smtp_if except [
  outbox.send,
  account_mail.send_codes,
  account_mail.send_links,
]

fn main() {
  system.private_file_modes()  // so that this machine's other users can't read what it saves
  host = settings.host("HOST") else "127.0.0.1"
  port = settings.port("PORT") else 8080
  routes.config().validate(host)  // so that a bad setting stops it before it upgrades the data
  var page = built_page.load()
  with saved_state.Store = database.open(state.store_options) {
    // After a deploy, a returning visitor then downloads only what has changed in the scripts.
    earlier_pages.remember(edit page, database.upload_folder().path)

    // Up to four cores serve requests. They share what's provided above, and each has its own
    // copy of anything that's created inside this call (stet doc SERVICE.cores).
    cores.each(config.core_count(port), _ => {
      http.serve(
        host,
        port,
        routes.config(),
        routes.identify,
        backend.error_response,
        store: database.upkeep(),
        router => {
          routes.add(edit router)

          router.public_page("GET /*", page)
          router.health("/healthz", () => true)
        },
        order: compression.Gzipped(),
      )
    })
  }
}
