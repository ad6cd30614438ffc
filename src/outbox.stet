// Sends letters in the background, so that mail never holds up a move.
import error
import smtp
import server/backend { Tx }
import server/jobs
import server/mail
import ./account_mail
import ./letter_text
import ./letters { Letter }
import ./mail_settings { Mailer }
import ./state { database, State }

data Outbox {}

Outbox is jobs.Queue {
  name = "letters"
  Value = Letter
}

// Queues the letter, unless there's nothing to say or it isn't wanted.
pub fn post(db: State, edit tx: Tx, letter: Letter) {
  if letters.contents(db, letter, tx.now) is not none {
    Outbox {}.add(edit tx, letter.to_id, letter)
  }
}

// Runs until the server stops. With no mail set up, it still drops the letters that go stale.
pub fn send_letters() {
  settings = some(account_mail.read_settings()) catch _ { none }
  Outbox {}.run_calls(database, :one_peer, job => send(job, settings), options: jobs.Options {
    give_up: :not_ever,
  })
}

fn send(job: jobs.Job<Letter>, settings: (Mailer, Href)?) {
  letter = job.value
  contents = letters.contents(database.state(), letter, Clock.now()) else return
  (mailer, site_url) = settings else fail jobs.again_in(10m)
  wording = letter_text.word(contents, site_url)
  message = smtp.Mail {
    sender: smtp.Mailbox { name: "No Spend Match", address: mailer.sender },
    to: [smtp.Mailbox { name: "", address: address_of(letter.to_id) }],
    subject: wording.subject,
    text: wording.text,
  }

  // With this key, many mailboxes hide a repeat, but not a try that says something new.
  key = state.hash_of("{job.idempotency_key} {wording.text}")

  // A relay can be slow, so this looks again just before the mail is handed over.
  jobs.require_sent(mail.try_send_smtp_if(mailer.relay, key, message, () => {
    letters.contents(database.state(), letter, Clock.now()) == contents
  }))
}

fn address_of(user_id: Str) -> smtp.Address {
  member = database.members().get(user_id) else panic("an account is never removed")
  smtp.Address.parse_international(member.name) else fail jobs.give_up(error.other("bad address"))
}
