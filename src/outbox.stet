// Sends letters in the background, so that mail never holds up play.
import error
import smtp
import time { Date }
import server/backend { Tx }
import server/jobs
import server/mail
import ./account_mail
import ./letter_text
import ./letters { Letter }
import ./mail_settings { Mailer }
import ./meaning
import ./state { database, State }

data Outbox {}

Outbox is jobs.Queue {
  name = "letters"
  Value = Letter
}

// Queues the letter, unless there's nothing to say or it isn't wanted.
pub fn post(db: State, edit tx: Tx, letter: Letter) {
  if letters.contents(db, letter, tx.now) is not none {
    Outbox {}.add(edit tx, letter.to_id, letter)
  }
}

// Runs until the server stops. With no mail set up, it still drops the letters that go stale.
pub fn send_letters() {
  settings = some(account_mail.read_settings()) catch _ { none }

  // Someone's letters go one at a time, so each sees what the last one saved.
  options = jobs.Options { give_up: :not_ever, max_concurrent_per_owner: 1 }
  Outbox {}.run(database, :one_peer, job => send(job, settings), note_sent, options: options)
}

// Returns the match's date if the letter was sent, or none if it was dropped.
fn send(job: jobs.Job<Letter>, settings: (Mailer, Href)?) -> Date? {
  // A try sends one mail at most, to the letter's owner alone, and worded from its contents alone.
  claim mail.try_send_smtp_if.calls.size <= 1
  claim before mail.try_send_smtp_if(_, _, sent) {
    any letters.contents(_, asked, _) returned found {
      any letter_text.word(said, _) returned worded {
        asked == job.value
          and found == said
          and sent.subject == worded.subject
          and sent.text == worded.text
      }
    }
  }

  claim before mail.try_send_smtp_if(_, _, sent) {
    any address_of(owner_id) returned address {
      owner_id == job.value.to_id
        and sent.to.map(it => it.address) == [address]
        and sent.cc.is_empty()
        and sent.bcc.is_empty()
    }
  }

  letter = job.value
  contents = letters.contents(database.state(), letter, Clock.now()) else return none
  (mailer, site_url) = settings else fail jobs.again_in(10m)
  wording = letter_text.word(contents, site_url)
  message = smtp.Mail {
    sender: smtp.Mailbox { name: "No Spend Match", address: mailer.sender },
    to: [smtp.Mailbox { name: "", address: address_of(letter.to_id) }],
    subject: wording.subject,
    text: wording.text,
  }

  // With this key, many mailboxes hide a repeat, but not a try that says something new.
  key = state.hash_of("{job.idempotency_key} {wording.text}")

  // A relay can be slow, so this looks again just before the mail is handed over.
  jobs.require_sent(mail.try_send_smtp_if(mailer.relay, key, message, () => {
    letters.contents(database.state(), letter, Clock.now()) == contents
  }))

  contents.today
}

fn note_sent(edit db: State, edit _tx: Tx, letter: Letter, sent_on: Date?) {
  claim meaning.has_same_matches(old db, db)

  (:request(purchase_id, _), some(date)) = (letter.topic, sent_on) else return
  _ = db.request_mail.update((letter.match_id, purchase_id), request => {
    if state.is_after(date, request.told_on) { request.told_on = date }
  })
}

fn address_of(user_id: Str) -> smtp.Address {
  member = database.members().get(user_id) else panic("an account is never removed")
  smtp.Address.parse_international(member.name) else fail jobs.give_up(error.other("bad address"))
}
