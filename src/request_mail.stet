// When each partner is told of a request, or of its answer.
import server/backend { Tx }
import server/jobs
import ./access { Viewer }
import ./letters { Letter }
import ./meaning
import ./outbox
import ./state { MatchKey, database, RequestMail, State }

// Many requests are answered or withdrawn in this time, and then need no mail.
const patience = 10m

// Call this when the viewer has asked about the purchase.
pub fn start_waiting(edit db: State, viewer: Viewer, purchase_id: Str, now: Moment) {
  key: MatchKey = (viewer.match_id, purchase_id)
  db.request_mail.put(key, RequestMail {
    to_id: viewer.id_of(:partner),
    times_asked: letters.times_asked(db, viewer, purchase_id) + 1,
    due: now + patience,
    told_on: db.request_mail.get(key)?.told_on,
  })
}

// Runs until the server stops.
pub fn tell_when_due() {
  jobs.when_due(database, db => db.request_mail.times(it => it.due), tell_of_request)
}

fn tell_of_request(edit db: State, edit tx: Tx, key: MatchKey) {
  claim meaning.has_same_matches(old db, db)
  claim before outbox.post(_, _, letter) { letter.topic is :request(_, _) }

  waited = db.request_mail.get(key) else panic("a row that's due is there")
  db.request_mail.put(key, RequestMail { ..waited, due: none })
  (match_id, purchase_id) = key
  topic = letters.Topic.request(purchase_id, waited.times_asked)
  outbox.post(db, edit tx, Letter { to_id: waited.to_id, match_id, topic })
}

// Call this once the viewer's answer is in `db`.
pub fn tell_of_answer(db: State, edit tx: Tx, viewer: Viewer, purchase_id: Str) {
  claim before outbox.post(_, _, letter) { letter.topic is :answer(_, _) }

  topic = letters.Topic.answer(purchase_id, letters.times_asked(db, viewer, purchase_id))
  outbox.post(db, edit tx, Letter {
    to_id: viewer.id_of(:partner),
    match_id: viewer.match_id,
    topic,
  })
}
