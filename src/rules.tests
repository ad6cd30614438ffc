// These tests break each rule in `State.rules` on purpose. The mutations never do, so nothing else
// would notice if a rule were weakened.
import time { Date }
import server/private_rows { Private }
import server/saved_state
import ../share/terms { Terms }
import ./state { Invitation }

fn march(day: Int) -> Date { Date.of(2027, 3, day) else panic("March has that day") }

const plain_terms = Terms { stake: "", currency: :usd, zone: "UTC" }

fn couple_of(host_id: Str, guest_id: Str) -> Couple {
  Couple { host_id, guest_id, started: march(2), terms: plain_terms }
}

fn invitation_by(host_id: Str) -> Private<Invitation> {
  Private(host_id, Invitation { code: host_id, terms: plain_terms, expires: Moment.epoch() })
}

// Ann and Bo are a couple, and Cy has made an invitation.
fn sample_state() -> State {
  var sample = State {}
  sample.couples.insert("us", couple_of("ann", "bo"))
  sample.invitations.insert("cy", invitation_by("cy"))
  sample
}

// Whether the rules let this user make this edit, on March 10.
fn is_allowed(user_id: Str, make_edit: fn(edit State)) -> Bool {
  before = sample_state()
  var after = copy before, tx = saved_state.fake_tx(user_id, march(10).start_of_day())
  make_edit(edit after)
  saved_state.run_rules(before, after, edit tx)
  tx.broken_rule is none
}

test "nobody sets someone else's name" {
  user = each("ann", "bo")
  expect is_allowed(user, db => db.names.put("ann", "Ann")) == (user == "ann")
}

test "nobody invites in someone else's name" {
  user = each("di", "ed")
  expect is_allowed(user, db => db.invitations.put("di", invitation_by("di"))) == (user == "di")
}

test "a match begins when its guest uses up its host's invitation" {
  (user, host, is_used_up) = (each("di", "cy", "ed"), each("cy", "flo"), each(true, false))
  allowed = is_allowed(user, db => {
    db.couples.insert("new", couple_of(host, "di"))
    if is_used_up { db.invitations.remove(host) }
  })

  expect allowed == (user == "di" and host == "cy" and is_used_up)
}

test "only a match's partners can change its terms or end it" {
  user = each("ann", "bo", "cy")
  edited = Couple { ..couple_of("ann", "bo"), terms: Terms { ..plain_terms, stake: "Tea" } }
  expect is_allowed(user, db => db.couples.put("us", edited)) == (user != "cy")
  expect is_allowed(user, db => db.couples.remove("us")) == (user != "cy")
}

test "a match's partners and first day never change" {
  expect not is_allowed("ann", db => db.couples.put("us", couple_of("ann", "cy")))
  backdated = Couple { ..couple_of("ann", "bo"), started: march(1) }
  expect not is_allowed("ann", db => db.couples.put("us", backdated))
}
