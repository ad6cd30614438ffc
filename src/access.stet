// Who may see and do what. Queries and mutations get their rows from these functions, and don't
// test the user themselves.
import calls
import json { Json }
import time { Date }
import server/backend { User }
import server/private_rows { Reader }
import ../share/scoring { Side }
import ../share/status { Status }
import ./calendar
import ./meaning
import ./pass_count
import ./state { Couple, Invitation, Pass, Purchase, ReportKey, State, Subscription }

// ## Invitations

// The invitation that the user has made, unless it has expired.
pub fn own_invitation(db: State, user: User, now: Moment) -> Invitation? {
  stored = try db.invitations.get(user.id)
  invitation = try stored.read(private_rows.read_as(user.id))
  if now < invitation.expires { invitation } else { none }
}

// The host's id and their invitation, for anyone who has its code.
pub fn invitation_with_code(db: State, code: Str, now: Moment) -> (Text, Invitation)? {
  claim if result is some((_, found)) { found.code == code and now < found.expires }

  (host_id, stored) = try db.invitations.find(it => it.code_hash, state.hash_of(code))
  invitation = try stored.read(private_rows.read_as(host_id))
  if invitation.code == code and now < invitation.expires { (host_id, invitation) } else { none }
}

// ## Matches

pub fn has_match(db: State, user: User) -> Bool {
  db.couples.count_by(it => it.partner, user.id) > 0
}

// One partner of a match. Only this module can make one, so nobody can ask as someone else.
pub check Viewer {
  pub readonly id: Text,
  pub readonly match_id: Text,
  pub readonly couple: Couple,
  pub readonly today: Date,
  reader: Reader,
} where reader.owner == match_id and couple.includes(id)

pub fn viewer(db: State, user: User, now: Moment) -> Viewer {
  // The Reader is only ever for the user's own match.
  claim if succeeds {
    db.couples.row(result.reader.owner) is some(own) and own.includes(user.id)
  }

  claim if succeeds {
    result.id == user.id
      and db.couples.row(result.match_id) == result.couple
      and calendar.date_in(result.couple.terms.zone, now) == result.today
  }

  claim if fails {
    every id: Text { db.couples.row(id)?.includes(user.id) != true }
  }

  (match_id, couple) = db.couples.find(it => it.partner, user.id)
    else fail calls.not_found("You aren't in a match yet.")

  reader = private_rows.read_as(match_id)
  Viewer { id: user.id, match_id, couple, today: couple.today(now), reader }
}

// The viewer for a mutation. `match_id` is the match whose screen or form it was sent from, which
// may have ended since. A stranger's id gets the same refusal.
pub fn sender(db: State, user: User, now: Moment, match_id: Str) -> Viewer {
  claim succeeds == (db.couples.row(match_id)?.includes(user.id) == true)
  claim if succeeds {
    result.match_id == match_id and result == viewer(db, user, now)
  }

  if db.couples.get(match_id)?.includes(user.id) != true {
    fail calls.not_found("That match has ended, so nothing was changed.")
  }

  viewer(db, user, now)
}

pub fn Viewer.id_of(self, side: Side) -> Text {
  claim @couple.includes(result) and (result == @id) == (side is :me)

  match side {
    :me => @id
    :partner => @couple.partner_of(@id)
  }
}

pub fn Viewer.side_of(self, user_id: Str) -> Side {
  if user_id == @id { :me } else { :partner }
}

// ## Days

pub fn Viewer.is_open(self, day: Date) -> Bool { calendar.is_open(day, @couple.started, @today) }

pub fn Viewer.check_has_been_played(self, day: Date) {
  if day < @couple.started { fail calls.invalid("Your match hadn't begun on that day.") }
  if day > @today { fail calls.invalid("That day hasn't come yet.") }
}

const month_is_closed = "That month has closed, so its days can't change."

// A partner can only change their own report, and only while its day is open.
pub fn Viewer.report_to_change(self, day: Date) -> ReportKey {
  claim succeeds == calendar.is_open(day, @couple.started, @today)
  claim if succeeds { result == (@match_id, day, @id) }

  @check_has_been_played(day)
  if not @is_open(day) { fail calls.invalid(month_is_closed) }
  @report_key(day, :me)
}

fn Viewer.report_key(self, day: Date, side: Side) -> ReportKey { (@match_id, day, @id_of(side)) }

pub fn has_reported(db: State, who: Viewer, day: Date, side: Side) -> Bool {
  db.reports.has(who.report_key(day, side))
}

// ## Purchases

pub fn read_purchase(db: State, who: Viewer, id: Str) -> Purchase? {
  stored = try db.purchases.get((who.match_id, id))
  stored.read(who.reader)
}

// One partner's purchases on a day, with their ids, in the order that they were listed.
pub fn purchases_on(db: State, who: Viewer, day: Date, side: Side) -> List<(Text, Purchase)> {
  claim every (id, found) in result {
    meaning.purchase_in(db, who.match_id, id) == found
      and found.day == day
      and found.buyer_id == who.id_of(side)
  }

  claim every id: Text {
    if meaning.purchase_in(db, who.match_id, id) is some(saved)
        and saved.day == day
        and saved.buyer_id == who.id_of(side) {
      result.has((id, saved))
    }
  }

  keys = db.purchases.all_with_key(it => it.report, who.report_key(day, side)).keys()
  keys.map(((_, id)) => (id, read_purchase(db, who, id) else panic("a couple owns its purchases")))
}

pub type Action = correct | move | take_back | ask | withdraw | answer | spend_pass

// A tab from an earlier release knows a move by its old name.
pub Action is Json { move as "change_day" }

// What stops someone from answering about their partner's purchase.
table answer_refusal(status: Status) -> Str? {
  :asked     => none
  :listed    => "Your partner hasn't asked you to excuse that."
  :withdrawn => "Your partner has withdrawn that request."
  :declined  => "You've already declined that request."
  :granted   => "You've already excused that purchase."
  :passed(_) => "Your partner has already spent a pass on that purchase."
}

// What stops someone from doing this to their own purchase. The first row that matches wins.
table buyer_refusal(action: Action, status: Status) -> Str? {
  :answer     | _                       => "Only a pass can excuse your own purchase."
  _           | :granted or :passed(_)  => "That purchase has already been excused."
  :spend_pass | _                       => none
  :withdraw   | :asked                  => none
  :withdraw   | _                       => "That request is no longer waiting for an answer."
  _           | :asked                  => "You're waiting for your partner's answer about that."
  :take_back  | :withdrawn or :declined => "You've asked about that purchase, so it stays."
  _           | _                       => none
}

// Just when the viewer may do this to the purchase, as NOTES.md has it.
pub spec fn may(db: State, who: Viewer, purchase: Purchase, action: Action) -> Bool {
  is_own = purchase.buyer_id == who.id
  is_correctable =
    is_own and purchase.status is :listed | :withdrawn and not purchase.declined_earlier
  has_counted = meaning.has_reported(db, who.match_id, purchase.day, who.couple.partner_of(who.id))
  calendar.is_open(purchase.day, who.couple.started, who.today) and match action {
    :correct => is_correctable
    :move => is_correctable and not has_counted
    :ask => is_own and purchase.status is :listed | :withdrawn | :declined
    :take_back => is_own and purchase.status is :listed and not has_counted
    :withdraw => is_own and purchase.status is :asked
    :answer => not is_own and purchase.status is :asked
    :spend_pass => is_own
      and purchase.status is not :granted | :passed(_)
      and pass_count.unspent(db, who.match_id, who.id).size > 0
  }
}

// Returns why the viewer may not do this to the purchase, or none if they may.
pub fn refusal(db: State, who: Viewer, purchase: Purchase, action: Action) -> Str? {
  claim (result is none) == may(db, who, purchase, action)

  if not who.is_open(purchase.day) { return month_is_closed }
  if purchase.buyer_id != who.id {
    return if action is :answer {
      answer_refusal(purchase.status)
    } else {
      "That isn't your purchase."
    }
  }

  if buyer_refusal(action, purchase.status) is some(reason) { return reason }
  if action is :correct | :move and purchase.has_been_declined() {
    return "That purchase has been declined, so it can't be corrected."
  }

  if action is :take_back | :move and has_reported(db, who, purchase.day, :partner) {
    return "That day has counted, so the purchase stays. You can still have it excused."
  }

  if action is :spend_pass and passes_in_hand(db, who, :me) == 0 { return no_pass }
  none
}

pub fn purchase_to_change(db: State, who: Viewer, id: Str, action: Action) -> Purchase {
  purchase =
    read_purchase(db, who, id) else fail calls.not_found("That purchase is no longer listed.")
  if refusal(db, who, purchase, action) is some(reason) { fail calls.forbidden(reason) }
  purchase
}

// The rules would all hold if every action were refused, so this says that a fair one isn't.
pub proof fn fair_action_is_let_through(db: State, who: Viewer, id: Text, action: Action) {
  claim if meaning.purchase_in(db, who.match_id, id) is some(saved)
      and may(db, who, saved, action) {
    purchase_to_change(db, who, id, action) == saved
  }
}

// ## Passes

const no_pass = "You have no pass to spend. You earn one by excusing your partner's purchase."

// Both partners' passes, with their ids, in the order that the purchases behind them were listed.
pub fn passes(db: State, who: Viewer) -> List<(Text, Pass)> {
  db.passes.all().under(who.match_id).map(row => (row.key().1, row.value()))
}

pub fn passes_in_hand(db: State, who: Viewer, side: Side) -> Int {
  claim result == min(pass_count.unspent(db, who.match_id, who.id_of(side)).size, 1 << 50)

  db.passes.count_by(it => it.in_hand, (who.match_id, who.id_of(side)))
}

// Returns the id of one of the viewer's unspent passes. They're all worth the same.
pub fn pass_to_spend(db: State, who: Viewer) -> Text {
  claim succeeds == (pass_count.unspent(db, who.match_id, who.id).size > 0)
  claim if succeeds {
    db.passes.row((who.match_id, result)) == Pass { holder_id: who.id, spent_on: none }
  }

  unspent = db.passes.all_with_key(it => it.in_hand, (who.match_id, who.id)).keys()
  (_, id) = unspent.first() else fail calls.forbidden(no_pass)
  id
}

// ## Mail

pub fn own_subscription(db: State, user: User) -> Subscription? {
  claim result == meaning.subscription_in(db, user.id)

  stored = try db.subscriptions.get(user.id)
  stored.read(private_rows.read_as(user.id))
}

// Its owner's id and their subscription, for anyone who has its code.
pub fn subscription_with_code(db: State, code: Str) -> (Text, Subscription)? {
  claim if result is some((owner_id, found)) {
    meaning.subscription_in(db, owner_id) == found and found.stop_code == code
  }

  (user_id, stored) = try db.subscriptions.find(it => it.code_hash, state.hash_of(code))
  subscription = try stored.read(private_rows.read_as(user_id))
  if subscription.stop_code == code { (user_id, subscription) } else { none }
}

// What a mail to this user is written from, if they're in a match. Nobody has signed in for that,
// so main.stet lists who may call this.
pub fn addressee(db: State, user_id: Str, now: Moment) -> (Viewer, Subscription)? {
  claim if result is some((who, theirs)) {
    who.id == user_id
      and db.couples.row(who.match_id) == who.couple
      and calendar.date_in(who.couple.terms.zone, now) == who.today
      and meaning.subscription_in(db, user_id) == theirs
  }

  (match_id, couple) = try db.couples.find(it => it.partner, user_id)
  stored = try db.subscriptions.get(user_id)
  subscription = try stored.read(private_rows.read_as(user_id))
  reader = private_rows.read_as(match_id)
  (Viewer { id: user_id, match_id, couple, today: couple.today(now), reader }, subscription)
}
