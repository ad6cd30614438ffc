// How each kind of row may change. `State.rules` asks about every row that a change adds, edits or
// removes: `was` is none for a new row, and `now` is none for one that's gone. The mutations don't
// call these, so a slip in one of them isn't repeated here.
import time { Date, YearMonth }
import server/private_rows { Private, Reader }
import ../share/status { Status }
import ./calendar
import ./state {
  Couple, MatchKey, DailyCheck, Invitation, LatestChanges, Pass, Purchase, Report, ReportKey,
  RequestMail, SavedStakeChange, State, Subscription, SavedTermChange,
}

// Who is making the change, and when.
pub data Actor { id: Text, time: Moment }

// ## People and matches

pub fn name_may_change(actor: Actor, user_id: Str) -> Bool { user_id == actor.id }

// `reader` is for the host.
fn invitation_in(db: State, reader: Reader) -> Invitation? {
  stored = try db.invitations.get(reader.owner)
  stored.read(reader)
}

fn is_in_a_match(db: State, user_id: Str) -> Bool {
  db.couples.count_by(it => it.partner, user_id) > 0
}

// `reader` is for the host, whose id is the invitation's key.
pub fn invitation_may_change(before: State, after: State, actor: Actor, reader: Reader) -> Bool {
  host_id = reader.owner
  if after.invitations.has(host_id) {
    return host_id == actor.id
      and not is_in_a_match(after, host_id)
      and invitation_in(after, reader)?.expires == actor.time + 168h
  }

  // Someone else can only end it by accepting it.
  host_id == actor.id
    or (after.couples.find(it => it.partner, actor.id) is some((id, couple))
      and couple.host_id == host_id
      and not before.couples.has(id))
}

// `reader` is for the host.
pub fn couple_may_begin(
  before: State,
  after: State,
  actor: Actor,
  couple: Couple,
  reader: Reader,
) -> Bool {
  invitation = invitation_in(before, reader) else return false
  is_as_offered = actor.time < invitation.expires
    and couple.terms == invitation.terms
    and couple.earlier_terms.is_empty()
    and couple.changes == LatestChanges {}
    and couple.stake_records.is_empty()
  starts_today = calendar.date_in(couple.terms.zone, actor.time) == couple.started

  // A link that was left over would work again once this match had ended.
  has_link_left = after.invitations.has(couple.host_id) or after.invitations.has(couple.guest_id)
  couple.guest_id == actor.id and is_as_offered and starts_today and not has_link_left
}

pub fn couple_may_change(after: State, actor: Actor, id: Str, was: Couple, now: Couple?) -> Bool {
  if not was.includes(actor.id) { return false }
  edited = now else return has_no_rows(after, id)

  // A new time zone mustn't move the date, which could open a month that has closed, or the
  // midnight at which last month closes.
  today = was.today(actor.time)
  Couple { terms, earlier_terms, changes, stake_records, .. } = edited
  edited == Couple { ..was, terms, earlier_terms, changes, stake_records }
    and edited.today(actor.time) == today
    and (edited.terms.zone == was.terms.zone or not calendar.is_last_month_open(was.started, today))
    and only_ended_months_keep_terms(was, edited, today.year_month())
    and months_stake_is_on_record(actor, was, edited, today)
    and is_on_record(actor, was.terms.stake, terms.stake, was.changes.stake, changes.stake)
    and is_on_record(
      actor, was.terms.currency, terms.currency, was.changes.currency, changes.currency,
    )
    and is_on_record(actor, was.terms.zone, terms.zone, was.changes.zone, changes.zone)
}

// Nobody changes a term without leaving a record, or makes up or wipes one.
fn is_on_record<T: Equal + Copy>(
  actor: Actor,
  was: T,
  now: T,
  old_record: SavedTermChange<T>?,
  record: SavedTermChange<T>?,
) -> Bool {
  if was == now { return record == old_record }
  record == SavedTermChange { by_id: actor.id, made: actor.time, was }
}

// Only this month's record changes, just when its stake does, and it keeps what the month began
// with.
fn months_stake_is_on_record(actor: Actor, was: Couple, edited: Couple, today: Date) -> Bool {
  number = max(0, was.number_of(today.year_month()))
  stake = was.terms_at(number).stake
  if edited.terms_at(number).stake == stake { return edited.stake_records == was.stake_records }
  began_with = was.stake_records.get(number)?.began_with else stake
  var expected = was.stake_records
  expected[number] = SavedStakeChange { began_with, by_id: actor.id, day: today }
  edited.stake_records == expected
}

fn only_ended_months_keep_terms(was: Couple, edited: Couple, this_month: YearMonth) -> Bool {
  ended = was.number_of(this_month)
  for number in 0..ended {
    if edited.terms_at(number) != was.terms_at(number) { return false }
  }

  edited.earlier_terms.is_empty() or edited.earlier_terms.size <= ended
}

fn has_no_rows(db: State, match_id: Str) -> Bool {
  db.reports.count_under(match_id) == 0
    and db.purchases.count_under(match_id) == 0
    and db.passes.count_under(match_id) == 0
    and db.request_mail.count_under(match_id) == 0
}

// A row that's removed with its whole match needn't follow the rules below.
pub fn goes_with_match<T>(after: State, match_id: Str, now: T?) -> Bool {
  now is none and not after.couples.has(match_id)
}

// ## Days and purchases

// Whether the actor is one of this couple, and the day is still open for them.
fn is_playing(before: State, actor: Actor, match_id: Str, day: Date) -> Bool {
  before.couples.get(match_id) is some(couple)
    and couple.includes(actor.id)
    and calendar.is_open(day, couple.started, couple.today(actor.time))
}

fn has_counted(before: State, match_id: Str, day: Date) -> Bool {
  before.couples.get(match_id) is some(couple)
    and before.reports.has((match_id, day, couple.host_id))
    and before.reports.has((match_id, day, couple.guest_id))
}

pub fn report_may_change(
  before: State,
  after: State,
  actor: Actor,
  key: ReportKey,
  now: Report?,
) -> Bool {
  (match_id, day, reporter_id) = key
  may_go =
    not has_counted(before, match_id, day) and after.purchases.count_by(it => it.report, key) == 0

  reporter_id == actor.id
    and is_playing(before, actor, match_id, day)
    and (now is not none or may_go)
}

pub fn purchase_may_change(
  before: State,
  after: State,
  actor: Actor,
  match_id: Str,
  was: Purchase?,
  now: Purchase?,
) -> Bool {
  purchase = was else now else return true
  is_own_and_unasked = purchase.buyer_id == actor.id and purchase.status is :listed
  is_playing(before, actor, match_id, purchase.day) and match (was, now) {
    (none, _) => is_own_and_unasked and after.reports.has((match_id, purchase.day, actor.id))
    (_, none) => is_own_and_unasked and not has_counted(before, match_id, purchase.day)
    (_, some(edited)) if edited.day == purchase.day => is_fair_edit(actor, purchase, edited)
    (_, some(moved)) => is_fair_move(before, after, actor, match_id, purchase, moved)
  }
}

fn is_correctable(actor: Actor, purchase: Purchase) -> Bool {
  purchase.buyer_id == actor.id
    and purchase.status is :listed | :withdrawn
    and not purchase.declined_earlier
}

// Leaving a day that counts would get the buyer out of a purchase without a pass.
fn is_fair_move(
  before: State,
  after: State,
  actor: Actor,
  match_id: Str,
  was: Purchase,
  now: Purchase,
) -> Bool {
  is_correctable(actor, was)
    and not has_counted(before, match_id, was.day)
    and is_playing(before, actor, match_id, now.day)
    and after.reports.has((match_id, now.day, actor.id))
    and now
      == Purchase { ..was, day: now.day, details: now.details, times_moved: was.times_moved + 1 }
}

fn is_fair_edit(actor: Actor, was: Purchase, now: Purchase) -> Bool {
  if now.status == was.status {
    return is_correctable(actor, was) and now == Purchase { ..was, details: now.details }
  }

  is_buyer = was.buyer_id == actor.id
  declined_earlier = was.declined_earlier or (was.status is :declined and now.status is :asked)
  is_fair_step(was.status, now.status, is_buyer)
    and now
      == Purchase { ..was, status: now.status, plea: now.plea, reply: now.reply, declined_earlier }
}

table is_fair_step(was: Status, now: Status, is_buyer: Bool) -> Bool {
  :listed or :withdrawn or :declined | :asked or :passed(_)     | true  => true
  :asked                             | :withdrawn or :passed(_) | true  => true
  :asked                             | :granted or :declined    | false => true
  _                                  | _                        | _     => false
}

// ## Passes

pub fn excuse_is_paid_for(before: State, after: State, key: MatchKey, purchase: Purchase) -> Bool {
  (match_id, id) = key
  match purchase.status {
    :granted => not before.passes.has(key) and after.passes.has(key)

    :passed(pass_id) => {
      holder_id = purchase.buyer_id
      before.passes.get((match_id, pass_id)) == Pass { holder_id, spent_on: none }
        and after.passes.get((match_id, pass_id)) == Pass { holder_id, spent_on: id }
    }

    else => true
  }
}

// A new pass has to come from a request that its holder has just granted. `was` and `now` are the
// purchase that has its key.
pub fn pass_is_earned(actor: Actor, pass: Pass, was: Purchase?, now: Purchase?) -> Bool {
  pass == Pass { holder_id: actor.id, spent_on: none }
    and was?.status == :asked
    and was?.buyer_id != actor.id
    and now?.status == :granted
}

// All that can then happen is that its holder spends it, on a purchase that wasn't excused yet.
// `reader` is for the couple in its key.
pub fn pass_may_be_spent(
  before: State,
  after: State,
  actor: Actor,
  reader: Reader,
  key: MatchKey,
  was: Pass,
  now: Pass?,
) -> Bool {
  (match_id, _) = key
  spent = now else return false
  purchase_id = spent.spent_on else return false

  // The purchase has to name this pass, or a second one could be used up along with it.
  some(:passed(used)) =
    after.purchases.get((match_id, purchase_id))?.read(reader)?.status else return false
  (match_id, used) == key
    and was == Pass { holder_id: actor.id, spent_on: none }
    and spent.holder_id == actor.id
    and before.purchases.get((match_id, purchase_id))?.read(reader)?.status.is_excused() == false
}

// ## Mail

// The code stays the same, so that the link in every old mail still works.
pub fn subscription_may_change(
  actor: Actor,
  user_id: Str,
  was: Subscription?,
  now: Subscription?,
) -> Bool {
  edited = now else return false
  earlier = was else return user_id == actor.id
  edited.stop_code == earlier.stop_code
    and (user_id == actor.id or edited.choices == earlier.choices.all_off())
}

pub fn daily_check_may_change(was: DailyCheck?, now: DailyCheck?) -> Bool {
  edited = now else return false
  never_goes_back(was?.reminder, edited.reminder)
    and never_goes_back(was?.month_result, edited.month_result)
}

pub fn request_mail_may_change(was: RequestMail?, now: RequestMail?) -> Bool {
  edited = now else return false
  never_goes_back(was?.told_on, edited.told_on)
}

fn never_goes_back<T: Ordered + Copy>(was: T?, now: T?) -> Bool {
  earlier = was else return true
  now is some(later) and later >= earlier
}

// ## What's true of all the rows

pub fn is_partner(db: State, match_id: Str, user_id: Str) -> Bool {
  db.couples.get(match_id) is some(couple) and couple.includes(user_id)
}

// A pass is the partner's reward for the granted purchase that has its key. Here and below,
// `reader` is for the couple in that key.
pub fn pass_has_grant(db: State, reader: Reader, key: MatchKey, pass: Pass) -> Bool {
  purchase = db.purchases.get(key)?.read(reader) else return false
  is_partner(db, key.0, pass.holder_id)
    and purchase.status is :granted
    and purchase.buyer_id != pass.holder_id
}

// A pass that's spent has excused the purchase that it names.
pub fn spent_pass_has_excuse(db: State, reader: Reader, key: MatchKey, pass: Pass) -> Bool {
  id = pass.spent_on else return true
  db.purchases.get((key.0, id))?.read(reader)?.status is some(:passed(used))
    and (key.0, used) == key
}

// A purchase is a partner's, and if it's excused, it has the pass that it earned or cost.
pub fn excuse_is_backed(
  db: State,
  reader: Reader,
  key: MatchKey,
  stored: Private<Purchase>,
) -> Bool {
  purchase = stored.read(reader) else return false
  if not is_partner(db, key.0, purchase.buyer_id) { return false }
  match purchase.status {
    :granted => db.passes.has(key)
    :passed(used) => db.passes.get((key.0, used)) is some(pass)
      and pass.holder_id == purchase.buyer_id
      and pass.spent_on is some(id)
      and (key.0, id) == key
    else => true
  }
}
