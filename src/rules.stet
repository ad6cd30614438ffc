// How each kind of row may change. `State.rules` asks about every row that a change adds, edits or
// removes: `was` is none for a new row, and `now` is none for one that's gone. The mutations don't
// call these, so a slip in one of them isn't repeated here.
import time { Date }
import server/private_rows { Reader }
import ../share/status { Status }
import ./calendar
import ./state { Couple, CoupleKey, Pass, Purchase, Report, ReportKey, State }

// Who is making the change, and when.
pub data Actor { id: Text, time: Moment }

pub fn couple_may_change(
  before: State,
  after: State,
  actor: Actor,
  id: Str,
  was: Couple?,
  now: Couple?,
) -> Bool {
  match (was, now) {
    // The guest has used up the host's invitation.
    (none, some(couple)) => couple.guest_id == actor.id
      and before.invitations.has(couple.host_id)
      and not after.invitations.has(couple.host_id)

    // A new time zone mustn't move the date, which could open a month that has closed.
    (some(couple), some(edited)) => couple.includes(actor.id)
      and edited == Couple { ..couple, terms: edited.terms }
      and edited.today(actor.time) == couple.today(actor.time)

    (some(couple), none) => couple.includes(actor.id) and has_no_rows(after, id)
    (none, none) => true
  }
}

fn has_no_rows(db: State, couple_id: Str) -> Bool {
  db.reports.count_under(couple_id) == 0
    and db.purchases.count_under(couple_id) == 0
    and db.passes.count_under(couple_id) == 0
}

// A row that's removed with its whole match needn't follow the rules below.
pub fn goes_with_match<T>(after: State, couple_id: Str, now: T?) -> Bool {
  now is none and not after.couples.has(couple_id)
}

// Whether the actor is one of this couple, and the day is still open for them.
fn is_playing(before: State, actor: Actor, couple_id: Str, day: Date) -> Bool {
  before.couples.get(couple_id) is some(couple)
    and couple.includes(actor.id)
    and calendar.is_open(day, couple.started, couple.today(actor.time))
}

fn has_counted(before: State, couple_id: Str, day: Date) -> Bool {
  before.couples.get(couple_id) is some(couple)
    and before.reports.has((couple_id, day, couple.host_id))
    and before.reports.has((couple_id, day, couple.guest_id))
}

pub fn report_may_change(
  before: State,
  after: State,
  actor: Actor,
  key: ReportKey,
  now: Report?,
) -> Bool {
  (couple_id, day, reporter_id) = key
  may_go =
    not has_counted(before, couple_id, day) and after.purchases.count_by(it => it.report, key) == 0

  reporter_id == actor.id
    and is_playing(before, actor, couple_id, day)
    and (now is not none or may_go)
}

pub fn purchase_may_change(
  before: State,
  after: State,
  actor: Actor,
  couple_id: Str,
  was: Purchase?,
  now: Purchase?,
) -> Bool {
  purchase = was else now else return true
  is_own_and_unasked = purchase.buyer_id == actor.id and purchase.status is :listed
  is_playing(before, actor, couple_id, purchase.day) and match (was, now) {
    (none, _) => is_own_and_unasked and after.reports.has((couple_id, purchase.day, actor.id))
    (_, none) => is_own_and_unasked and not has_counted(before, couple_id, purchase.day)
    (_, some(edited)) => is_fair_edit(actor, purchase, edited)
  }
}

fn is_fair_edit(actor: Actor, was: Purchase, now: Purchase) -> Bool {
  is_buyer = was.buyer_id == actor.id
  if now.status == was.status {
    return is_buyer
      and was.status is :listed | :withdrawn | :declined
      and now == Purchase { ..was, details: now.details }
  }

  is_fair_step(was.status, now.status, is_buyer)
    and now == Purchase { ..was, status: now.status, plea: now.plea, reply: now.reply }
}

table is_fair_step(was: Status, now: Status, is_buyer: Bool) -> Bool {
  :listed or :withdrawn or :declined | :asked or :passed(_)     | true  => true
  :asked                             | :withdrawn or :passed(_) | true  => true
  :asked                             | :granted or :declined    | false => true
  _                                  | _                        | _     => false
}

// ## Passes

pub fn excuse_is_paid_for(before: State, after: State, key: CoupleKey, purchase: Purchase) -> Bool {
  (couple_id, id) = key
  match purchase.status {
    :granted => not before.passes.has(key) and after.passes.has(key)

    :passed(pass_id) => {
      holder_id = purchase.buyer_id
      before.passes.get((couple_id, pass_id)) == Pass { holder_id, spent_on: none }
        and after.passes.get((couple_id, pass_id)) == Pass { holder_id, spent_on: id }
    }

    else => true
  }
}

fn purchase_in(db: State, reader: Reader, id: Str) -> Purchase? {
  stored = try db.purchases.get((reader.owner, id))
  stored.read(reader)
}

// `reader` is for the couple in the pass's key, and `id` is the rest of that key.
pub fn pass_may_change(before: State, after: State, actor: Actor, reader: Reader, id: Str) -> Bool {
  pass = after.passes.get((reader.owner, id)) else return false
  if pass.holder_id != actor.id { return false }

  // A new pass has to come from a request that its holder has just granted.
  was = before.passes.get((reader.owner, id))
    else return pass.spent_on is none
      and purchase_in(before, reader, id) is some(request)
      and request.status is :asked
      and request.buyer_id != actor.id
      and purchase_in(after, reader, id)?.status == :granted

  // All that can then happen is that it's spent, on a purchase that it has just excused.
  spent_on = pass.spent_on else return false
  was == Pass { ..pass, spent_on: none }
    and purchase_in(before, reader, spent_on)?.status.is_excused() == false
    and purchase_in(after, reader, spent_on)?.status == :passed(id)
}
