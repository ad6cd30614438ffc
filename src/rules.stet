// How each kind of row may change. `State.rules` asks about every row that a change adds, edits or
// removes: `was` is none for a new row, and `now` is none for one that's gone. The mutations don't
// call these, so a slip in one of them isn't repeated here.
import time { Date }
import server/private_rows { Private, Reader }
import ./calendar
import ./state { Couple, Purchase, Report, ReportKey, State }

// Who is making the change, and when.
pub data Actor { id: Text, time: Moment }

pub fn couple_may_change(
  before: State,
  after: State,
  actor: Actor,
  was: Couple?,
  now: Couple?,
) -> Bool {
  match (was, now) {
    // The guest has used up the host's invitation.
    (none, some(couple)) => couple.guest_id == actor.id
      and before.invitations.has(couple.host_id)
      and not after.invitations.has(couple.host_id)

    (some(couple), some(edited)) => couple.includes(actor.id)
      and edited == Couple { ..couple, terms: edited.terms }

    (some(couple), none) => couple.includes(actor.id)
    (none, none) => true
  }
}

// Whether the actor is one of this couple, and the day is still open for them.
fn is_playing(before: State, actor: Actor, couple_id: Str, day: Date) -> Bool {
  before.couples.get(couple_id) is some(couple)
    and couple.includes(actor.id)
    and calendar.is_open(day, couple.started, couple.today(actor.time))
}

fn has_counted(before: State, couple_id: Str, day: Date) -> Bool {
  before.couples.get(couple_id) is some(couple)
    and before.reports.has((couple_id, day, couple.host_id))
    and before.reports.has((couple_id, day, couple.guest_id))
}

pub fn report_may_change(
  before: State,
  after: State,
  actor: Actor,
  key: ReportKey,
  now: Report?,
) -> Bool {
  (couple_id, day, reporter_id) = key
  may_go =
    not has_counted(before, couple_id, day) and after.purchases.count_by(it => it.report, key) == 0

  reporter_id == actor.id
    and is_playing(before, actor, couple_id, day)
    and (now is not none or may_go)
}

// `reader` is for the couple in the row's key.
pub fn purchase_may_change(
  before: State,
  after: State,
  actor: Actor,
  reader: Reader,
  was: Private<Purchase>?,
  now: Private<Purchase>?,
) -> Bool {
  couple_id = reader.owner
  stored = was else now else return true
  purchase = stored.read(reader) else return false
  if not is_playing(before, actor, couple_id, purchase.day) { return false }

  is_buyer = purchase.buyer_id == actor.id
  if was is none {
    return is_buyer and after.reports.has((couple_id, purchase.day, actor.id))
  }

  kept = now else return is_buyer and not has_counted(before, couple_id, purchase.day)
  edited = kept.read(reader) else return false
  is_buyer and edited == Purchase { ..purchase, details: edited.details }
}
