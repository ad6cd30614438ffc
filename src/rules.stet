// How each kind of row may change. `State.rules` asks about every row that a change adds, edits or
// removes: `was` is none for a new row, and `now` is none for one that's gone. The mutations don't
// call these, so a slip in one of them isn't repeated here.
import ./state { Couple, State }

// Who is making the change, and when.
pub data Actor { id: Text, time: Moment }

pub fn couple_may_change(
  before: State,
  after: State,
  actor: Actor,
  was: Couple?,
  now: Couple?,
) -> Bool {
  match (was, now) {
    // The guest has used up the host's invitation.
    (none, some(couple)) => couple.guest_id == actor.id
      and before.invitations.has(couple.host_id)
      and not after.invitations.has(couple.host_id)

    (some(couple), some(edited)) => couple.includes(actor.id)
      and edited == Couple { ..couple, terms: edited.terms }

    (some(couple), none) => couple.includes(actor.id)
    (none, none) => true
  }
}
