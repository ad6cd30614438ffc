// Who may see and do what. Queries and mutations get their rows from these functions, and don't
// test the user themselves.
import server/backend { User }
import server/private_rows
import ./state { Invitation, State }

// ## Invitations

// The invitation that the user has made, unless it has expired.
pub fn own_invitation(db: State, user: User, now: Moment) -> Invitation? {
  stored = try db.invitations.get(user.id)
  invitation = try stored.read(private_rows.read_as(user.id))
  if now < invitation.expires { invitation } else { none }
}

// The host's id and their invitation, for anyone who has its code.
pub fn invitation_with_code(db: State, code: Str, now: Moment) -> (Text, Invitation)? {
  claim if result is some((_, found)) { found.code == code and now < found.expires }

  (host_id, stored) = try db.invitations.find(it => it.code_hash, state.hash_of(code))
  invitation = try stored.read(private_rows.read_as(host_id))
  if invitation.code == code and now < invitation.expires { (host_id, invitation) } else { none }
}

// ## Matches

pub fn has_match(db: State, user: User) -> Bool {
  db.couples.count_by(it => it.partner, user.id) > 0
}
