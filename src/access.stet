// Who may see and do what. Queries and mutations get their rows from these functions, and don't
// test the user themselves.
import server/backend { User }
import server/private_rows
import ./state { Invitation, State }

// The invitation that the user has made, unless it has expired.
pub fn own_invitation(db: State, user: User, now: Moment) -> Invitation? {
  stored = try db.invitations.get(user.id)
  invitation = try stored.read(private_rows.read_as(user.id))
  if now < invitation.expires { invitation } else { none }
}
