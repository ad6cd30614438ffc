// How two people become a couple: the host makes a link, and their partner opens it.
import codec
import server/backend { After, Now, Tx, User }
import server/private_rows { Private }
import ../share/terms { Terms }
import ./access
import ./calendar
import ./state { Invitation, State }

const lifetime = 24h * 7

pub data SentInvitation { code: Text, expires: Moment }

export query mine(user: User, db: State, now: Now) -> SentInvitation? {
  invitation = try access.own_invitation(db, user, now)
  SentInvitation { code: invitation.code, expires: invitation.expires }
}

// A transaction can't draw a random code, so this does, and NewInvitation's `save` stores it.
export mutation create(_user: User, terms: Terms) -> After<NewInvitation, ()> {
  After(NewInvitation { code: codec.hex(Random.bytes(16)), terms })
}

data NewInvitation { code: Text, terms: Terms }

NewInvitation is backend.Change {
  fn save(self, user: User, edit db: State, edit tx: Tx) {
    _ = calendar.date_in(@terms.zone, tx.now)
    invitation = Invitation { code: @code, terms: @terms, expires: tx.now + lifetime }
    db.invitations.put(user.id, Private(user.id, invitation))
  }
}
