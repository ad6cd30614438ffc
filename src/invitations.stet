// How two people become a couple: the host makes a link, and their partner opens it.
import calls
import codec
import server/backend { After, Now, Tx, User }
import server/private_rows { Private }
import ../share/terms { Terms }
import ./access
import ./account
import ./couples
import ./daily_mail
import ./state { Couple, Invitation, State }

const lifetime = 24h * 7

pub data SentInvitation { code: Text, expires: Moment }

export query mine(user: User, db: State, now: Now) -> SentInvitation? {
  invitation = try access.own_invitation(db, user, now)
  SentInvitation { code: invitation.code, expires: invitation.expires }
}

// A transaction can't draw a random code, so this does, and NewInvitation's `save` stores it.
export mutation create(_user: User, terms: Terms) -> After<NewInvitation, ()> {
  After(NewInvitation { code: codec.hex(Random.bytes(16)), terms })
}

data NewInvitation { code: Text, terms: Terms }

NewInvitation is backend.Change {
  fn save(self, user: User, edit db: State, edit tx: Tx) {
    check_has_no_match(db, user)
    _ = couples.today_under(@terms, tx.now)
    invitation = Invitation { code: @code, terms: @terms, expires: tx.now + lifetime }
    db.invitations.put(user.id, Private(user.id, invitation))
  }
}

export mutation cancel(user: User, edit db: State) { db.invitations.remove(user.id) }

// What someone sees when they open a link.
pub type Offer = open(host_name: Text, terms: Terms) | own_link | already_playing | ended

export query offer(user: User, db: State, now: Now, code: Text) -> Offer {
  if access.has_match(db, user) { return :already_playing }
  (host_id, invitation) = access.invitation_with_code(db, code, now) else return :ended
  if host_id == user.id { return :own_link }
  :open(account.as_partner(account.name_of(db, host_id)), invitation.terms)
}

spec fn saved_code(db: State, host_id: Str) -> Text? {
  stored = try db.invitations.row(host_id)
  stored.read(private_rows.read_as(host_id))?.code
}

export mutation accept(user: User, edit db: State, edit tx: Tx, code: Text) {
  // The rules can't see a call's arguments, so this is what says that a guest needs the link.
  claim every id: Text {
    if db.couples.row(id) is some(couple) and (old db).couples.row(id) is none {
      couple.guest_id == user.id and saved_code(old db, couple.host_id) == code
    }
  }

  check_has_no_match(db, user)
  (host_id, invitation) = access.invitation_with_code(db, code, tx.now)
    else fail calls.not_found("This link no longer works. Ask your partner for a new one.")

  if host_id == user.id {
    fail calls.invalid("This is your own link. Send it to your partner.")
  }

  terms = invitation.terms
  started = couples.today_under(terms, tx.now)
  db.couples.insert(tx.new_id(), Couple { host_id, guest_id: user.id, started, terms })

  // The guest may have made a link too, before they got this one.
  db.invitations.remove(host_id)
  db.invitations.remove(user.id)
  daily_mail.check_again(edit db, host_id, tx.now)
  daily_mail.check_again(edit db, user.id, tx.now)
}

fn check_has_no_match(db: State, user: User) {
  if access.has_match(db, user) { fail calls.invalid("You're already in a match.") }
}
