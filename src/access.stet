// Who may see and do what. Queries and mutations get their rows from these functions, and don't
// test the user themselves.
import calls
import time { Date }
import server/backend { User }
import server/private_rows
import ../share/scoring { Side }
import ./calendar
import ./state { Couple, Invitation, ReportKey, State }

// ## Invitations

// The invitation that the user has made, unless it has expired.
pub fn own_invitation(db: State, user: User, now: Moment) -> Invitation? {
  stored = try db.invitations.get(user.id)
  invitation = try stored.read(private_rows.read_as(user.id))
  if now < invitation.expires { invitation } else { none }
}

// The host's id and their invitation, for anyone who has its code.
pub fn invitation_with_code(db: State, code: Str, now: Moment) -> (Text, Invitation)? {
  claim if result is some((_, found)) { found.code == code and now < found.expires }

  (host_id, stored) = try db.invitations.find(it => it.code_hash, state.hash_of(code))
  invitation = try stored.read(private_rows.read_as(host_id))
  if invitation.code == code and now < invitation.expires { (host_id, invitation) } else { none }
}

// ## Matches

pub fn has_match(db: State, user: User) -> Bool {
  db.couples.count_by(it => it.partner, user.id) > 0
}

// One partner of a match. Only this module can make one, so nobody can ask as someone else.
pub check Viewer {
  pub readonly id: Text,
  pub readonly couple_id: Text,
  pub readonly couple: Couple,
  pub readonly today: Date,
}

pub fn viewer(db: State, user: User, now: Moment) -> Viewer {
  claim if succeeds {
    db.couples.row(result.couple_id) is some(own) and own.includes(user.id)
  }

  (couple_id, couple) = db.couples.find(it => it.partner, user.id)
    else fail calls.not_found("You aren't in a match yet.")

  Viewer { id: user.id, couple_id, couple, today: couple.today(now) }
}

pub fn Viewer.id_of(self, side: Side) -> Text {
  match side {
    :me => @id
    :partner => @couple.partner_of(@id)
  }
}

// ## Days

pub fn Viewer.is_open(self, day: Date) -> Bool { calendar.is_open(day, @couple.started, @today) }

pub fn Viewer.check_has_been_played(self, day: Date) {
  if day < @couple.started { fail calls.invalid("Your match hadn't begun on that day.") }
  if day > @today { fail calls.invalid("That day hasn't come yet.") }
}

const month_is_closed = "That month has closed, so its days can't change."

// A partner can only change their own report, and only while its day is open.
pub fn Viewer.report_to_change(self, day: Date) -> ReportKey {
  @check_has_been_played(day)
  if not @is_open(day) { fail calls.invalid(month_is_closed) }
  @report_key(day, :me)
}

fn Viewer.report_key(self, day: Date, side: Side) -> ReportKey { (@couple_id, day, @id_of(side)) }

pub fn has_reported(db: State, who: Viewer, day: Date, side: Side) -> Bool {
  db.reports.has(who.report_key(day, side))
}
