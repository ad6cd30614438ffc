// A couple's match as a whole.
import calls
import time { Date }
import server/backend { Now, User }
import ../share/terms { Terms }
import ./access
import ./account
import ./calendar
import ./state { State }

// What every screen needs to know about the match.
pub data Match {
  id: Text,
  my_name: Text,
  partner_name: Text,
  terms: Terms,
  started: Date,
  today: Date,
  my_passes: Int,
  partner_passes: Int,
}

pub fn describe(db: State, viewer: access.Viewer) -> Match {
  Match {
    id: viewer.couple_id,
    my_name: account.name_of(db, viewer.id),
    partner_name: account.name_of(db, viewer.id_of(:partner)),
    terms: viewer.couple.terms,
    started: viewer.couple.started,
    today: viewer.today,
    my_passes: access.passes_in_hand(db, viewer, :me),
    partner_passes: access.passes_in_hand(db, viewer, :partner),
  }
}

export query mine(user: User, db: State, now: Now) -> Match {
  describe(db, access.viewer(db, user, now))
}

// Refuses a zone that the server doesn't know, so that only known ones are saved.
pub fn today_under(agreed: Terms, now: Moment) -> Date {
  calendar.date_in(agreed.zone, now)
    else fail calls.invalid("Choose a time zone from the list.", field: "zone")
}
