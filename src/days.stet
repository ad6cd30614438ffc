// Reporting a day, and how each day stands.
import time { Date }
import server/backend { Now, Tx, User }
import ../share/scoring { Outcome, Side, Standing }
import ./access { Viewer }
import ./state { Report, State }

pub data Day { key date: Date, mine: Standing, theirs: Standing, outcome: Outcome, is_open: Bool }

fn standing(db: State, viewer: Viewer, date: Date, side: Side) -> Standing {
  if access.has_reported(db, viewer, date, side) { :clear } else { :unreported }
}

pub fn describe(db: State, viewer: Viewer, date: Date) -> Day {
  (mine, theirs) = (standing(db, viewer, date, :me), standing(db, viewer, date, :partner))
  Day { date, mine, theirs, outcome: scoring.outcome(mine, theirs), is_open: viewer.is_open(date) }
}

export query one(user: User, db: State, now: Now, date: Date) -> Day {
  viewer = access.viewer(db, user, now)
  viewer.check_has_been_played(date)
  describe(db, viewer, date)
}

// The page sends the date that it shows, so a tab that's left open past midnight can't report the
// wrong day.
export mutation report_clear(user: User, edit db: State, edit tx: Tx, date: Date) {
  viewer = access.viewer(db, user, tx.now)
  key = viewer.report_to_change(date)
  if not db.reports.has(key) { db.reports.insert(key, Report { made: tx.now }) }
}
