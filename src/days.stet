// Reporting a day, and how each day stands.
import calls
import time { Date }
import server/backend { Now, Tx, User }
import ../share/scoring { Outcome, Side, Standing }
import ../share/terms { Currency }
import ./access { Viewer }
import ./calendar
import ./meaning
import ./purchases { ListedPurchase }
import ./state { Report, State }

pub data PartnersDay { standing: Standing, purchases: List<ListedPurchase> }

pub data Day {
  key date: Date,
  mine: PartnersDay,
  theirs: PartnersDay,
  outcome: Outcome,
  is_open: Bool,
  currency: Currency,
}

pub fn count_unexcused(db: State, viewer: Viewer, date: Date, side: Side) -> Int {
  access.purchases_on(db, viewer, date, side).count(((_, it)) => not it.status.is_excused())
}

pub fn standing(db: State, viewer: Viewer, date: Date, side: Side) -> Standing {
  claim result == meaning.standing(db, viewer.match_id, date, viewer.id_of(side))

  if not access.has_reported(db, viewer, date, side) { return :unreported }
  if count_unexcused(db, viewer, date, side) == 0 { :clear } else { :spent }
}

fn partners_day(db: State, viewer: Viewer, date: Date, side: Side) -> PartnersDay {
  PartnersDay {
    standing: standing(db, viewer, date, side),
    purchases: purchases.listed_on(db, viewer, date, side),
  }
}

// What the saved rows say about this day, from the viewer's side.
pub spec fn saved_outcome(db: State, viewer: Viewer, date: Date) -> Outcome {
  meaning.outcome(db, viewer.match_id, date, viewer.id, viewer.id_of(:partner))
}

pub spec fn Day.is_as_saved(self, db: State, viewer: Viewer) -> Bool {
  @mine.standing == meaning.standing(db, viewer.match_id, @date, viewer.id)
    and @theirs.standing == meaning.standing(db, viewer.match_id, @date, viewer.id_of(:partner))
    and @outcome == saved_outcome(db, viewer, @date)
    and purchases.are_as_saved(@mine.purchases, db, viewer, @date, :me)
    and purchases.are_as_saved(@theirs.purchases, db, viewer, @date, :partner)
    and @currency == viewer.couple.terms_in(@date.year_month()).currency
    and @is_open == calendar.is_open(@date, viewer.couple.started, viewer.today)
}

pub fn describe(db: State, viewer: Viewer, date: Date) -> Day {
  claim result.date == date and result.is_as_saved(db, viewer)

  (mine, theirs) = (partners_day(db, viewer, date, :me), partners_day(db, viewer, date, :partner))
  outcome = scoring.outcome(mine.standing, theirs.standing)
  currency = viewer.couple.terms_in(date.year_month()).currency
  Day { date, mine, theirs, outcome, is_open: viewer.is_open(date), currency }
}

// No day that's waiting for a report or an answer is left out.
pub spec fn are_the_open_days(shown: [Day], db: State, viewer: Viewer) -> Bool {
  (every day in shown { day.is_as_saved(db, viewer) }) and every date: Date {
    calendar.is_open(date, viewer.couple.started, viewer.today)
      == any day in shown { day.date == date }
  }
}

// The days that can still change, newest first. They're all in this month or the last.
pub fn still_open(db: State, viewer: Viewer) -> List<Day> {
  claim are_the_open_days(result, db, viewer)

  first = viewer.today.with_day(1)
  earliest = first.plus_months(-1) else first
  dates = earliest.through(viewer.today).filter(date => viewer.is_open(date))
  dates.reversed().map(date => describe(db, viewer, date))
}

export query one(user: User, db: State, now: Now, date: Date) -> Day {
  claim if succeeds {
    result.date == date and result.is_as_saved(db, access.viewer(db, user, now))
  }

  viewer = access.viewer(db, user, now)
  viewer.check_has_been_played(date)
  describe(db, viewer, date)
}

// The page sends the date that it shows, so a tab that's left open past midnight can't report the
// wrong day.
export mutation report_clear(user: User, edit db: State, edit tx: Tx, match_id: Text, date: Date) {
  viewer = access.sender(db, user, tx.now, match_id)
  key = viewer.report_to_change(date)
  if db.purchases.count_by(it => it.report, key) > 0 {
    fail calls.invalid("You've already listed a purchase for that day.")
  }

  if not db.reports.has(key) { db.reports.insert(key, Report { made: tx.now }) }
}
