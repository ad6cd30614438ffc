// Each month's score, and the figures that go with it.
import calls
import time { Date, YearMonth }
import server/backend { Now, User }
import ../share/details { Money }
import ../share/scoring { Score }
import ./access { Viewer }
import ./calendar
import ./days { Day, PartnersDay }
import ./state { State }

// One partner's month. `spent` adds up every purchase that has a price, excused or not.
pub data Totals { clear_days: Int, longest_run: Int, spent: Money }

pub data Summary {
  month: YearMonth,
  score: Score,
  last_open_day: Date,
  is_closed: Bool,
  mine: Totals,
  theirs: Totals,
}

// `days` has each day that's in play, including those that haven't come yet.
pub data Month { summary: Summary, days: List<Day> }

fn Totals.of(reports: [PartnersDay]) -> Totals {
  var run = 0, longest_run = 0
  for report in reports {
    run = if report.standing is :clear { run + 1 } else { 0 }
    longest_run = max(longest_run, run)
  }

  Totals {
    clear_days: reports.count(report => report.standing is :clear),
    longest_run,
    spent: reports.flat_map(it => it.purchases).sum(it => Money(it.shown.details.price else 0)),
  }
}

// A match's first month begins on the day that the match did.
fn dates_in_play(month: YearMonth, started: Date) -> List<Date> {
  month.first_day().through(month.last_day()).filter(date => date >= started)
}

pub fn describe(db: State, viewer: Viewer, month: YearMonth) -> Month {
  in_play = dates_in_play(month, viewer.couple.started).map(date => days.describe(db, viewer, date))
  summary = Summary {
    month,
    score: Score.of(in_play.map(day => day.outcome)),
    last_open_day: calendar.last_open_day(month),
    is_closed: calendar.is_closed(month, viewer.today),
    mine: Totals.of(in_play.map(day => day.mine)),
    theirs: Totals.of(in_play.map(day => day.theirs)),
  }

  Month { summary, days: in_play }
}

// Every month of the match so far, newest first.
pub fn played(viewer: Viewer) -> List<YearMonth> {
  viewer.couple.started.year_month().through(viewer.today.year_month()).reversed()
}

export query one(user: User, db: State, now: Now, month: YearMonth) -> Month {
  viewer = access.viewer(db, user, now)
  if not played(viewer).has(month) { fail calls.not_found("You have no match in that month.") }
  describe(db, viewer, month)
}

export query list(user: User, db: State, now: Now) -> List<Summary> {
  viewer = access.viewer(db, user, now)
  played(viewer).map(month => describe(db, viewer, month).summary)
}
