// Each month's score, and the figures that go with it.
import calls
import time { Date, YearMonth }
import server/backend { Now, User }
import ../share/details { Money }
import ../share/scoring { Ending, Outcome, Risk, Score, Standings, Tally, Withheld }
import ../share/terms { MonthTerms, ShownStakeChange }
import ./access { Viewer }
import ./calendar
import ./days { Day, PartnersDay }
import ./meaning
import ./state { State }

// One partner's month. `spent` adds up every purchase that has a price, excused or not.
pub data Totals { clear_days: Int, longest_run: Int, spent: Money }

pub data Summary {
  month: YearMonth,
  terms: MonthTerms,
  stake_change: ShownStakeChange?,
  score: Score,
  withheld: Withheld,
  ending: Ending,  // Until the month has closed, this can still change.
  risk: Risk?,
  last_open_day: Date,
  is_closed: Bool,
  mine: Totals,
  theirs: Totals,
}

// `days` has each day that's in play, including those that haven't come yet.
pub data Month { summary: Summary, days: List<Day> }

fn Totals.of(reports: [PartnersDay]) -> Totals {
  var run = 0, longest_run = 0
  for report in reports {
    run = if report.standing is :clear { run + 1 } else { 0 }
    longest_run = max(longest_run, run)
  }

  Totals {
    clear_days: reports.count(report => report.standing is :clear),
    longest_run,
    spent: reports.flat_map(it => it.purchases).sum(it => Money(it.shown.details.price else 0)),
  }
}

// A match's first month begins on the day that the match did.
fn dates_in_play(month: YearMonth, started: Date) -> List<Date> {
  claim result == meaning.days_in_play(month, started)

  whole = month.first_day().through(month.last_day())

  // Two dates are the same if they're as many days from the epoch.
  prove every i, date in whole { date == month.first_day().with_day(i + 1) } by {
    time.epoch_day_round_trip(date)
    time.epoch_day_round_trip(month.first_day().with_day(i + 1))
  }

  prove whole == meaning.whole_month(month)
  whole.filter(date => date >= started)
}

spec fn saved_outcomes(db: State, viewer: Viewer, month: YearMonth) -> [Outcome] {
  meaning.days_in_play(month, viewer.couple.started)
    .map(date => days.saved_outcome(db, viewer, date))
}

spec fn saved_standings(db: State, viewer: Viewer, month: YearMonth) -> [Standings] {
  meaning.days_in_play(month, viewer.couple.started).map(date => Standings {
    mine: meaning.standing(db, viewer.match_id, date, viewer.id),
    theirs: meaning.standing(db, viewer.match_id, date, viewer.id_of(:partner)),
  })
}

pub spec fn Summary.is_as_saved(self, db: State, viewer: Viewer) -> Bool {
  @has_saved_score(db, viewer)
    and @terms == viewer.couple.terms_in(@month)
    and @has_saved_stake_change(viewer)
    and @is_closed == calendar.is_closed(@month, viewer.today)
}

// The score counts each of the month's days once, as the saved rows have it.
spec fn Summary.has_saved_score(self, db: State, viewer: Viewer) -> Bool {
  outcomes = saved_outcomes(db, viewer, @month)
  @score.mine == outcomes.count(it => it == :i_won)
    and @score.theirs == outcomes.count(it => it == :partner_won)
    and @score.days_left == outcomes.count(it => it == :not_counted)
    and @score.mine + @score.theirs + @score.drawn + @score.days_left == outcomes.size
    and @withheld == Withheld.of(saved_standings(db, viewer, @month))
    and @ending == Tally.of(saved_standings(db, viewer, @month)).ending()
    and @risk == Tally.of(saved_standings(db, viewer, @month)).risk()
}

// A change is shown just if the month's stake isn't the one that it began with.
spec fn Summary.has_saved_stake_change(self, viewer: Viewer) -> Bool {
  saved = viewer.couple.changed_stake_in(@month) else return @stake_change is none
  @stake_change is some(shown)
    and (shown.began_with, shown.day) == (saved.began_with, saved.day)
    and (shown.last_by is :me) == (saved.by_id == viewer.id)
}

pub spec fn Month.is_as_saved(self, db: State, viewer: Viewer) -> Bool {
  @summary.is_as_saved(db, viewer)
    and @days.map(day => day.date) == meaning.days_in_play(@summary.month, viewer.couple.started)
    and every day in @days { day.is_as_saved(db, viewer) }
}

pub fn describe(db: State, viewer: Viewer, month: YearMonth) -> Month {
  claim result.summary.month == month and result.is_as_saved(db, viewer)

  in_play = dates_in_play(month, viewer.couple.started).map(date => days.describe(db, viewer, date))
  standings = in_play.map(day => Standings { mine: day.mine.standing, theirs: day.theirs.standing })
  prove standings == saved_standings(db, viewer, month)
  prove standings.map(day => scoring.outcome(day.mine, day.theirs))
    == saved_outcomes(db, viewer, month)
  tally = Tally.of(standings)
  summary = Summary {
    month,
    terms: viewer.couple.terms_in(month),
    stake_change: viewer.couple.changed_stake_in(month).map(it => ShownStakeChange {
      began_with: it.began_with,
      last_by: viewer.side_of(it.by_id),
      day: it.day,
    }),
    score: tally.score,
    withheld: tally.withheld,
    ending: tally.ending(),
    risk: tally.risk(),
    last_open_day: calendar.last_open_day(month),
    is_closed: calendar.is_closed(month, viewer.today),
    mine: Totals.of(in_play.map(day => day.mine)),
    theirs: Totals.of(in_play.map(day => day.theirs)),
  }

  prove summary.is_as_saved(db, viewer)
  Month { summary, days: in_play }
}

// Every month of the match so far, newest first.
pub fn played(viewer: Viewer) -> List<YearMonth> {
  viewer.couple.started.year_month().through(viewer.today.year_month()).reversed()
}

export query one(user: User, db: State, now: Now, month: YearMonth) -> Month {
  claim if succeeds {
    result.summary.month == month and result.is_as_saved(db, access.viewer(db, user, now))
  }

  viewer = access.viewer(db, user, now)
  if not played(viewer).has(month) { fail calls.not_found("You have no match in that month.") }
  describe(db, viewer, month)
}

export query list(user: User, db: State, now: Now) -> List<Summary> {
  claim if succeeds {
    result.map(summary => summary.month) == played(access.viewer(db, user, now))
      and every summary in result { summary.is_as_saved(db, access.viewer(db, user, now)) }
  }

  viewer = access.viewer(db, user, now)
  played(viewer).map(month => describe(db, viewer, month).summary)
}
