// What the header and the first screen show. These work for someone who has no match yet too.
import server/backend { Now, User }
import ./access
import ./account
import ./couples { Match, ShownTermChange }
import ./days { Day }
import ./excuses
import ./months { Month, Summary }
import ./pass_count
import ./state { State }

pub data Header { name: account.UserName, has_match: Bool = false, requests_to_answer: Int = 0 }

export query header(user: User, db: State, now: Now) -> Header {
  name = account.name_of(db, user.id)
  if not access.has_match(db, user) { return Header { name } }
  agenda = excuses.agenda_for(db, access.viewer(db, user, now))
  Header { name, has_match: true, requests_to_answer: agenda.to_answer.size }
}

pub data Overview {
  contest: Match,
  month: Month,
  open_days: List<Day>,
  last_month: Summary?,
  notices: List<ShownTermChange>,
}

spec fn Overview.is_as_saved(self, db: State, viewer: access.Viewer) -> Bool {
  @month.summary.month == viewer.today.year_month()
    and @month.is_as_saved(db, viewer)
    and days.are_the_open_days(@open_days, db, viewer)
    and (if pass_count.is_valid(db) { @contest.has_true_passes(db, viewer) })
    and if @last_month is some(last) { last.is_as_saved(db, viewer) }
}

// For this many days into a month, the first screen also has the last one's result.
const recap_days = 7

export query overview(user: User, db: State, now: Now) -> Overview? {
  claim if succeeds and result is some(shown) {
    shown.is_as_saved(db, access.viewer(db, user, now))
  }

  if not access.has_match(db, user) { return none }
  viewer = access.viewer(db, user, now)
  previous = if viewer.today.day <= recap_days { months.played(viewer).get(1) } else { none }
  Overview {
    contest: couples.describe(db, viewer),
    month: months.describe(db, viewer, viewer.today.year_month()),
    open_days: days.still_open(db, viewer),
    last_month: previous.map(month => months.describe(db, viewer, month).summary),
    notices: couples.notices(viewer, now),
  }
}
