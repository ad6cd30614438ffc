// A month at a glance. Each day is in its winner's color, with a mark for each partner's report.
// It isn't an extra/data_table, since it has no records to sort or page.
import icons { Icon }
import locale
import ../../share/scoring { Side, Standing }
import ../../src/couples { Match }
import ../../src/days { Day }
import ../../src/months { Month }
import ./words

pub view MonthCalendar(month: Month, contest: Match) {
  live first = month.summary.month.first_day()
  live week_start = locale.first_weekday()

  <div class="card stack">
    <div class="calendar">
      for column in 0..7 {
        <span class="weekday">
          {locale.weekday_name((@week_start - 1 + column) % 7 + 1, short: true)}
        </span>
      }
      for blank in 0..(@first.weekday() - @week_start).floor_mod(7) { <span class="blank"></span> }
      for date in @first.through(month.summary.month.last_day()) key date {
        if date <= contest.today and month.days.first_where(it => it.date == date) is some(day) {
          <DayCell day={day} contest={contest}/>
        } else {
          <span class="cell unplayed">"{date.day}"</span>
        }
      }
    </div>
    <Legend contest={contest}/>
  </div>
}

view DayCell(day: Day, contest: Match) {
  live label = "{words.day_name(day.date)}: {words.outcome(day.outcome, contest)}"

  <a
    class="cell {day.outcome.name}"
    href="/days/{day.date}"
    aria-label={@label}
    title={@label}
    aria-current={if day.date == contest.today { "date" }}
  >
    "{day.date.day}"
    <span class="marks">
      <Mark side={:me} standing={day.mine.standing}/>
      <Mark side={:partner} standing={day.theirs.standing}/>
    </span>
  </a>
}

view Mark(side: Side, standing: Standing) {
  <span class="mark {side.name} {standing.name}"><StandingIcon standing={standing}/></span>
}

view StandingIcon(standing: Standing) {
  match standing {
    :clear => <Icon name={icons.check}/>
    :spent => <Icon name={icons.shopping_bag}/>
    :unreported => <Icon name={icons.ellipsis}/>
  }
}

view Legend(contest: Match) {
  <ul class="legend">
    <li><i class="me"></i>"You (left)"</li>
    <li><i class="partner"></i>"{contest.partner_name} (right)"</li>
    <li><StandingIcon standing={:clear}/>"Clear"</li>
    <li><StandingIcon standing={:spent}/>"Spent"</li>
    <li><StandingIcon standing={:unreported}/>"No report"</li>
  </ul>
}
