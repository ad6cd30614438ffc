// Any day of the match, with links to the days on either side.
import icons { Icon }
import time { Date }
import ../../src/couples
import ../../src/days
import ./day_card { DayCard }
import ./layout { Shell }
import ./words

view DayScreen(date: Date) at "/days/{date}" in Shell {
  live contest = await Server.couples.mine()
  live day = await Server.days.one(date)

  <title>{words.day_name(date)}</title>
  <main class="flow narrow">
    <header>
      <hgroup>
        <h1>{words.day_name(date)}</h1>
        <p>
          <a href="/months/{date.year_month()}">
            "All of {words.month_and_year(date.year_month())}"
          </a>
        </p>
      </hgroup>
      <div class="row">
        if date > @contest.started and date.plus_days(-1) is some(previous) {
          <a class="button icon" href="/days/{previous}" aria-label="The day before">
            <Icon name={icons.chevron_left}/>
          </a>
        }
        if date < @contest.today and date.plus_days(1) is some(next) {
          <a class="button icon" href="/days/{next}" aria-label="The day after">
            <Icon name={icons.chevron_right}/>
          </a>
        }
      </div>
    </header>
    if not @day.is_open {
      <p class="alert">"This month has closed, so the day can't change."</p>
    }
    <DayCard day={@day} contest={@contest} title="How it went"/>
  </main>
}
