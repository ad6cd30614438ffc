// The first screen: this month's score, and whatever is waiting to be done.
import locale
import ../../share/phrases
import ../../src/couples { Match }
import ../../src/home { Overview }
import ../../src/invitations
import ../../src/months { Summary }
import ./catch_up { CatchUp }
import ./day_card { DayCard }
import ./inviting { Inviting }
import ./layout { Shell }
import ./month_calendar { MonthCalendar }
import ./month_totals { MonthTotals }
import ./purchase_row { PurchaseList }
import ./scoreboard { Scoreboard }
import ./verdict
import ./words

view HomeScreen() at "/" in Shell {
  live overview = await Server.home.overview()
  live sent = await Server.invitations.mine()

  <main class="flow">
    if @overview is some(overview) {
      <ThisMonth overview={overview}/>
    } else {
      <Inviting sent={@sent}/>
    }
  </main>
}

view ThisMonth(overview: Overview) {
  live contest = overview.contest
  live summary = overview.month.summary
  live has_news = not overview.notices.is_empty() or overview.last_month is not none

  <hgroup>
    <h1>{words.month_and_year(@summary.month)}</h1>
    <p>"Playing for: {phrases.stake(@summary.terms.stake)}"</p>
  </hgroup>
  <div class="board" class.has-news={@has_news}>
    if @has_news {
      <div class="stack news">
        for i, notice in overview.notices key i {
          <div class="alert notice"><p>{words.notice(notice, @contest)}</p></div>
        }
        if overview.last_month is some(last) { <Recap summary={last} contest={@contest}/> }
      </div>
    }
    <div class="so-far"><Scoreboard summary={@summary} contest={@contest}/></div>
    <div class="stack to-do"><ToDo overview={overview}/></div>
    <div class="stack figures">
      <MonthCalendar month={overview.month} contest={@contest}/>
      <MonthTotals summary={@summary} contest={@contest}/>
    </div>
  </div>
}

view ToDo(overview: Overview) {
  live contest = overview.contest
  live earlier = overview.open_days.filter(day => day.date != @contest.today)

  // Today's requests are in today's card.
  live requests =
    @earlier.flat_map(day => day.theirs.purchases).filter(it => it.actions.has(:answer))

  for today in overview.open_days if today.date == @contest.today {
    <DayCard day={today} contest={@contest} title="Today, {words.short_date(today.date)}"/>
  }
  if not @requests.is_empty() {
    <div class="card stack requests">
      <h2>"{@contest.partner_name} is asking you"</h2>
      <PurchaseList purchases={@requests} contest={@contest} shows_dates={true}/>
    </div>
  }
  <CatchUp earlier={@earlier} contest={@contest}/>
}

view Recap(summary: Summary, contest: Match) {
  <div class="alert recap">
    <p>
      <a href="/months/{summary.month}">{locale.month_name(summary.month.month)}</a>
      ": {verdict.headline(summary, contest)}."
      if not summary.is_closed {
        " It's open through {words.short_date(summary.last_open_day)}."
      }
    </p>
    if words.stake_change(summary, contest) is some(line) { <p class="stake-change">{line}</p> }
  </div>
  if verdict.warning(summary, contest) is some(warning) {
    <div class="alert warning"><p>{warning}</p></div>
  }
}
