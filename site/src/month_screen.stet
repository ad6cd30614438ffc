// Any month of the match.
import time { YearMonth }
import ../../share/phrases
import ../../src/couples
import ../../src/months
import ./layout { Shell }
import ./month_calendar { MonthCalendar }
import ./month_totals { MonthTotals }
import ./scoreboard { Scoreboard }
import ./words

view MonthScreen(which: YearMonth) at "/months/{which}" in Shell {
  live contest = await Server.couples.mine()
  live month = await Server.months.one(which)
  live summary = @month.summary
  live verb = if which < @contest.today.year_month() { "Played" } else { "Playing" }

  <title>{words.month_and_year(which)}</title>
  <main class="flow">
    <hgroup>
      <h1>{words.month_and_year(which)}</h1>
      <p class="stake">"{@verb} for: {phrases.stake(@summary.terms.stake)}"</p>
      if words.stake_change(@summary, @contest) is some(line) { <p class="stake-change">{line}</p> }
      if @summary.is_closed {
        <p>"This month has closed, and its result is final."</p>
      } else {
        <p>"Open for reports and excuses through {words.short_date(@summary.last_open_day)}."</p>
      }
    </hgroup>
    <Scoreboard summary={@summary} contest={@contest}/>
    <div class="halves">
      <MonthCalendar month={@month} contest={@contest}/>
      <MonthTotals summary={@summary} contest={@contest}/>
    </div>
  </main>
}
