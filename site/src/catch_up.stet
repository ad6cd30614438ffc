// The earlier days that can't count until someone reports them.
import locale
import ../../src/couples { Match }
import ../../src/days { Day }
import ./purchase_forms { AddDialog }
import ./words

pub view CatchUp(earlier: List<Day>, contest: Match) {
  live mine = earlier.filter(day => day.mine.standing is :unreported)
  live theirs = earlier.filter(day => day.theirs.standing is :unreported)

  if not @mine.is_empty() or not @theirs.is_empty() {
    <div class="card stack catch-up">
      <h2>"Still to report"</h2>
      if not @mine.is_empty() {
        <ul class="list" tabindex="-1">
          for day in @mine { <MissedDay day={day} contest={contest}/> }
        </ul>
      }
      if not @theirs.is_empty() {
        <p class="muted">"{contest.partner_name} hasn't reported {list_days(@theirs)}."</p>
      }
    </div>
  }
}

fn list_days(missed: [Day]) -> Text {
  if missed.size > 3 { return "{missed.size} earlier days" }
  locale.list(missed.reversed().map(day => words.short_date(day.date)), :disjunction)
}

view MissedDay(day: Day, contest: Match) {
  live name = words.day_name(day.date)
  var is_adding = false

  <li>
    <a href="/days/{day.date}">{@name}</a>
    <span class="row end">
      <button
        class="small"
        aria-label="Stayed clear on {@name}"
        on.click={await Server.days.report_clear(contest.id, day.date)}
      >
        "Stayed clear"
      </button>
      <button class="small" aria-label="Spent on {@name}" on.click={@is_adding = true}>
        "Spent"
      </button>
    </span>
    if @is_adding {
      <AddDialog day={day} contest={contest} on.close={@is_adding = false}/>
    }
  </li>
}
