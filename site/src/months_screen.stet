// Every month so far, and how many each partner has won.
import fields
import time { YearMonth }
import extra/data_table
import ../../share/details { Money }
import ../../share/scoring { Ending }
import ../../share/terms { Currency }
import ../../src/couples { Match }
import ../../src/months { Summary }
import ./layout { Shell }
import ./verdict
import ./words

view MonthsScreen() at "/months" in Shell {
  live contest = await Server.couples.mine()
  live played = await Server.months.list()

  <title>"Months"</title>
  <main class="flow">
    <hgroup>
      <h1>"Months"</h1><p>"A month is won once it has closed, early in the next one."</p>
    </hgroup>
    <dl class="tally">
      <div class="me"><dt>"Won by you"</dt><dd>"{count_closed(:won(:me), @played)}"</dd></div>
      <div><dt>"Tied"</dt><dd>"{count_closed(:tie, @played)}"</dd></div>
      <div><dt>"No winner"</dt><dd>"{count_closed(:no_winner, @played)}"</dd></div>
      <div class="partner">
        <dt>"Won by {@contest.partner_name}"</dt><dd>"{count_closed(:won(:partner), @played)}"</dd>
      </div>
    </dl>
    <div class="card stack"><MonthTable played={@played} contest={@contest}/></div>
  </main>
}

fn count_closed(ending: Ending, played: [Summary]) -> Int {
  played.count(month => month.is_closed and month.ending == ending)
}

data MonthRow {
  month: YearMonth,
  result: Text,
  score: Text,
  i_spent: Money,
  they_spent: Money,
  currency: Currency,
}

MonthRow is fields.Fields

view MonthTable(played: List<Summary>, contest: Match) {
  live rows = played.map(summary => MonthRow {
    month: summary.month,
    result: verdict.headline(summary, contest),
    score: "{summary.score.mine} – {summary.score.theirs}",
    i_spent: summary.mine.spent,
    they_spent: summary.theirs.spent,
    currency: summary.terms.currency,
  })

  live columns = [
    data_table.column("month", "Month"),
    data_table.column("result", "Result", sortable: false),
    data_table.column("score", "You – {contest.partner_name}", sortable: false),
    data_table.column("i_spent", "You spent", numeric: true),
    data_table.column("they_spent", "{contest.partner_name} spent", numeric: true),
  ]
  live table = data_table.table(@rows, row => "{row.month}", @columns, default_sort: "-month")

  <data_table.Table table={@table} label="Months">
    view cell(row, field) {
      match field {
        "month" => <a class="row-link" href="/months/{row.month}">
          {words.month_and_year(row.month)}
        </a>
        "i_spent" => "{words.money(row.i_spent, row.currency)}"
        "they_spent" => "{words.money(row.they_spent, row.currency)}"
        else => "{@table.cell_text(row, field)}"
      }
    }
  </data_table.Table>
  if @table.page_count > 1 { <data_table.Footer table={@table}/> }
}
