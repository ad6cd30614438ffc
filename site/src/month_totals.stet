// The two partners' figures for a month, head to head. They aren't in an extra/data_table, since
// there are no records to sort or page.
import ../../src/couples { Match }
import ../../src/months { Summary }
import ./words

pub view MonthTotals(summary: Summary, contest: Match) {
  live mine = summary.mine
  live theirs = summary.theirs

  <div class="card stack">
    <h2>"You and {contest.partner_name}, head to head"</h2>
    <dl>
      <Versus label="Clear days" mine="{@mine.clear_days}" theirs="{@theirs.clear_days}"/>
      <Versus label="Longest clear run" mine="{@mine.longest_run}" theirs="{@theirs.longest_run}"/>
      <Versus
        label="Spent, excused or not"
        mine={words.money(@mine.spent, summary.terms.currency)}
        theirs={words.money(@theirs.spent, summary.terms.currency)}
      />
    </dl>
  </div>
}

view Versus(label: Str, mine: Str, theirs: Str) {
  <div class="versus">
    <dt>{label}</dt>
    <dd class="me number">{mine}</dd>
    <dd class="partner number">{theirs}</dd>
  </div>
}
