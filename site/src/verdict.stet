// What a score means, in words.
import locale
import ../../share/phrases
import ../../share/scoring { Side }
import ../../src/couples { Match }
import ../../src/months { Summary }
import ./words

pub fn headline(summary: Summary, contest: Match) -> Text {
  score = summary.score
  if summary.is_closed {
    return phrases.result(summary.ending, score, contest.partner_name)
  }

  leader = score.leader() else return "All square"
  name = words.name_of(leader, contest)
  if score.has_outgrown_days_left() {
    return "{whose(leader, contest)} lead has outgrown the days left"
  }

  "{name} {if leader is :me { "are" } else { "is" }} ahead by {score.lead()}"
}

pub fn detail(summary: Summary, contest: Match) -> Text {
  score = summary.score
  uncounted = score.days_left.with_noun("day", "days")
  if summary.is_closed {
    if summary.ending is :no_winner and score.leader() is some(leader) {
      return "{uncounted} never counted. {who_withheld(leader, summary, contest)}"
    }

    return if score.days_left == 0 { "Every day counted." } else { "{uncounted} never counted." }
  }

  if score.leader() is some(leader) and score.has_outgrown_days_left() {
    caveat = last_chance(leader.other(), summary, contest)
    return "That's {score.lead()} ahead, with {uncounted} left to count. {caveat}"
  }

  drawn = if score.drawn == 0 { "" } else { " {score.drawn} drawn so far." }
  "{uncounted} left to count.{drawn}"
}

fn who_withheld(leader: Side, summary: Summary, contest: Match) -> Text {
  (name, behind) = (words.name_of(leader, contest), leader.other())
  why = "{name} led by {summary.score.lead()}, but withheld {withheld_days(leader, summary)}."
  if summary.withheld.of_side(behind) == 0 { return why }
  "{why} {words.name_of(behind, contest)} withheld {withheld_days(behind, summary)}."
}

fn withheld_days(side: Side, summary: Summary) -> Text {
  summary.withheld.of_side(side).with_noun("day", "days")
}

// This is none unless the month is still open, and would close with no winner or the viewer's win
// is at risk.
pub fn warning(summary: Summary, contest: Match) -> Text? {
  if summary.is_closed { return none }
  month = locale.month_name(summary.month.month)
  match summary.risk {
    some(:at_risk(unreported)) => phrases.win_at_risk(month, unreported)
    some(:spoiled) => no_winner_warning(:me, month, summary, contest)

    // Only the leader has a risk, and is mailed about it. But both partners see this one here.
    none if summary.ending is :no_winner => no_winner_warning(:partner, month, summary, contest)
    none => none
  }
}

fn no_winner_warning(leader: Side, month: Str, summary: Summary, contest: Match) -> Text {
  missing = [leader, leader.other()]
    .filter(side => summary.withheld.of_side(side) > 0)
    .map(side => {
      days = withheld_days(side, summary)
      other_was = if side is :me { "{contest.partner_name} was" } else { "you were" }
      "{whose(side, contest)} reports are missing for {days} when {other_was} clear."
    })

  "As it stands, {month} will have no winner. {missing.join(" ")}"
}

fn whose(side: Side, contest: Match) -> Text {
  if side is :me { "Your" } else { "{contest.partner_name}'s" }
}

// The days left can't change the result, but an excuse can change a day that has counted.
fn last_chance(behind: Side, summary: Summary, contest: Match) -> Text {
  closing = words.short_date(summary.last_open_day)
  holder = if behind is :me { "you hold" } else { "{contest.partner_name} holds" }
  held = words.passes(passes_of(behind, contest))
  "An excuse or a late purchase can still change a day through {closing}, and {holder} {held}."
}

pub fn passes_of(side: Side, contest: Match) -> Int {
  if side is :me { contest.my_passes } else { contest.partner_passes }
}
