// What a score means, in words.
import ../../share/scoring { Side }
import ../../src/couples { Match }
import ../../src/months { Summary }
import ./words

pub fn headline(summary: Summary, contest: Match) -> Text {
  score = summary.score
  if summary.is_closed {
    return match summary.ending {
      :won(winner) => "{words.name_of(winner, contest)} won by {score.lead()}"
      :tie => "It was a tie"
    }
  }

  leader = score.leader() else return "All square"
  name = words.name_of(leader, contest)
  if score.has_outgrown_days_left() {
    return "{if leader is :me { "Your" } else { "{name}'s" }} lead has outgrown the days left"
  }

  "{name} {if leader is :me { "are" } else { "is" }} ahead by {score.lead()}"
}

pub fn detail(summary: Summary, contest: Match) -> Text {
  score = summary.score
  uncounted = score.days_left.with_noun("day", "days")
  if summary.is_closed {
    return if score.days_left == 0 { "Every day counted." } else { "{uncounted} never counted." }
  }

  if score.leader() is some(leader) and score.has_outgrown_days_left() {
    caveat = last_chance(leader.other(), summary, contest)
    return "That's {score.lead()} ahead, with {uncounted} left to count. {caveat}"
  }

  drawn = if score.drawn == 0 { "" } else { " {score.drawn} drawn so far." }
  "{uncounted} left to count.{drawn}"
}

// The days left can't change the result, but an excuse can change a day that has counted.
fn last_chance(behind: Side, summary: Summary, contest: Match) -> Text {
  closing = words.short_date(summary.last_open_day)
  holder = if behind is :me { "you hold" } else { "{contest.partner_name} holds" }
  held = words.passes(passes_of(behind, contest))
  "An excuse or a late purchase can still change a day through {closing}, and {holder} {held}."
}

pub fn passes_of(side: Side, contest: Match) -> Int {
  if side is :me { contest.my_passes } else { contest.partner_passes }
}
