// The words that the page and the mail have in common.
import ./scoring { Ending, Score }
import ./terms { ShownStakeChange }

pub fn result(ending: Ending, score: Score, partner_name: Str) -> Text {
  match ending {
    :won(:me) => "You won by {score.lead()}"
    :won(:partner) => "{partner_name} won by {score.lead()}"
    :tie => "It was a tie"
    :no_winner => "No winner"
  }
}

pub fn win_at_risk(month_name: Str, unreported: Int) -> Text {
  "Your win in {month_name} is at risk: you haven't reported {unreported.with_noun("day", "days")}."
}

pub fn stake(agreed: Str) -> Text {
  if agreed.is_blank() { "pride" } else { agreed }
}

pub fn quoted_stake(agreed: Str) -> Text {
  if agreed.is_blank() { stake(agreed) } else { "“{agreed}”" }
}

// The page and the mail each have their own way to name a month and a day.
pub fn stake_change(
  change: ShownStakeChange,
  month_name: Str,
  day_name: Str,
  partner_name: Str,
) -> Text {
  who = if change.last_by is :me { "You" } else { partner_name }
  "{month_name} began with {quoted_stake(change.began_with)}. {who} last changed the stake on {day_name}."
}
