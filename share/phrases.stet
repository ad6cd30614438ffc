// The words that a month's page and its mail have in common.
import ./scoring { Ending, Score }

pub fn result(ending: Ending, score: Score, partner_name: Str) -> Text {
  match ending {
    :won(:me) => "You won by {score.lead()}"
    :won(:partner) => "{partner_name} won by {score.lead()}"
    :tie => "It was a tie"
    :no_winner => "No winner"
  }
}

pub fn stake(agreed: Str) -> Text {
  if agreed.is_blank() { "pride" } else { agreed }
}
