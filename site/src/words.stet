// How the page words what the server tells it.
import locale
import time { Date }
import ../../share/details { Money }
import ../../share/scoring { Outcome, Side }
import ../../src/couples { Match }

pub fn name_of(side: Side, contest: Match) -> Text {
  if side is :me { "You" } else { contest.partner_name }
}

// As in "Monday, Mar 1".
pub fn day_name(date: Date) -> Text {
  "{locale.date(date, :weekday)}, {locale.date(date, :month_and_day)}"
}

pub fn money(amount: Money, contest: Match) -> Text {
  locale.money(amount, contest.terms.currency.code)
}

pub fn outcome(result: Outcome, contest: Match) -> Text {
  match result {
    :not_counted => "Not counted"
    :i_won => "You won"
    :partner_won => "{contest.partner_name} won"
    :both_clear => "Both clear"
    :both_spent => "Both spent"
  }
}
