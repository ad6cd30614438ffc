// How the page words what the server tells it.
import locale
import time { Date, YearMonth }
import ../../share/details { Money }
import ../../share/phrases
import ../../share/scoring { Outcome, Side }
import ../../share/terms { Currency }
import ../../src/couples { Match, ShownTermChange }
import ../../src/months { Summary }
import ../../src/purchases { ShownPurchase }

pub fn name_of(side: Side, contest: Match) -> Text {
  if side is :me { "You" } else { contest.partner_name }
}

// As in "Monday, Mar 1".
pub fn day_name(date: Date) -> Text { "{locale.date(date, :weekday)}, {short_date(date)}" }

// As in "Mar 1".
pub fn short_date(date: Date) -> Text { locale.date(date, :month_and_day) }

// As in "March 2027".
pub fn month_and_year(month: YearMonth) -> Text { locale.date(month.first_day(), :month_and_year) }

pub fn notice(change: ShownTermChange, contest: Match) -> Text {
  what = match change {
    :stake(from, to) => "stake from {phrases.quoted_stake(from)} to {phrases.quoted_stake(to)}"
    :currency(from, to) => "currency from {from.label} to {to.label}"
    :zone(from, to) => "time zone from {from} to {to}"
  }

  "{contest.partner_name} changed the {what}."
}

// This is none if the month's stake is the one that it began with.
pub fn stake_change(summary: Summary, contest: Match) -> Text? {
  change = try summary.stake_change
  month = locale.month_name(summary.month.month)
  phrases.stake_change(change, month, short_date(change.day), contest.partner_name)
}

// A fraction is shown even in yen, or the prices wouldn't add up to their total.
pub fn money(amount: Money, currency: Currency) -> Text {
  is_whole = amount.units % 100 == 0
  locale.money(amount, currency.code, decimals: if is_whole { none } else { 2 })
}

pub fn outcome(result: Outcome, contest: Match) -> Text {
  match result {
    :not_counted => "Not counted"
    :i_won => "You won"
    :partner_won => "{contest.partner_name} won"
    :both_clear => "Both clear"
    :both_spent => "Both spent"
  }
}

pub fn passes(count: Int) -> Text {
  if count == 0 { "no passes" } else { count.with_noun("pass", "passes") }
}

// What excusing this purchase would do to its day.
pub fn effect(purchase: ShownPurchase, contest: Match) -> Text {
  buyer = if purchase.buyer is :me { "you" } else { contest.partner_name }
  match purchase.effect {
    none => "It's already excused."
    some(:not_enough) => "An excuse for this alone won't make {buyer} clear that day."
    some(:clears_buyer) => "An excuse would make {buyer} clear that day."
    some(:changes(from, to)) =>
      "An excuse would turn {as_noun(from, contest)} into {as_noun(to, contest)}."
  }
}

fn as_noun(result: Outcome, contest: Match) -> Text {
  match result {
    :i_won => "your win"
    :partner_won => "{contest.partner_name}'s win"
    else => "a draw"
  }
}
