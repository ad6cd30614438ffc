// What a couple agree on before they play. A form shows the message that follows each `where`.
import time { Date }
import ./scoring { Side }

pub type Stake = Text where it.char_count() <= 80, "Keep the stake to 80 characters."

pub table Currency | code: Str | label: Str {
  usd              | "USD"     | "US dollar"
  eur              | "EUR"     | "Euro"
  gbp              | "GBP"     | "British pound"
  aud              | "AUD"     | "Australian dollar"
  brl              | "BRL"     | "Brazilian real"
  cad              | "CAD"     | "Canadian dollar"
  chf              | "CHF"     | "Swiss franc"
  dkk              | "DKK"     | "Danish krone"
  inr              | "INR"     | "Indian rupee"
  jpy              | "JPY"     | "Japanese yen"
  mxn              | "MXN"     | "Mexican peso"
  nok              | "NOK"     | "Norwegian krone"
  nzd              | "NZD"     | "New Zealand dollar"
  pln              | "PLN"     | "Polish złoty"
  sek              | "SEK"     | "Swedish krona"
  zar              | "ZAR"     | "South African rand"
}

// The stake is what a month's winner gets, and may be empty. The zone, such as "Europe/Berlin",
// says when a day ends for both partners.
pub data Terms { stake: Stake, currency: Currency, zone: Text }

// The terms that a month keeps once it has ended.
pub data MonthTerms { stake: Stake, currency: Currency }

pub fn MonthTerms.of(terms: Terms) -> MonthTerms {
  MonthTerms { stake: terms.stake, currency: terms.currency }
}

// What a month's page, recap and mail say, for as long as its stake isn't the one that it began
// with. It's made from a SavedStakeChange.
pub data ShownStakeChange { began_with: Stake, last_by: Side, day: Date }
