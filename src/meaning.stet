// What the saved rows mean, in the brief's words. The claims on the server's functions are stated
// in these terms. None of this runs, and it uses no index and none of the code that it judges.
import time { Date, YearMonth }
import server/private_rows
import ../share/scoring { Outcome, Standing }
import ./state { MatchKey, Purchase, State, Subscription }

pub spec fn purchase_in(db: State, match_id: Str, id: Str) -> Purchase? {
  stored = try db.purchases.get((match_id, id))
  stored.read(private_rows.read_as(match_id))
}

// `State.invariants` keeps this true.
pub spec fn are_all_owned(db: State) -> Bool {
  every key: MatchKey {
    if db.purchases.row(key) is some(stored) { stored.owner == key.0 }
  }
}

// ## Days

pub spec fn has_reported(db: State, match_id: Str, day: Date, user_id: Str) -> Bool {
  db.reports.get((match_id, day, user_id)) is not none
}

// Whether every purchase that they listed for the day is excused.
pub spec fn is_all_excused(db: State, match_id: Str, day: Date, user_id: Str) -> Bool {
  every id: Text {
    if purchase_in(db, match_id, id) is some(it) and it.day == day and it.buyer_id == user_id {
      it.status is :granted | :passed(_)
    }
  }
}

pub spec fn standing(db: State, match_id: Str, day: Date, user_id: Str) -> Standing {
  if not has_reported(db, match_id, day, user_id) { return :unreported }
  if is_all_excused(db, match_id, day, user_id) { :clear } else { :spent }
}

pub spec fn counts(db: State, match_id: Str, day: Date, me: Str, partner: Str) -> Bool {
  has_reported(db, match_id, day, me) and has_reported(db, match_id, day, partner)
}

pub spec fn outcome(db: State, match_id: Str, day: Date, me: Str, partner: Str) -> Outcome {
  if not counts(db, match_id, day, me, partner) { return :not_counted }
  match (is_all_excused(db, match_id, day, me), is_all_excused(db, match_id, day, partner)) {
    (true, false) => :i_won
    (false, true) => :partner_won
    (true, true) => :both_clear
    (false, false) => :both_spent
  }
}

// ## Months

pub spec fn whole_month(month: YearMonth) -> [Date] {
  range_list(0, month.last_day().day).map(i => month.first_day().with_day(i + 1))
}

pub spec fn days_in_play(month: YearMonth, started: Date) -> [Date] {
  whole_month(month).filter(day => day >= started)
}

// ## Mail

pub spec fn subscription_in(db: State, user_id: Str) -> Subscription? {
  stored = try db.subscriptions.get(user_id)
  stored.read(private_rows.read_as(user_id))
}

// Whether no day, purchase, pass or term has changed.
pub spec fn has_same_matches(before: State, after: State) -> Bool {
  identical(before.couples, after.couples)
    and identical(before.reports, after.reports)
    and identical(before.purchases, after.purchases)
    and identical(before.passes, after.passes)
}
