// What no change may do to a partner, in terms of how their days stand. rules.stet is about rows,
// and a slip in it could let one of these through, so they're proved of any change that follows it.
// None of this runs.
import time { Date, YearMonth }
import ./calendar
import ./daily_mail
import ./letters { Letter }
import ./meaning
import ./rules { Actor }
import ./state { Couple, MatchKey, Pass, Purchase, ReportKey, SavedStakeChange, State }

// This repeats what `State.rules` asks of a change to one couple's reports and purchases, if their
// match goes on.
pub spec fn follows_rules(before: State, after: State, actor: Actor, match_id: Text) -> Bool {
  (every day: Date {
    every user_id: Text {
      report_follows_rules(before, after, actor, (match_id, day, user_id))
    }
  }) and every id: Text { purchase_follows_rules(before, after, actor, match_id, id) }
}

spec fn report_follows_rules(before: State, after: State, actor: Actor, key: ReportKey) -> Bool {
  now = after.reports.get(key)
  before.reports.get(key) == now or rules.report_may_change(before, after, actor, key, now)
}

spec fn purchase_follows_rules(
  before: State,
  after: State,
  actor: Actor,
  match_id: Text,
  id: Text,
) -> Bool {
  was = meaning.purchase_in(before, match_id, id)
  now = meaning.purchase_in(after, match_id, id)
  was == now
    or (rules.purchase_may_change(before, after, actor, match_id, was, now)
      and if now is some(purchase) {
        rules.excuse_is_paid_for(before, after, (match_id, id), purchase)
      })
}

// Nobody rewrites a month that has closed, and no stranger changes any.
pub proof fn closed_month_stands(
  before: State,
  after: State,
  actor: Actor,
  match_id: Text,
  day: Date,
  user_id: Text,
) {
  require follows_rules(before, after, actor, match_id)
  claim if before.couples.get(match_id) is some(couple)
      and (calendar.is_closed(day.year_month(), couple.today(actor.time))
        or not couple.includes(actor.id)) {
    meaning.standing(after, match_id, day, user_id)
      == meaning.standing(before, match_id, day, user_id)
  }
}

// Nobody else reports my day, takes my report away, or costs me a clear day.
pub proof fn others_cost_me_nothing(
  before: State,
  after: State,
  actor: Actor,
  match_id: Text,
  day: Date,
  me: Text,
) {
  require follows_rules(before, after, actor, match_id), me != actor.id
  claim meaning.has_reported(after, match_id, day, me)
    == meaning.has_reported(before, match_id, day, me)
  claim if meaning.is_all_excused(before, match_id, day, me) {
    meaning.is_all_excused(after, match_id, day, me)
  }
}

// Once a day counts, I can't get out of it, or clear myself without giving up a pass of my own.
pub proof fn no_free_escape(before: State, after: State, actor: Actor, match_id: Text, day: Date) {
  require follows_rules(before, after, actor, match_id)
  require before.couples.get(match_id) is some(couple)
    and meaning.counts(before, match_id, day, couple.host_id, couple.guest_id)

  spec me = actor.id
  claim meaning.has_reported(after, match_id, day, me)
    == meaning.has_reported(before, match_id, day, me)
  claim if meaning.is_all_excused(after, match_id, day, me)
      and not meaning.is_all_excused(before, match_id, day, me) {
    any id: Text {
      before.passes.get((match_id, id)) == Pass { holder_id: me }
        and after.passes.get((match_id, id))?.spent_on is not none
    }
  }
}

// Nobody else moves my purchase, and none leaves or enters a month that has closed. Every move is
// counted, so a form that was opened before it can tell.
pub proof fn only_i_move_my_purchase(
  before: State,
  after: State,
  actor: Actor,
  match_id: Text,
  id: Text,
) {
  require follows_rules(before, after, actor, match_id)
  claim if meaning.purchase_in(before, match_id, id) is some(was)
      and meaning.purchase_in(after, match_id, id) is some(now) {
    now.times_moved == was.times_moved + Int(now.day != was.day)
      and if now.day != was.day {
        was.buyer_id == actor.id
          and before.couples.get(match_id) is some(couple)
          and calendar.is_open(was.day, couple.started, couple.today(actor.time))
          and calendar.is_open(now.day, couple.started, couple.today(actor.time))
      }
  }
}

// Once a month has ended, neither partner can shorten or stretch the time that's left to report and
// excuse its days, whatever they do to the terms.
pub proof fn late_days_keep_their_deadline(
  after: State,
  actor: Actor,
  match_id: Text,
  was: Couple,
  edited: Couple,
  day: Date,
) {
  require rules.couple_may_change(after, actor, match_id, was, edited)

  spec today = was.today(actor.time)
  claim if day.year_month() < today.year_month() and calendar.is_open(day, was.started, today) {
    every later: Moment {
      calendar.is_open(day, edited.started, edited.today(later))
        == calendar.is_open(day, was.started, was.today(later))
    }
  }
}

// Once a month has ended, its stake and currency never change. Any other takes the new ones.
pub proof fn ended_month_keeps_its_terms(
  after: State,
  actor: Actor,
  match_id: Text,
  was: Couple,
  edited: Couple,
  month: YearMonth,
) {
  require rules.couple_may_change(after, actor, match_id, was, edited)

  spec this_month = was.today(actor.time).year_month()
  spec kept = edited.terms_in(month)
  claim if was.started.year_month() <= month < this_month { kept == was.terms_in(month) }
  claim if month >= this_month {
    kept.stake == edited.terms.stake and kept.currency == edited.terms.currency
  }
}

// Whether each of these couples comes from the one before it, by a change that follows the rules.
spec fn is_run_of_terms(couples: [Couple], states: [State], actors: [Actor], id: Text) -> Bool {
  couples.size == actors.size + 1 and states.size == actors.size and every i in 0..actors.size {
    rules.couple_may_change(states[i], actors[i], id, couples[i], couples[i + 1])
  }
}

// Neither of us can hide that a month's stake isn't the one that it began with, or pretend that it
// isn't. `couples[0]` is the match as that month begins, and the changes are made in it or later.
pub proof fn changed_stake_shows(
  couples: [Couple],
  states: [State],
  actors: [Actor],
  match_id: Text,
  month: YearMonth,
  at: Int,
) {
  require is_run_of_terms(couples, states, actors, match_id), 0 <= at <= actors.size
  require every i in 0..actors.size { couples[i].today(actors[i].time).year_month() >= month }

  spec (first, now) = (couples[0], couples[at])

  require first.started.year_month() <= month, not first.stake_records.has(first.number_of(month))

  claim now.started == first.started
  claim if now.terms_in(month).stake == first.terms_in(month).stake {
    now.changed_stake_in(month) is none
  } else {
    now.changed_stake_in(month)?.began_with == first.terms_in(month).stake
  }

  if at == 0 { return }
  changed_stake_shows(couples, states, actors, match_id, month, at - 1)
  stake_record_is_true(states[at - 1], actors[at - 1], match_id, couples[at - 1], now, month)
}

// A month has no record before it begins. From then on, the record names whoever last changed that
// month's stake, and the date.
pub proof fn stake_record_is_true(
  after: State,
  actor: Actor,
  match_id: Text,
  was: Couple,
  edited: Couple,
  month: YearMonth,
) {
  require rules.couple_may_change(after, actor, match_id, was, edited)
  require was.started.year_month() <= month

  spec (today, stake) = (was.today(actor.time), was.terms_in(month).stake)
  spec has_begun = month <= today.year_month() or month == was.started.year_month()
  spec old_record = was.stake_records.get(was.number_of(month))
  spec record = edited.stake_records.get(was.number_of(month))
  claim edited.started == was.started
  claim if has_begun and edited.terms_in(month).stake != stake {
    record == SavedStakeChange {
      began_with: old_record?.began_with else stake,
      by_id: actor.id,
      day: today,
    }
  } else {
    record == old_record
  }
}

// Whether each of these states comes from the one before it, by a change that follows the rules.
spec fn is_history(states: [State], actors: [Actor], match_id: Text) -> Bool {
  states.size == actors.size + 1
    and every i in 0..actors.size { follows_rules(states[i], states[i + 1], actors[i], match_id) }
}

// Once a day counts, no run of changes takes a purchase off it, whether by moving it, by taking it
// back, or by one and then the other.
pub proof fn counted_purchase_stays(
  states: [State],
  actors: [Actor],
  key: MatchKey,
  couple: Couple,
  day: Date,
  at: Int,
) {
  require is_history(states, actors, key.0), 0 <= at <= actors.size
  require every db in states { has_partners_of(db, key.0, couple) }
  claim if is_on_counted_day(states[0], key, couple, day) {
    is_on_counted_day(states[at], key, couple, day)
  }

  if at == 0 { return }
  counted_purchase_stays(states, actors, key, couple, day, at - 1)
  no_change_frees(states[at - 1], states[at], actors[at - 1], key, couple, day)
}

spec fn has_partners_of(db: State, match_id: Text, couple: Couple) -> Bool {
  db.couples.get(match_id) is some(it)
    and it.host_id == couple.host_id
    and it.guest_id == couple.guest_id
}

spec fn is_on_counted_day(db: State, key: MatchKey, couple: Couple, day: Date) -> Bool {
  meaning.purchase_in(db, key.0, key.1)?.day == day
    and meaning.counts(db, key.0, day, couple.host_id, couple.guest_id)
}

proof fn no_change_frees(
  before: State,
  after: State,
  actor: Actor,
  key: MatchKey,
  couple: Couple,
  day: Date,
) {
  require follows_rules(before, after, actor, key.0), has_partners_of(before, key.0, couple)
  claim if is_on_counted_day(before, key, couple, day) {
    is_on_counted_day(after, key, couple, day)
  }
}

// Once my partner has answered a request, no run of changes alters that purchase's name, price or
// day.
pub proof fn answered_purchase_stands(states: [State], actors: [Actor], match_id: Text, id: Text) {
  require is_history(states, actors, match_id)
  claim if meaning.purchase_in(states[0], match_id, id) is some(answered)
      and answered.status is :declined | :granted {
    meaning.purchase_in(states[actors.size], match_id, id)?.details == answered.details
      and meaning.purchase_in(states[actors.size], match_id, id)?.day == answered.day
  }

  answered = meaning.purchase_in(states[0], match_id, id) else return
  stays_settled(states, actors, (match_id, id), answered, actors.size)
}

spec fn is_settled(db: State, key: MatchKey, bought: Purchase) -> Bool {
  meaning.purchase_in(db, key.0, key.1) is some(saved)
    and saved.details == bought.details
    and saved.day == bought.day
    and saved.status is not :listed
    and (saved.has_been_declined() or saved.status.is_excused())
}

proof fn stays_settled(states: [State], actors: [Actor], key: MatchKey, bought: Purchase, at: Int) {
  require is_history(states, actors, key.0), 0 <= at <= actors.size
  claim if is_settled(states[0], key, bought) { is_settled(states[at], key, bought) }

  if at == 0 { return }
  stays_settled(states, actors, key, bought, at - 1)
  no_change_unsettles(states[at - 1], states[at], actors[at - 1], key, bought)
}

proof fn no_change_unsettles(
  before: State,
  after: State,
  actor: Actor,
  key: MatchKey,
  bought: Purchase,
) {
  require follows_rules(before, after, actor, key.0)
  claim if is_settled(before, key, bought) { is_settled(after, key, bought) }
}

// This repeats what `State.rules` asks of a change to one person's daily check.
spec fn check_follows_rules(before: State, after: State, user_id: Text) -> Bool {
  (was, now) = (before.daily_checks.get(user_id), after.daily_checks.get(user_id))
  was == now or rules.daily_check_may_change(was, now)
}

// A reminder or a result is only queued if it hasn't been checked, by the change that checks it. No
// run of changes then unchecks it, whatever they do to the hour, the switches, the zone or the
// match.
pub proof fn letter_stays_checked(states: [State], letter: Letter, at: Int) {
  require 0 <= at < states.size
  require every i in 1..states.size { check_follows_rules(states[i - 1], states[i], letter.to_id) }
  claim if daily_mail.is_checked(states[0], letter) { daily_mail.is_checked(states[at], letter) }

  if at > 0 { letter_stays_checked(states, letter, at - 1) }
}
