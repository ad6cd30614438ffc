// Plays random games, in which the server has to agree with the plain model.
import random
import test_tabs { css }
import time { Date }
import server/scenarios
import ../../share/terms { Currency, Terms }
import ../account { signed_in }
import ../calendar { date, march }
import ../invitations { usual_terms }
import ../main { play }
import ./driver { begin, compare, decide, move_purchase, pass_time, report, save_terms }
import ./plain { Model, Place, plus }

test "the server agrees with a plain model, on four crowded days" with scenarios {
  set_time_limit(2m)
  var rng = random.new(each(0..12))
  play(() => {
    (first, players) = begin(march(1), :utc)
    var model = first
    pass_time(edit model, 72)
    for _ in 0..70 {
      player = rng.below(2)
      client = players[player]
      if model.entries.is_empty() or rng.below(5) == 0 {
        report(edit model, client, player, march(1 + rng.below(4)), is_clear: rng.below(2) == 0)
      } else {
        decide(edit model, client, player, rng.below(model.entries.size), choice: rng.below(12))
      }

      compare(model, client, player)
    }
  })
}

// Few days are reported here, so that most purchases are free to move.
test "the server agrees with a plain model, as purchases move over a month's end" with scenarios {
  set_time_limit(2m)
  place = each(Place.all)
  var rng = random.new(Int(place))
  play(() => {
    (first, players) = begin(march(25), place)
    var model = first, months_crossed = Set<(Int, Int)>()
    pass_time(edit model, 24 * 7)
    while model.today() < date("2027-04-06") {
      (player, roll, day) = (rng.below(2), rng.below(20), plus(model.today(), 1 - rng.below(9)))
      client = players[player]
      if roll < 2 {
        pass_time(edit model, 1 + rng.below(12))
      } else if roll < 3 {
        wanted = Terms { ..usual_terms, currency: Currency.all[rng.below(3)] }
        save_terms(edit model, client, player, place, wanted)
      } else if roll < 5 or model.entries.is_empty() {
        report(edit model, client, player, day, is_clear: rng.below(4) == 0)
      } else {
        at = model.entries.size - 1 - rng.below(min(3, model.entries.size))
        was = copy model.entries[at]
        if roll < 7 {
          decide(edit model, client, player, at, choice: rng.below(12))
        } else {
          mover = if roll < 8 { player } else { was.buyer }
          move_purchase(edit model, players[mover], mover, at, day)
          months_crossed.add((was.bought.date.month, model.entries[at].bought.date.month))
        }
      }

      compare(model, client, player)
    }

    expect months_crossed.has((3, 4)) or months_crossed.has((4, 3))
  })
}

// What the games below have to come across, or they'd pass without trying it.
type Milestone =
  | lead_equals_days_left
  | lead_outgrows_days_left
  | late_excuse
  | lapsed_request
  | carried_pass
  | no_winner
  | win_at_risk

fn note_milestones(edit met: Set<Milestone>, was: Model, now: Model) {
  for month in now.months() {
    score = now.score(0, month)
    if now.ending(0, month) is :no_winner { met.add(:no_winner) }
    if month.last_day() < now.today() and now.risk(0, month) is some(:at_risk(_)) {
      met.add(:win_at_risk)
    }

    if now.has_closed(month.last_day()) or score.days_left == 0 { continue }
    if now.is_out_of_reach(month) { met.add(:lead_outgrows_days_left) }
    if score.mine == score.theirs + score.days_left { met.add(:lead_equals_days_left) }
  }

  first_month = now.started.year_month()
  if now.today().year_month() == first_month { return }
  for entry in now.entries {
    if entry.is_waiting and now.has_closed(entry.bought.date) { met.add(:lapsed_request) }
    if entry.is_excused
        and not was.entries.has(entry)
        and entry.bought.date.year_month() == first_month {
      met.add(:late_excuse)
    }
  }

  // Passes are all worth the same, so the model spends a carried one first.
  if [0, 1].any(player => now.held[player] < was.held[player] and was.carried[player] > 0) {
    met.add(:carried_pass)
  }
}

// Plays until the first month has been closed for days. Bo spends much more often than Ann, so that
// her lead can outgrow the days left.
fn play_past_month_end(edit met: Set<Milestone>, first_day: Date, place: Place) {
  var rng = random.new(first_day.month * 4 + Int(place))
  (first, players) = begin(first_day, place)
  var model = first
  while model.today() < plus(first_day, 14) {
    (was, player, roll) = (copy model, rng.below(2), rng.below(24))
    client = players[player]
    if roll < 3 {
      pass_time(edit model, 1 + rng.below(30))
    } else if roll < 4 {
      save_terms(edit model, client, player, Place.all[rng.below(Place.all.size)], usual_terms)
    } else if roll < 11 or model.entries.is_empty() {
      // It's mostly the first day that they owe, and otherwise any, even one that isn't open.
      owed = model.started.through(model.today())
        .first_where(day => model.is_open(day) and not model.reported.has((player, day)))
      near = plus(model.today(), 1 - rng.below(8))
      is_clear = (rng.below(5) == 0) == (player == 1)
      report(edit model, client, player, if roll < 9 { owed else near } else { near }, is_clear)
    } else {
      // Requests are mostly answered, and half of the couples save their passes for the next month.
      waiting = model.entries.find_where(entry => model.allows(player, :grant, entry))
      at = if roll < 18 and waiting is some(request) {
        request
      } else {
        rng.below(model.entries.size)
      }

      saves_passes = Int(place) % 2 == 0 and model.today().month == first_day.month
      decide(edit model, client, player, at, choice: rng.below(12), saves_passes)
    }

    compare(model, client, player)
    note_milestones(edit met, was, model)
  }
}

// These months end just after Berlin's clocks change, on New Year's Eve, and on a leap day.
test "the server agrees with a plain model, as a month ends and closes" with scenarios {
  set_time_limit(3m)
  var met = Set<Milestone>()
  for first_day in [march(26), date("2027-12-27"), date("2028-02-24")] {
    for place in Place.all { play(() => play_past_month_end(edit met, first_day, place)) }
  }

  expect Milestone.all.filter(it => not met.has(it)) == []
}

test "the screens agree with a plain model, as the terms change" with scenarios, test_tabs {
  set_time_limit(3m)
  var rng = random.new(each(0..4))
  play(() => {
    var model = begin(march(20), :utc).0
    for step in 0..30 {
      (players, player) = ([signed_in("Ann"), signed_in("Bo")], rng.below(2))
      stake = ["", "Tea", "A car"][rng.below(3)]
      wanted = Terms { ..usual_terms, stake, currency: Currency.all[rng.below(2)] }
      save_terms(edit model, players[player], player, Place.all[rng.below(3)], wanted)
      pass_time(edit model, rng.below(200))
      for viewer, client in players {
        tab = client.open_tab("/")
        expect tab.texts(css(".notice")) == model.notices(viewer)
        played = model.months()
        recapped = if model.today().day <= 7 { played.get(1) } else { none }
        expect tab.texts(css(".stake-change"))
          == (recapped.map(month => model.stake_lines(viewer, month)) else [])
        month = played[(step + viewer) % played.size]
        tab.visit("/months/{month}")
        expect tab.texts(css(".stake-change")) == model.stake_lines(viewer, month)
        tab.close()
        compare(model, client, viewer)
      }
    }
  })
}
