// Plays random moves against the server and against a plain model of the rules, which shares no
// code with it. They have to agree on which moves are refused, on the date, on each month's score,
// result and terms, on what's waiting, and on the passes in hand.
import calls { Edit }
import random
import test_tabs { css }
import time { Date, YearMonth }
import server/scenarios { TestClient, move_clock }
import ../share/details { Details }
import ../share/scoring { Ending, Outcome, Risk, Score }
import ../share/terms { Currency, Terms }
import ./access { Action }
import ./account { signed_in }
import ./calendar { date, march }
import ./couples { ann_and_bo, match_of }
import ./days { stay_clear }
import ./excuses
import ./home
import ./invitations { usual_terms }
import ./main { play }
import ./months
import ./passes { in_hand }
import ./purchases { Bought, Effect, ListedPurchase, buy }

// ## The model
// Ann is player 0 and Bo is player 1.

table Place  | zone: Str            | winter_hours: Int {
  utc        | "UTC"                | 0
  berlin     | "Europe/Berlin"      | 1
  honolulu   | "Pacific/Honolulu"   | -10
  kiritimati | "Pacific/Kiritimati" | 14
}

fn Place.date_at(self, now: Moment) -> Date {
  is_summer = march(28).start_of_day() + 1h <= now < date("2027-10-31").start_of_day() + 1h
  time.date(now + 1h * (@winter_hours + Int(self is :berlin and is_summer)))
}

fn Place.terms(self) -> Terms { Terms { ..usual_terms, zone: @zone } }

fn plus(day: Date, count: Int) -> Date { day.plus_days(count) else panic("that's a date") }

type Move = correct | take_back | ask | withdraw | grant | decline | spend_pass

data Entry {
  bought: Bought,
  buyer: Int,
  was_asked: Bool = false,
  was_declined: Bool = false,
  is_waiting: Bool = false,
  is_excused: Bool = false,
}

// A player saved these terms, which may be the same as before.
data Saving { player: Int, at: Moment, day: Date, was: Terms, now: Terms }

data Model {
  place: Place,
  savings: List<Saving> = [],
  now: Moment,
  started: Date,
  reported: Set<(Int, Date)> = Set(),  // player and day
  entries: List<Entry> = [],
  held: List<Int> = [0, 0],
  carried: List<Int> = [0, 0],  // how many of those are from an earlier month
}

fn Model.today(self) -> Date { @place.date_at(@now) }

// A day closes when the 4th of a later month comes.
fn Model.has_closed(self, day: Date) -> Bool {
  day.through(@today()).any(later => later.day == 4 and later.month != day.month)
}

fn Model.is_open(self, day: Date) -> Bool { @started <= day <= @today() and not @has_closed(day) }

fn Model.entries_on(self, player: Int, day: Date) -> List<Entry> {
  @entries.filter(entry => entry.buyer == player and entry.bought.date == day)
}

fn Model.counts(self, day: Date) -> Bool { @reported.has((0, day)) and @reported.has((1, day)) }

fn Model.is_clear(self, player: Int, day: Date) -> Bool {
  @reported.has((player, day)) and @entries_on(player, day).all(entry => entry.is_excused)
}

fn Model.wins(self, player: Int, day: Date) -> Bool {
  @counts(day) and @is_clear(player, day) and not @is_clear(1 - player, day)
}

fn Model.outcome(self, player: Int, day: Date) -> Outcome {
  if not @counts(day) { return :not_counted }
  if @wins(player, day) { return :i_won }
  if @wins(1 - player, day) { return :partner_won }
  if @is_clear(player, day) { :both_clear } else { :both_spent }
}

// Excuses the purchase in a copy, to see what that would do.
fn Model.effect(self, player: Int, at: Int) -> Effect? {
  Entry { bought, buyer, is_excused, .. } = @entries[at]
  if is_excused { return none }
  var excused = copy self
  excused.entries[at].is_excused = true
  if not excused.is_clear(buyer, bought.date) { return :not_enough }
  if not @counts(bought.date) { return :clears_buyer }
  :changes(@outcome(player, bought.date), excused.outcome(player, bought.date))
}

// Newest first.
fn Model.months(self) -> List<YearMonth> {
  firsts = @started.through(@today()).filter(day => day == @started or day.day == 1)
  firsts.reversed().map(day => day.year_month())
}

fn Model.days_of(self, month: YearMonth) -> List<Date> {
  @started.through(plus(@today(), 31)).filter(day => day.year_month() == month)
}

fn Model.score(self, player: Int, month: YearMonth) -> Score {
  played = @days_of(month)
  Score {
    mine: played.count(day => @wins(player, day)),
    theirs: played.count(day => @wins(1 - player, day)),
    drawn: played.count(day => @counts(day) and @is_clear(0, day) == @is_clear(1, day)),
    days_left: played.count(day => not @counts(day)),
  }
}

fn Model.withheld(self, player: Int, month: YearMonth) -> Int {
  @days_of(month).count(day => not @reported.has((player, day)) and @is_clear(1 - player, day))
}

// A winner has to be ahead even if each day that they withheld goes to the other.
fn Model.ending(self, player: Int, month: YearMonth) -> Ending {
  Score { mine, theirs, .. } = @score(player, month)
  if mine > theirs + @withheld(player, month) { return :won(:me) }
  if theirs > mine + @withheld(1 - player, month) { return :won(:partner) }
  if mine == theirs { :tie } else { :no_winner }
}

// A leader is warned if their lead is no larger than the days that they haven't reported.
fn Model.risk(self, player: Int, month: YearMonth) -> Risk? {
  Score { mine, theirs, .. } = @score(player, month)
  unreported = @days_of(month).count(day => not @reported.has((player, day)))
  if mine <= theirs or mine - theirs > unreported { return none }
  if @ending(player, month) is :no_winner { :spoiled } else { :at_risk(unreported) }
}

fn Model.terms(self) -> Terms { @savings.last()?.now else @place.terms() }

fn Model.terms_of(self, month: YearMonth) -> Terms {
  @savings.last_where(it => it.day <= month.last_day())?.now else usual_terms
}

// The stake, the currency and the time zone.
fn in_words(terms: Terms) -> List<Text> {
  [if terms.stake == "" { "pride" } else { "“{terms.stake}”" }, terms.currency.label, terms.zone]
}

fn Model.notices(self, player: Int) -> List<Text> {
  var lines = List<Text>()
  for i, term in ["stake", "currency", "time zone"] {
    latest = @savings.last_where(it => in_words(it.was)[i] != in_words(it.now)[i]) else continue
    if latest.player == player or @now - latest.at >= 24h * 7 { continue }
    (name, from, to) = (["Ann", "Bo"][latest.player], in_words(latest.was), in_words(latest.now))
    lines.push("{name} changed the {term} from {from[i]} to {to[i]}.")
  }

  lines
}

// What the player is told of this month's stake, if it isn't the one that the month began with.
fn Model.stake_lines(self, player: Int, month: YearMonth) -> List<Text> {
  first = in_words(@savings.last_where(it => it.day < month.first_day())?.now else usual_terms)[0]
  if first == in_words(@terms_of(month))[0] { return [] }
  last = @savings.last_where(it => it.day <= month.last_day() and it.was.stake != it.now.stake)
    else panic("someone changed it")
  (who, name) = (
    if last.player == player { "You" } else { ["Ann", "Bo"][last.player] },
    time.month_names[month.month - 1],
  )
  [
    "{name} began with {first}. {who} last changed the stake on {name.first_bytes(3)} {last.day.day}.",
  ]
}

fn Model.longest_run(self, player: Int, month: YearMonth) -> Int {
  marks = @days_of(month).map(day => if @is_clear(player, day) { "c" } else { "." }).join("")
  marks.split('.').list().map(run => Int(run.size)).max() else 0
}

// Whether whoever is behind would still lose if they won every day that hasn't counted.
fn Model.is_out_of_reach(self, month: YearMonth) -> Bool {
  played = @days_of(month)
  [0, 1].any(behind => {
    at_best = played.count(day => @wins(behind, day) or not @counts(day))
    at_best < played.count(day => @wins(1 - behind, day))
  })
}

fn Model.allows(self, player: Int, move: Move, entry: Entry) -> Bool {
  is_own = entry.buyer == player and not entry.is_excused
  @is_open(entry.bought.date) and match move {
    :correct => is_own and not entry.is_waiting and not entry.was_declined
    :ask => is_own and not entry.is_waiting
    :take_back => is_own and not entry.was_asked and not @counts(entry.bought.date)
    :withdraw => is_own and entry.is_waiting
    :grant | :decline => entry.buyer != player and entry.is_waiting
    :spend_pass => is_own and @held[player] > 0
  }
}

fn Model.apply(edit self, player: Int, move: Move, at: Int) {
  if move is :correct { return }
  if move is :take_back {
    day = @entries.remove(at).bought.date
    if @entries_on(player, day).is_empty() { _ = @reported.swap_remove((player, day)) }
    return
  }

  edit entry = @entries[at]
  entry.was_asked = true
  if move is :decline { entry.was_declined = true }
  entry.is_waiting = move is :ask
  entry.is_excused = move is :grant | :spend_pass
  if move is :grant { @held[player] += 1 }
  if move is :spend_pass {
    @held[player] -= 1
    @carried[player] = max(0, @carried[player] - 1)
  }
}

// A purchase can leave its day if it could be corrected, unless that day counts.
fn Model.may_leave_day(self, player: Int, entry: Entry) -> Bool {
  @allows(player, :correct, entry) and not @counts(entry.bought.date)
}

// The ids of the purchases on which the player could make one of these moves.
fn Model.ids_for(self, player: Int, moves: [Move]) -> List<Text> {
  entries = @entries.filter(entry => moves.any(move => @allows(player, move, entry)))
  entries.map(entry => entry.bought.id).sorted()
}

// ## Making a move in both

// Returns the reply's status.
fn send(client: TestClient, move: Move, bought: Bought) -> Int {
  seen = bought.seen_by(client)
  renamed = Edit.of(seen.value.details, Details { item: "Renamed", price: none })
  reply = match move {
    :correct => client.post_call(Server.purchases.correct(match_of(client), bought.id, renamed))
    :take_back => client.post_call(Server.purchases.take_back(seen))
    :ask => client.post_call(Server.excuses.ask(seen, ""))
    :withdraw => client.post_call(Server.excuses.withdraw(seen))
    :grant => client.post_call(Server.excuses.grant(seen, ""))
    :decline => client.post_call(Server.excuses.decline(seen, ""))
    :spend_pass => client.post_call(Server.passes.spend(seen))
  }

  reply.status()
}

table button_for(move: Move) -> Action {
  :correct           => :correct
  :take_back         => :take_back
  :ask               => :ask
  :withdraw          => :withdraw
  :grant or :decline => :answer
  :spend_pass        => :spend_pass
}

fn report(edit model: Model, client: TestClient, player: Int, day: Date, is_clear: Bool) {
  if not model.is_open(day) {
    treat = Details { item: "Treat", price: none }
    expect client.post_call(Server.days.report_clear(match_of(client), day)).status() == 400
    expect client.post_call(Server.purchases.add(match_of(client), day, treat)).status() == 400
    return
  }

  if is_clear {
    is_refused = stay_clear(client, day) fails _
    expect is_refused == not model.entries_on(player, day).is_empty()
  } else {
    model.entries.push(Entry { bought: buy(client, day, "Treat"), buyer: player })
  }

  model.reported.add((player, day))
}

// Tries every move that the model refuses, and then makes one of those that it allows.
fn decide(
  edit model: Model,
  client: TestClient,
  player: Int,
  at: Int,
  choice: Int,
  saves_passes: Bool = false,
) {
  entry = copy model.entries[at]
  ListedPurchase { shown, currency, actions: offered, times_moved: _ } =
    entry.bought.listed_for(client)
  expect shown.effect == model.effect(player, at)
  expect currency == model.terms_of(entry.bought.date.year_month()).currency
  expect offered.has(:change_day) == model.may_leave_day(player, entry)
  allowed = Move.all.filter(move => model.allows(player, move, entry))
  for move in Move.all {
    expect offered.has(button_for(move)) == allowed.has(move)
    if not allowed.has(move) { expect send(client, move, entry.bought) == 403 }
  }

  wanted = allowed.filter(move => move is not :spend_pass or not saves_passes)
  if wanted.is_empty() { return }
  move = wanted[choice % wanted.size]
  expect send(client, move, entry.bought) == 200
  model.apply(player, move, at)
}

fn change_day(edit model: Model, client: TestClient, player: Int, at: Int, day: Date) {
  entry = copy model.entries[at]
  from = entry.bought.date
  status = client.post_call(entry.bought.move_call(client, day)).status()
  if not model.may_leave_day(player, entry) {
    expect status == 403
  } else if day == from or not model.is_open(day) or model.entries_on(player, day).size == 20 {
    expect status == 400
  } else {
    expect status == 200
    model.entries[at].bought.date = day
    model.reported.add((player, day))
    if model.entries_on(player, from).is_empty() { _ = model.reported.swap_remove((player, from)) }
  }
}

// Saves that place's zone, with the stake and currency of `wanted`.
fn save_terms(edit model: Model, client: TestClient, player: Int, place: Place, wanted: Terms) {
  (was, now) = (model.terms(), Terms { ..wanted, zone: place.zone })
  reply = client.post_call(Server.couples.change_terms(match_of(client), Edit.of(was, now)))
  today = model.today()
  has_late_days =
    model.started.through(today).any(day => day.month != today.month and model.is_open(day))
  is_allowed = place == model.place or (place.date_at(model.now) == today and not has_late_days)
  expect reply.status() == if is_allowed { 200 } else { 400 }
  if not is_allowed { return }
  model.place = place
  model.savings.push(Saving { player, at: model.now, day: today, was, now })
}

fn compare(model: Model, client: TestClient, player: Int) {
  summaries = client.send(Server.months.list())
  expect summaries.map(summary => summary.month) == model.months()
  for summary in summaries {
    month = summary.month
    expect summary.score == model.score(player, month)
    expect summary.score.has_outgrown_days_left() == model.is_out_of_reach(month)
    expect summary.withheld.mine == model.withheld(player, month)
    expect summary.withheld.theirs == model.withheld(1 - player, month)
    expect summary.ending == model.ending(player, month)
    expect summary.risk == model.risk(player, month)
    expect summary.terms.stake == model.terms_of(month).stake
    expect summary.terms.currency == model.terms_of(month).currency
    expect summary.is_closed == model.has_closed(month.last_day())
    expect summary.mine.clear_days == model.days_of(month).count(day => model.is_clear(player, day))
    expect summary.mine.longest_run == model.longest_run(player, month)
  }

  overview = client.send(Server.home.overview()) else panic("they have a match")
  expect (overview.contest.started, overview.contest.today) == (model.started, model.today())
  expect overview.month.summary == summaries[0]
  expect overview.last_month == if model.today().day <= 7 { summaries.get(1) } else { none }
  open_days = model.started.through(model.today()).filter(day => model.is_open(day))
  expect overview.open_days.map(day => day.date) == open_days.reversed()
  for day in overview.open_days {
    expect (day.mine.standing is not :unreported) == model.reported.has((player, day.date))
    expect day.mine.purchases.map(it => it.shown.id)
      == model.entries_on(player, day.date).map(entry => entry.bought.id)
  }

  expect in_hand(client) == (model.held[player], model.held[1 - player])

  agenda = client.send(Server.excuses.agenda())
  expect agenda.to_answer.map(it => it.shown.id).sorted() == model.ids_for(player, [:grant])
  expect agenda.unexcused.map(it => it.shown.id).sorted()
    == model.ids_for(player, [:ask, :withdraw])
  expect client.send(Server.home.header()).requests_to_answer == agenda.to_answer.size
}

// ## The games

// Starts a match at 09:00 UTC on that day.
fn begin(day: Date, place: Place) -> (Model, List<TestClient>) {
  now = day.start_of_day() + 9h
  move_clock(day.start_of_day() - march(1).start_of_day())
  (ann, bo) = ann_and_bo(place.terms())
  (Model { place, now, started: place.date_at(now) }, [ann, bo])
}

fn pass_time(edit model: Model, hours: Int) {
  move_clock(1h * hours)
  month = model.today().month
  model.now += 1h * hours
  if model.today().month != month { model.carried = model.held }
}

test "the server agrees with a plain model, on four crowded days" with scenarios {
  set_time_limit(2m)
  var rng = random.new(each(0..12))
  play(() => {
    (first, players) = begin(march(1), :utc)
    var model = first
    pass_time(edit model, 72)
    for _ in 0..70 {
      player = rng.below(2)
      client = players[player]
      if model.entries.is_empty() or rng.below(5) == 0 {
        report(edit model, client, player, march(1 + rng.below(4)), is_clear: rng.below(2) == 0)
      } else {
        decide(edit model, client, player, rng.below(model.entries.size), choice: rng.below(12))
      }

      compare(model, client, player)
    }
  })
}

// Few days are reported here, so that most purchases are free to move.
test "the server agrees with a plain model, as purchases move over a month's end" with scenarios {
  set_time_limit(2m)
  place = each(Place.all)
  var rng = random.new(Int(place))
  play(() => {
    (first, players) = begin(march(25), place)
    var model = first, months_crossed = Set<(Int, Int)>()
    pass_time(edit model, 24 * 7)
    while model.today() < date("2027-04-06") {
      (player, roll, day) = (rng.below(2), rng.below(20), plus(model.today(), 1 - rng.below(9)))
      client = players[player]
      if roll < 2 {
        pass_time(edit model, 1 + rng.below(12))
      } else if roll < 3 {
        wanted = Terms { ..usual_terms, currency: Currency.all[rng.below(3)] }
        save_terms(edit model, client, player, place, wanted)
      } else if roll < 5 or model.entries.is_empty() {
        report(edit model, client, player, day, is_clear: rng.below(4) == 0)
      } else {
        at = model.entries.size - 1 - rng.below(min(3, model.entries.size))
        was = copy model.entries[at]
        if roll < 7 {
          decide(edit model, client, player, at, choice: rng.below(12))
        } else {
          mover = if roll < 8 { player } else { was.buyer }
          change_day(edit model, players[mover], mover, at, day)
          months_crossed.add((was.bought.date.month, model.entries[at].bought.date.month))
        }
      }

      compare(model, client, player)
    }

    expect months_crossed.has((3, 4)) or months_crossed.has((4, 3))
  })
}

// What the games below have to come across, or they'd pass without trying it.
type Milestone =
  | lead_equals_days_left
  | lead_outgrows_days_left
  | late_excuse
  | lapsed_request
  | carried_pass
  | no_winner
  | win_at_risk

fn note_milestones(edit met: Set<Milestone>, was: Model, now: Model) {
  for month in now.months() {
    score = now.score(0, month)
    if now.ending(0, month) is :no_winner { met.add(:no_winner) }
    if month.last_day() < now.today() and now.risk(0, month) is some(:at_risk(_)) {
      met.add(:win_at_risk)
    }

    if now.has_closed(month.last_day()) or score.days_left == 0 { continue }
    if now.is_out_of_reach(month) { met.add(:lead_outgrows_days_left) }
    if score.mine == score.theirs + score.days_left { met.add(:lead_equals_days_left) }
  }

  first_month = now.started.year_month()
  if now.today().year_month() == first_month { return }
  for entry in now.entries {
    if entry.is_waiting and now.has_closed(entry.bought.date) { met.add(:lapsed_request) }
    if entry.is_excused
        and not was.entries.has(entry)
        and entry.bought.date.year_month() == first_month {
      met.add(:late_excuse)
    }
  }

  // Passes are all worth the same, so the model spends a carried one first.
  if [0, 1].any(player => now.held[player] < was.held[player] and was.carried[player] > 0) {
    met.add(:carried_pass)
  }
}

// Plays until the first month has been closed for days. Bo spends much more often than Ann, so that
// her lead can outgrow the days left.
fn play_past_month_end(edit met: Set<Milestone>, first_day: Date, place: Place) {
  var rng = random.new(first_day.month * 4 + Int(place))
  (first, players) = begin(first_day, place)
  var model = first
  while model.today() < plus(first_day, 14) {
    (was, player, roll) = (copy model, rng.below(2), rng.below(24))
    client = players[player]
    if roll < 3 {
      pass_time(edit model, 1 + rng.below(30))
    } else if roll < 4 {
      save_terms(edit model, client, player, Place.all[rng.below(Place.all.size)], usual_terms)
    } else if roll < 11 or model.entries.is_empty() {
      // It's mostly the first day that they owe, and otherwise any, even one that isn't open.
      owed = model.started.through(model.today())
        .first_where(day => model.is_open(day) and not model.reported.has((player, day)))
      near = plus(model.today(), 1 - rng.below(8))
      is_clear = (rng.below(5) == 0) == (player == 1)
      report(edit model, client, player, if roll < 9 { owed else near } else { near }, is_clear)
    } else {
      // Requests are mostly answered, and half of the couples save their passes for the next month.
      waiting = model.entries.find_where(entry => model.allows(player, :grant, entry))
      at = if roll < 18 and waiting is some(request) {
        request
      } else {
        rng.below(model.entries.size)
      }

      saves_passes = Int(place) % 2 == 0 and model.today().month == first_day.month
      decide(edit model, client, player, at, choice: rng.below(12), saves_passes)
    }

    compare(model, client, player)
    note_milestones(edit met, was, model)
  }
}

// These months end just after Berlin's clocks change, on New Year's Eve, and on a leap day.
test "the server agrees with a plain model, as a month ends and closes" with scenarios {
  set_time_limit(3m)
  var met = Set<Milestone>()
  for first_day in [march(26), date("2027-12-27"), date("2028-02-24")] {
    for place in Place.all { play(() => play_past_month_end(edit met, first_day, place)) }
  }

  expect Milestone.all.filter(it => not met.has(it)) == []
}

test "the screens agree with a plain model, as the terms change" with scenarios, test_tabs {
  set_time_limit(3m)
  var rng = random.new(each(0..4))
  play(() => {
    var model = begin(march(20), :utc).0
    for step in 0..30 {
      (players, player) = ([signed_in("Ann"), signed_in("Bo")], rng.below(2))
      stake = ["", "Tea", "A car"][rng.below(3)]
      wanted = Terms { ..usual_terms, stake, currency: Currency.all[rng.below(2)] }
      save_terms(edit model, players[player], player, Place.all[rng.below(3)], wanted)
      pass_time(edit model, rng.below(200))
      for viewer, client in players {
        tab = client.open_tab("/")
        expect tab.texts(css(".notice")) == model.notices(viewer)
        played = model.months()
        recapped = if model.today().day <= 7 { played.get(1) } else { none }
        expect tab.texts(css(".stake-change"))
          == (recapped.map(month => model.stake_lines(viewer, month)) else [])
        month = played[(step + viewer) % played.size]
        tab.visit("/months/{month}")
        expect tab.texts(css(".stake-change")) == model.stake_lines(viewer, month)
        tab.close()
        compare(model, client, viewer)
      }
    }
  })
}
