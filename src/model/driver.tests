// Takes each step in both the server and the plain model. They have to agree on what's refused, on
// the date, on each month's score, result and terms, on what's waiting, and on the passes in hand.
import calls { Edit }
import time { Date }
import server/scenarios { TestClient, move_clock }
import ../../share/details { Details }
import ../../share/terms { Terms }
import ../access { Action }
import ../calendar { march }
import ../couples { ann_and_bo, match_of }
import ../days { stay_clear }
import ../excuses
import ../home
import ../months
import ../passes { in_hand }
import ../purchases { Bought, ListedPurchase, buy }
import ./plain { Decision, Entry, Model, Place, Saving }

// Starts a match at 09:00 UTC on that day.
pub fn begin(day: Date, place: Place) -> (Model, List<TestClient>) {
  now = day.start_of_day() + 9h
  move_clock(day.start_of_day() - march(1).start_of_day())
  (ann, bo) = ann_and_bo(place.terms())
  (Model { place, now, started: place.date_at(now) }, [ann, bo])
}

pub fn pass_time(edit model: Model, hours: Int) {
  move_clock(1h * hours)
  month = model.today().month
  model.now += 1h * hours
  if model.today().month != month { model.carried = model.held }
}

// Returns the reply's status.
fn send(client: TestClient, decision: Decision, bought: Bought) -> Int {
  seen = bought.seen_by(client)
  renamed = Edit.of(seen.value.details, Details { item: "Renamed", price: none })
  reply = match decision {
    :correct => client.post_call(Server.purchases.correct(match_of(client), bought.id, renamed))
    :take_back => client.post_call(Server.purchases.take_back(seen))
    :ask => client.post_call(Server.excuses.ask(seen, ""))
    :withdraw => client.post_call(Server.excuses.withdraw(seen))
    :grant => client.post_call(Server.excuses.grant(seen, ""))
    :decline => client.post_call(Server.excuses.decline(seen, ""))
    :spend_pass => client.post_call(Server.passes.spend(seen))
  }

  reply.status()
}

table button_for(decision: Decision) -> Action {
  :correct           => :correct
  :take_back         => :take_back
  :ask               => :ask
  :withdraw          => :withdraw
  :grant or :decline => :answer
  :spend_pass        => :spend_pass
}

pub fn report(edit model: Model, client: TestClient, player: Int, day: Date, is_clear: Bool) {
  if not model.is_open(day) {
    treat = Details { item: "Treat", price: none }
    expect client.post_call(Server.days.report_clear(match_of(client), day)).status() == 400
    expect client.post_call(Server.purchases.add(match_of(client), day, treat)).status() == 400
    return
  }

  if is_clear {
    is_refused = stay_clear(client, day) fails _
    expect is_refused == not model.entries_on(player, day).is_empty()
  } else {
    model.entries.push(Entry { bought: buy(client, day, "Treat"), buyer: player })
  }

  model.reported.add((player, day))
}

// Tries every decision that the model refuses, and then makes one of those that it allows.
pub fn decide(
  edit model: Model,
  client: TestClient,
  player: Int,
  at: Int,
  choice: Int,
  saves_passes: Bool = false,
) {
  entry = copy model.entries[at]
  ListedPurchase { shown, currency, actions: offered, times_moved: _ } =
    entry.bought.listed_for(client)
  expect shown.effect == model.effect(player, at)
  expect currency == model.terms_of(entry.bought.date.year_month()).currency
  expect offered.has(:move) == model.may_leave_day(player, entry)
  allowed = Decision.all.filter(decision => model.allows(player, decision, entry))
  for decision in Decision.all {
    expect offered.has(button_for(decision)) == allowed.has(decision)
    if not allowed.has(decision) { expect send(client, decision, entry.bought) == 403 }
  }

  wanted = allowed.filter(decision => decision is not :spend_pass or not saves_passes)
  if wanted.is_empty() { return }
  decision = wanted[choice % wanted.size]
  expect send(client, decision, entry.bought) == 200
  model.apply(player, decision, at)
}

pub fn move_purchase(edit model: Model, client: TestClient, player: Int, at: Int, day: Date) {
  entry = copy model.entries[at]
  from = entry.bought.date
  status = client.post_call(entry.bought.move_call(client, day)).status()
  if not model.may_leave_day(player, entry) {
    expect status == 403
  } else if day == from or not model.is_open(day) or model.entries_on(player, day).size == 20 {
    expect status == 400
  } else {
    expect status == 200
    model.entries[at].bought.date = day
    model.reported.add((player, day))
    if model.entries_on(player, from).is_empty() { _ = model.reported.swap_remove((player, from)) }
  }
}

// Saves that place's zone, with the stake and currency of `wanted`.
pub fn save_terms(edit model: Model, client: TestClient, player: Int, place: Place, wanted: Terms) {
  (was, now) = (model.terms(), Terms { ..wanted, zone: place.zone })
  reply = client.post_call(Server.couples.change_terms(match_of(client), Edit.of(was, now)))
  today = model.today()
  has_late_days =
    model.started.through(today).any(day => day.month != today.month and model.is_open(day))
  is_allowed = place == model.place or (place.date_at(model.now) == today and not has_late_days)
  expect reply.status() == if is_allowed { 200 } else { 400 }
  if not is_allowed { return }
  model.place = place
  model.savings.push(Saving { player, at: model.now, day: today, was, now })
}

pub fn compare(model: Model, client: TestClient, player: Int) {
  summaries = client.send(Server.months.list())
  expect summaries.map(summary => summary.month) == model.months()
  for summary in summaries {
    month = summary.month
    expect summary.score == model.score(player, month)
    expect summary.score.has_outgrown_days_left() == model.is_out_of_reach(month)
    expect summary.withheld.mine == model.withheld(player, month)
    expect summary.withheld.theirs == model.withheld(1 - player, month)
    expect summary.ending == model.ending(player, month)
    expect summary.risk == model.risk(player, month)
    expect summary.terms.stake == model.terms_of(month).stake
    expect summary.terms.currency == model.terms_of(month).currency
    expect summary.is_closed == model.has_closed(month.last_day())
    expect summary.mine.clear_days == model.days_of(month).count(day => model.is_clear(player, day))
    expect summary.mine.longest_run == model.longest_run(player, month)
  }

  overview = client.send(Server.home.overview()) else panic("they have a match")
  expect (overview.contest.started, overview.contest.today) == (model.started, model.today())
  expect overview.month.summary == summaries[0]
  expect overview.last_month == if model.today().day <= 7 { summaries.get(1) } else { none }
  open_days = model.started.through(model.today()).filter(day => model.is_open(day))
  expect overview.open_days.map(day => day.date) == open_days.reversed()
  for day in overview.open_days {
    expect (day.mine.standing is not :unreported) == model.reported.has((player, day.date))
    expect day.mine.purchases.map(it => it.shown.id)
      == model.entries_on(player, day.date).map(entry => entry.bought.id)
  }

  expect in_hand(client) == (model.held[player], model.held[1 - player])

  agenda = client.send(Server.excuses.agenda())
  expect agenda.to_answer.map(it => it.shown.id).sorted() == model.ids_for(player, [:grant])
  expect agenda.unexcused.map(it => it.shown.id).sorted()
    == model.ids_for(player, [:ask, :withdraw])
  expect client.send(Server.home.header()).requests_to_answer == agenda.to_answer.size
}
