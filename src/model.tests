// Plays random moves against the server and against a plain model of the rules, which shares no
// code with it. They have to agree on which moves are refused, on the score, and on the passes in
// hand.
import calls { Edit, ExportCall }
import random
import server/scenarios { TestClient }
import ../share/details { Details }
import ./access { Action }
import ./calendar { march }
import ./couples { ann_and_bo }
import ./days { skip_days }
import ./excuses
import ./main { play }
import ./months
import ./passes { in_hand }
import ./purchases { Bought, buy }

// Ann is player 0 and Bo is player 1. They play the first few days of March.
const last_day = 4

type Move = correct | take_back | ask | withdraw | grant | decline | spend_pass

data Entry {
  bought: Bought,
  buyer: Int,
  was_asked: Bool = false,
  is_waiting: Bool = false,
  is_excused: Bool = false,
}

data Model {
  reported: Set<(Int, Int)> = Set(),  // player and day
  entries: List<Entry> = [],
  held: List<Int> = [0, 0],
}

fn Model.entries_on(self, player: Int, day: Int) -> List<Entry> {
  @entries.filter(entry => entry.buyer == player and entry.bought.date.day == day)
}

fn Model.counts(self, day: Int) -> Bool { @reported.has((0, day)) and @reported.has((1, day)) }

fn Model.is_clear(self, player: Int, day: Int) -> Bool {
  @entries_on(player, day).all(entry => entry.is_excused)
}

fn Model.wins(self, player: Int) -> Int {
  var won = 0
  for day in 1..=last_day {
    if @counts(day) and @is_clear(player, day) and not @is_clear(1 - player, day) { won += 1 }
  }

  won
}

fn Model.allows(self, player: Int, move: Move, entry: Entry) -> Bool {
  is_own = entry.buyer == player and not entry.is_excused
  match move {
    :correct | :ask => is_own and not entry.is_waiting
    :take_back => is_own and not entry.was_asked and not @counts(entry.bought.date.day)
    :withdraw => is_own and entry.is_waiting
    :grant | :decline => entry.buyer != player and entry.is_waiting
    :spend_pass => is_own and @held[player] > 0
  }
}

fn Model.apply(edit self, player: Int, move: Move, at: Int) {
  if move is :correct { return }
  if move is :take_back {
    day = @entries.remove(at).bought.date.day
    if @entries_on(player, day).is_empty() { _ = @reported.swap_remove((player, day)) }
    return
  }

  edit entry = @entries[at]
  entry.was_asked = true
  entry.is_waiting = move is :ask
  entry.is_excused = move is :grant | :spend_pass
  if move is :grant { @held[player] += 1 }
  if move is :spend_pass { @held[player] -= 1 }
}

// Returns the reply's status.
fn send(client: TestClient, move: Move, bought: Bought) -> Int {
  seen = bought.seen_by(client)
  renamed = Edit.of(seen.value.details, Details { item: "Renamed", price: none })
  reply = match move {
    :correct => client.post_call(Server.purchases.correct(bought.id, renamed))
    :take_back => client.post_call(Server.purchases.take_back(seen))
    :ask => client.post_call(Server.excuses.ask(seen, ""))
    :withdraw => client.post_call(Server.excuses.withdraw(seen))
    :grant => client.post_call(Server.excuses.grant(seen, ""))
    :decline => client.post_call(Server.excuses.decline(seen, ""))
    :spend_pass => client.post_call(Server.passes.spend(seen))
  }

  reply.status()
}

table button_for(move: Move) -> Action {
  :correct           => :correct
  :take_back         => :take_back
  :ask               => :ask
  :withdraw          => :withdraw
  :grant or :decline => :answer
  :spend_pass        => :spend_pass
}

fn report(edit model: Model, client: TestClient, player: Int, day: Int, is_clear: Bool) {
  if is_clear {
    is_refused = client.send(Server.days.report_clear(march(day))) fails _
    expect is_refused == not model.entries_on(player, day).is_empty()
  } else {
    model.entries.push(Entry { bought: buy(client, march(day), "Treat"), buyer: player })
  }

  model.reported.add((player, day))
}

// Tries every move that the model refuses, and then makes one of those that it allows.
fn decide(edit model: Model, client: TestClient, player: Int, at: Int, choice: Int) {
  entry = copy model.entries[at]
  offered = entry.bought.listed_for(client).actions
  allowed = Move.all.filter(move => model.allows(player, move, entry))
  for move in Move.all {
    expect offered.has(button_for(move)) == allowed.has(move)
    if not allowed.has(move) { expect send(client, move, entry.bought) == 403 }
  }

  if allowed.is_empty() { return }
  move = allowed[choice % allowed.size]
  expect send(client, move, entry.bought) == 200
  model.apply(player, move, at)
}

test "the server agrees with a plain model of the rules" with scenarios {
  set_time_limit(2m)
  var rng = random.new(each(0..12))
  play(() => {
    (ann, bo) = ann_and_bo()
    players = [ann, bo]
    skip_days(last_day - 1)
    var model = Model {}
    for _ in 0..70 {
      player = rng.below(2)
      client = players[player]
      if model.entries.is_empty() or rng.below(5) == 0 {
        report(edit model, client, player, 1 + rng.below(last_day), is_clear: rng.below(2) == 0)
      } else {
        decide(edit model, client, player, rng.below(model.entries.size), choice: rng.below(12))
      }

      score = client.send(Server.months.one(march(1).year_month())).summary.score
      expect (score.mine, score.theirs) == (model.wins(player), model.wins(1 - player))
      expect score.days_left
        == 31 - march(1).through(march(last_day)).count(it => model.counts(it.day))
      expect in_hand(client) == (model.held[player], model.held[1 - player])
    }
  })
}
