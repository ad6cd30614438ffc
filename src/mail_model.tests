// Plays random games over a month's end, and compares the mail that comes with a plain model of the
// rules for mail in NOTES.md, which shares no code with the server. Mail always works here.
import random
import time { Date }
import server/scenarios { TestClient, checkpoint, kill, move_clock, start, wait }
import ../share/mail_choices { MailChoices }
import ../share/terms { Terms }
import ./calendar { date, march }
import ./couples { ann_and_bo, change_to }
import ./days { stay_clear }
import ./excuses { ask_about, say_no, say_yes, withdraw_request }
import ./invitations { usual_terms }
import ./main { play }
import ./outbox { Inboxes, skip_to }
import ./purchases { Bought, buy }
import ./subscriptions { set_mail }

const names: List<Text> = ["Ann", "Bo"]
const zones: List<(Text, Int)> = [("UTC", 0), ("Asia/Tokyo", 9), ("Pacific/Honolulu", -10)]

// `asked_at` is none once the request has had its chance of a mail.
data Entry {
  bought: Bought,
  buyer: Int,
  is_waiting: Bool = false,
  is_excused: Bool = false,
  was_answered: Bool = false,
  asked_at: Moment? = none,
}

type Model {
  now: Moment,
  offset: Int = 0,
  choices: List<MailChoices> =
    List.filled(2, MailChoices { reminders: true, requests: true, results: true, hour: 20 }),
  reported: Set<(Int, Date)> = Set(),
  entries: List<Entry> = [],
  checked: Set<(Int, Date)> = Set(),
  told: Set<(Text, Date)> = Set(),
  has_result: Set<Int> = Set(),
  expected: List<Text> = [],
}

fn Model.local(self) -> Moment { @now + 1h * @offset }

fn Model.today(self) -> Date { time.date(@local()) }

fn Model.open_days(self) -> List<Date> {
  (if @today() < date("2027-04-04") { march(30) } else { date("2027-04-01") }).through(@today())
}

fn Model.send(edit self, to: Int, subject: Str) { @expected.push("{names[to]}: {subject}") }

fn Model.check_hour(edit self, me: Int) {
  (mine, today) = (copy @choices[me], @today())
  if mine.reminders
      and time.time_of_day(@local()).hour >= mine.hour
      and not @checked.has((me, today)) {
    @checked.add((me, today))
    owed = @open_days().count(day => not @reported.has((me, day)))
    waiting =
      @entries.count(it => it.buyer != me and it.is_waiting and @open_days().has(it.bought.date))
    var parts = List<Text>()
    if owed > 0 { parts.push("{owed.with_noun("day", "days")} to report") }
    if waiting > 0 {
      parts.push("{waiting.with_noun("request", "requests")} to answer")
    }

    if not parts.is_empty() { @send(me, "You have {parts.join(" and ")}") }
  }

  from = date("2027-04-04").start_of_day() + 1h * mine.hour
  if mine.results and @local() >= from and today <= date("2027-04-07") and not @has_result.has(me) {
    @has_result.add(me)
    @send(me, "The result for March 2027")
  }
}

fn Model.check_request(edit self, at: Int) {
  entry = copy @entries[at]
  if entry.asked_at is not some(asked_at) or @now < asked_at + 10m { return }
  @entries[at].asked_at = none
  partner = 1 - entry.buyer
  occasion: (Text, Date) = (entry.bought.id, @today())
  is_needed = entry.is_waiting and @open_days().has(entry.bought.date)
  if is_needed and @choices[partner].requests and not @told.has(occasion) {
    @told.add(occasion)
    @send(partner, "{names[entry.buyer]} asks you to excuse a purchase")
  }
}

fn decide(edit model: Model, players: [TestClient], at: Int, choice: Int) {
  entry = copy model.entries[at]
  if entry.is_excused or not model.open_days().has(entry.bought.date) { return }
  (buyer, partner) = (players[entry.buyer], players[1 - entry.buyer])
  model.entries[at].is_waiting = not entry.is_waiting
  if not entry.is_waiting {
    ask_about(buyer, entry.bought, "Secret plea")
    model.entries[at].asked_at = model.now
    return
  }

  if choice < 2 { return withdraw_request(buyer, entry.bought) }

  is_granted = choice == 2
  model.entries[at].is_excused = is_granted
  model.entries[at].was_answered = true
  if is_granted {
    say_yes(partner, entry.bought, "Secret reply")
  } else {
    say_no(partner, entry.bought, "Secret reply")
  }

  if model.choices[entry.buyer].requests {
    model.send(
      entry.buyer,
      "{names[1 - entry.buyer]} {if is_granted { "granted" } else { "declined" }} your request",
    )
  }
}

// This sends no mail, but changes what a reminder lists.
fn move_purchase(edit model: Model, players: [TestClient], at: Int, to: Date) {
  Entry { bought, buyer, is_waiting, was_answered, .. } = copy model.entries[at]
  from = bought.date
  is_fixed = is_waiting or was_answered or model.reported.has((1 - buyer, from))
  if is_fixed or to == from or not model.open_days().has(from) { return }
  model.entries[at].bought = bought.move_to(players[buyer], to)
  model.reported.add((buyer, to))
  if not model.entries.any(it => it.buyer == buyer and it.bought.date == from) {
    _ = model.reported.swap_remove((buyer, from))
  }
}

fn take_step(edit model: Model, players: [TestClient], edit rng: random.Rng) {
  (me, roll, open_days) = (rng.below(2), rng.below(24), model.open_days())
  day = open_days[rng.below(open_days.size)]
  if roll < 3 {
    (reminders, requests, results) = (rng.below(4) > 0, rng.below(4) > 0, rng.below(2) > 0)
    model.choices[me] = MailChoices { reminders, requests, results, hour: rng.below(24) }
    set_mail(players[me], model.choices[me])
  } else if roll < 5 {
    (zone, offset) = zones[rng.below(zones.size)]
    is_same_date = time.date(model.now + 1h * offset) == model.today()
    if not is_same_date or model.today().day <= 3 { return }
    change_to(players[me], Terms { ..usual_terms, zone })
    model.offset = offset
  } else if roll < 6 {
    kill()
    start([])
  } else if roll < 7 or model.entries.is_empty() {
    model.entries.push(Entry { bought: buy(players[me], day, "Secret ring", 123.45), buyer: me })
    model.reported.add((me, day))
  } else if roll < 10 {
    if not model.reported.has((me, day)) { stay_clear(players[me], day) }
    model.reported.add((me, day))
  } else {
    at = model.entries.size - 1 - rng.below(min(3, model.entries.size))
    if roll < 20 {
      decide(edit model, players, at, choice: rng.below(6))
    } else {
      move_purchase(edit model, players, at, day)
    }
  }
}

test "the mail agrees with a plain model, and gives away no purchase" with scenarios {
  set_time_limit(3m)
  var rng = random.new(each(0..8))
  play(() => {
    skip_to("03-30 09:00")
    (ann, bo) = ann_and_bo()
    (players, since) = ([ann, bo], checkpoint())
    var model = Model { now: march(30).start_of_day() + 9h }, mail = Inboxes()
    while model.today() < date("2027-04-09") {
      // Each step has a minute to itself, and none comes just ten minutes after another.
      passes_time = rng.below(3) == 0
      model.now += if passes_time { 3m * (1 + rng.below(150)) } else { 3m }
      move_clock(Duration.from_ms(model.now.ms() - checkpoint().at))
      for takes_step in [false, true] {
        if takes_step { take_step(edit model, players, edit rng) }
        wait(3s)
        for me in 0..2 { model.check_hour(me) }
        for at in 0..model.entries.size { model.check_request(at) }
        expect mail.unread().map(it => "{it.to}: {it.subject}").sorted() == model.expected.sorted()
        model.expected = []
      }
    }

    expect model.told.size > 0 and since.places_reached("excuse a purchase") != []
    expect since.places_reached("Secret") == [] and since.places_reached("123.45") == []
  })
}
