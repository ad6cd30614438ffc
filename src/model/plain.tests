// A plain model of the rules in SPEC.md, README.md and NOTES.md, which shares no code with the
// server. Ann is player 0 and Bo is player 1.
import time { Date, YearMonth }
import ../../share/scoring { Ending, Outcome, Risk, Score }
import ../../share/terms { Terms }
import ../calendar { date, march }
import ../invitations { usual_terms }
import ../purchases { Bought, Effect }

pub table Place | zone: Str            | winter_hours: Int {
  utc           | "UTC"                | 0
  berlin        | "Europe/Berlin"      | 1
  honolulu      | "Pacific/Honolulu"   | -10
  kiritimati    | "Pacific/Kiritimati" | 14
}

pub fn Place.date_at(self, now: Moment) -> Date {
  is_summer = march(28).start_of_day() + 1h <= now < date("2027-10-31").start_of_day() + 1h
  time.date(now + 1h * (@winter_hours + Int(self is :berlin and is_summer)))
}

pub fn Place.terms(self) -> Terms { Terms { ..usual_terms, zone: @zone } }

pub fn plus(day: Date, count: Int) -> Date { day.plus_days(count) else panic("that's a date") }

pub type Decision = correct | take_back | ask | withdraw | grant | decline | spend_pass

pub data Entry {
  bought: Bought,
  buyer: Int,
  was_asked: Bool = false,
  was_declined: Bool = false,
  is_waiting: Bool = false,
  is_excused: Bool = false,
}

// A player saved these terms, which may be the same as before.
pub data Saving { player: Int, at: Moment, day: Date, was: Terms, now: Terms }

pub data Model {
  place: Place,
  savings: List<Saving> = [],
  now: Moment,
  started: Date,
  reported: Set<(Int, Date)> = Set(),  // player and day
  entries: List<Entry> = [],
  held: List<Int> = [0, 0],
  carried: List<Int> = [0, 0],  // how many of those are from an earlier month
}

pub fn Model.today(self) -> Date { @place.date_at(@now) }

// A day closes when the 4th of a later month comes.
pub fn Model.has_closed(self, day: Date) -> Bool {
  day.through(@today()).any(later => later.day == 4 and later.month != day.month)
}

pub fn Model.is_open(self, day: Date) -> Bool {
  @started <= day <= @today() and not @has_closed(day)
}

pub fn Model.entries_on(self, player: Int, day: Date) -> List<Entry> {
  @entries.filter(entry => entry.buyer == player and entry.bought.date == day)
}

fn Model.counts(self, day: Date) -> Bool { @reported.has((0, day)) and @reported.has((1, day)) }

pub fn Model.is_clear(self, player: Int, day: Date) -> Bool {
  @reported.has((player, day)) and @entries_on(player, day).all(entry => entry.is_excused)
}

fn Model.wins(self, player: Int, day: Date) -> Bool {
  @counts(day) and @is_clear(player, day) and not @is_clear(1 - player, day)
}

fn Model.outcome(self, player: Int, day: Date) -> Outcome {
  if not @counts(day) { return :not_counted }
  if @wins(player, day) { return :i_won }
  if @wins(1 - player, day) { return :partner_won }
  if @is_clear(player, day) { :both_clear } else { :both_spent }
}

// Excuses the purchase in a copy, to see what that would do.
pub fn Model.effect(self, player: Int, at: Int) -> Effect? {
  Entry { bought, buyer, is_excused, .. } = @entries[at]
  if is_excused { return none }
  var excused = copy self
  excused.entries[at].is_excused = true
  if not excused.is_clear(buyer, bought.date) { return :not_enough }
  if not @counts(bought.date) { return :clears_buyer }
  :changes(@outcome(player, bought.date), excused.outcome(player, bought.date))
}

// Newest first.
pub fn Model.months(self) -> List<YearMonth> {
  firsts = @started.through(@today()).filter(day => day == @started or day.day == 1)
  firsts.reversed().map(day => day.year_month())
}

pub fn Model.days_of(self, month: YearMonth) -> List<Date> {
  @started.through(plus(@today(), 31)).filter(day => day.year_month() == month)
}

pub fn Model.score(self, player: Int, month: YearMonth) -> Score {
  played = @days_of(month)
  Score {
    mine: played.count(day => @wins(player, day)),
    theirs: played.count(day => @wins(1 - player, day)),
    drawn: played.count(day => @counts(day) and @is_clear(0, day) == @is_clear(1, day)),
    days_left: played.count(day => not @counts(day)),
  }
}

pub fn Model.withheld(self, player: Int, month: YearMonth) -> Int {
  @days_of(month).count(day => not @reported.has((player, day)) and @is_clear(1 - player, day))
}

// A winner has to be ahead even if each day that they withheld goes to the other.
pub fn Model.ending(self, player: Int, month: YearMonth) -> Ending {
  Score { mine, theirs, .. } = @score(player, month)
  if mine > theirs + @withheld(player, month) { return :won(:me) }
  if theirs > mine + @withheld(1 - player, month) { return :won(:partner) }
  if mine == theirs { :tie } else { :no_winner }
}

// A leader is warned if their lead is no larger than the days that they haven't reported.
pub fn Model.risk(self, player: Int, month: YearMonth) -> Risk? {
  Score { mine, theirs, .. } = @score(player, month)
  unreported = @days_of(month).count(day => not @reported.has((player, day)))
  if mine <= theirs or mine - theirs > unreported { return none }
  if @ending(player, month) is :no_winner { :spoiled } else { :at_risk(unreported) }
}

pub fn Model.terms(self) -> Terms { @savings.last()?.now else @place.terms() }

pub fn Model.terms_of(self, month: YearMonth) -> Terms {
  @savings.last_where(it => it.day <= month.last_day())?.now else usual_terms
}

// The stake, the currency and the time zone.
fn in_words(terms: Terms) -> List<Text> {
  [if terms.stake == "" { "pride" } else { "“{terms.stake}”" }, terms.currency.label, terms.zone]
}

pub fn Model.notices(self, player: Int) -> List<Text> {
  var lines = List<Text>()
  for i, term in ["stake", "currency", "time zone"] {
    latest = @savings.last_where(it => in_words(it.was)[i] != in_words(it.now)[i]) else continue
    if latest.player == player or @now - latest.at >= 24h * 7 { continue }
    (name, from, to) = (["Ann", "Bo"][latest.player], in_words(latest.was), in_words(latest.now))
    lines.push("{name} changed the {term} from {from[i]} to {to[i]}.")
  }

  lines
}

// What the player is told of this month's stake, if it isn't the one that the month began with.
pub fn Model.stake_lines(self, player: Int, month: YearMonth) -> List<Text> {
  first = in_words(@savings.last_where(it => it.day < month.first_day())?.now else usual_terms)[0]
  if first == in_words(@terms_of(month))[0] { return [] }
  last = @savings.last_where(it => it.day <= month.last_day() and it.was.stake != it.now.stake)
    else panic("someone changed it")
  (who, name) = (
    if last.player == player { "You" } else { ["Ann", "Bo"][last.player] },
    time.month_names[month.month - 1],
  )
  [
    "{name} began with {first}. {who} last changed the stake on {name.first_bytes(3)} {last.day.day}.",
  ]
}

pub fn Model.longest_run(self, player: Int, month: YearMonth) -> Int {
  marks = @days_of(month).map(day => if @is_clear(player, day) { "c" } else { "." }).join("")
  marks.split('.').list().map(run => Int(run.size)).max() else 0
}

// Whether whoever is behind would still lose if they won every day that hasn't counted.
pub fn Model.is_out_of_reach(self, month: YearMonth) -> Bool {
  played = @days_of(month)
  [0, 1].any(behind => {
    at_best = played.count(day => @wins(behind, day) or not @counts(day))
    at_best < played.count(day => @wins(1 - behind, day))
  })
}

pub fn Model.allows(self, player: Int, decision: Decision, entry: Entry) -> Bool {
  is_own = entry.buyer == player and not entry.is_excused
  @is_open(entry.bought.date) and match decision {
    :correct => is_own and not entry.is_waiting and not entry.was_declined
    :ask => is_own and not entry.is_waiting
    :take_back => is_own and not entry.was_asked and not @counts(entry.bought.date)
    :withdraw => is_own and entry.is_waiting
    :grant | :decline => entry.buyer != player and entry.is_waiting
    :spend_pass => is_own and @held[player] > 0
  }
}

pub fn Model.apply(edit self, player: Int, decision: Decision, at: Int) {
  if decision is :correct { return }
  if decision is :take_back {
    day = @entries.remove(at).bought.date
    if @entries_on(player, day).is_empty() { _ = @reported.swap_remove((player, day)) }
    return
  }

  edit entry = @entries[at]
  entry.was_asked = true
  if decision is :decline { entry.was_declined = true }
  entry.is_waiting = decision is :ask
  entry.is_excused = decision is :grant | :spend_pass
  if decision is :grant { @held[player] += 1 }
  if decision is :spend_pass {
    @held[player] -= 1
    @carried[player] = max(0, @carried[player] - 1)
  }
}

// A purchase can leave its day if it could be corrected, unless that day counts.
pub fn Model.may_leave_day(self, player: Int, entry: Entry) -> Bool {
  @allows(player, :correct, entry) and not @counts(entry.bought.date)
}

// The ids of the purchases on which the player could make one of these decisions.
pub fn Model.ids_for(self, player: Int, decisions: [Decision]) -> List<Text> {
  entries = @entries.filter(entry => decisions.any(decision => @allows(player, decision, entry)))
  entries.map(entry => entry.bought.id).sorted()
}
