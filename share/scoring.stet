// Who wins a day, and who is ahead. Everything here is from the side of whoever is looking.

pub type Side = me | partner

pub fn Side.other(self) -> Side {
  claim result != self

  if self is :me { :partner } else { :me }
}

// One partner's day. Someone whose purchases have all been excused is clear.
pub type Standing = unreported | clear | spent

pub type Outcome = not_counted | i_won | partner_won | both_clear | both_spent

pub table outcome(mine: Standing, theirs: Standing) -> Outcome {
  :unreported | _           => :not_counted
  _           | :unreported => :not_counted
  :clear      | :spent      => :i_won
  :spent      | :clear      => :partner_won
  :clear      | :clear      => :both_clear
  :spent      | :spent      => :both_spent
}

pub proof fn day_follows_the_rules(mine: Standing, theirs: Standing) {
  // A day counts only after both partners have reported it.
  claim (outcome(mine, theirs) != :not_counted) == (mine != :unreported and theirs != :unreported)

  // It's won by whoever alone stayed clear.
  claim (outcome(mine, theirs) == :i_won) == (mine == :clear and theirs == :spent)

  // The two partners are never shown different winners.
  claim (outcome(mine, theirs) == :partner_won) == (outcome(theirs, mine) == :i_won)
}

// A day that has passed is still one of the days left until both partners have reported it.
pub data Score { mine: Size, theirs: Size, drawn: Size, days_left: Size }

pub fn Score.of(days: [Outcome]) -> Score {
  // No day is left out, or counted twice.
  claim result.mine + result.theirs + result.drawn + result.days_left == days.size

  Score {
    mine: days.count(day => day == :i_won),
    theirs: days.count(day => day == :partner_won),
    drawn: days.count(day => day is :both_clear | :both_spent),
    days_left: days.count(day => day == :not_counted),
  }
}

pub fn Score.leader(self) -> Side? {
  claim (result == some(:me)) == (@mine > @theirs)
  claim (result == some(:partner)) == (@theirs > @mine)

  if @mine > @theirs { :me } else if @theirs > @mine { :partner } else { none }
}

pub fn Score.lead(self) -> Int {
  claim result == max(@mine, @theirs) - min(@mine, @theirs)

  (Int(@mine) - @theirs).abs()
}

pub fn Score.has_outgrown_days_left(self) -> Bool {
  // It's announced as soon as the one behind couldn't draw level by winning every day that's left.
  claim result == (@theirs + @days_left < @mine or @mine + @days_left < @theirs)

  @lead() > @days_left
}

// Whether `later` differs from `days` only on days that hadn't counted yet.
spec fn plays_on(days: [Outcome], later: [Outcome]) -> Bool {
  later.size == days.size
    and every i in 0..days.size { days[i] == :not_counted or later[i] == days[i] }
}

// Nobody is told that they're out of reach and then caught, however the days left turn out. Only an
// excuse or a late purchase, on a day that has counted, could change that.
pub proof fn outgrown_lead_is_never_caught(days: [Outcome], later: [Outcome]) {
  require plays_on(days, later)
  claim if Score.of(days).has_outgrown_days_left() {
    Score.of(later).leader() == Score.of(days).leader()
  }

  wins_come_from_days_left(days, later)
}

proof fn wins_come_from_days_left(days: [Outcome], later: [Outcome]) {
  require plays_on(days, later)

  spec (was, now) = (Score.of(days), Score.of(later))
  claim was.mine <= now.mine <= was.mine + was.days_left
  claim was.theirs <= now.theirs <= was.theirs + was.days_left

  if days.size > 0 { wins_come_from_days_left(days[1..], later[1..]) }
}

// ## A month's result

// How one day stands for both partners.
pub data Standings { mine: Standing, theirs: Standing }

spec fn Standings.of_side(self, side: Side) -> Standing {
  if side is :me { @mine } else { @theirs }
}

// How many days each partner hasn't reported, of those on which the other is clear.
pub data Withheld { mine: Size, theirs: Size }

pub fn Withheld.of(days: [Standings]) -> Withheld {
  Withheld {
    mine: days.count(day => day.mine == :unreported and day.theirs == :clear),
    theirs: days.count(day => day.theirs == :unreported and day.mine == :clear),
  }
}

pub fn Withheld.of_side(self, side: Side) -> Size {
  if side is :me { @mine } else { @theirs }
}

// The counts that a month's result and its leader's warning both come from. `unreported` is the
// days that I haven't reported.
pub data Tally { score: Score, withheld: Withheld, unreported: Size }

pub fn Tally.of(days: [Standings]) -> Tally {
  Tally {
    score: Score.of(days.map(day => outcome(day.mine, day.theirs))),
    withheld: Withheld.of(days),
    unreported: days.count(day => day.mine == :unreported),
  }
}

pub type Ending = won(Side) | tie | no_winner

// How the month ends, if it closes as it is.
pub fn Tally.ending(self) -> Ending {
  leader = @score.leader() else return :tie
  if @score.lead() > @withheld.of_side(leader) { :won(leader) } else { :no_winner }
}

pub proof fn ending_follows_the_rules(days: [Standings]) {
  spec ending = Tally.of(days).ending()
  claim (ending == :tie) == (margin(days, :me) == 0)
  claim every side: Side {
    (ending == :won(side)) == (margin(days, side) > Withheld.of(days).of_side(side))
  }
}

// The days that this side has won, less those that they've lost.
spec fn margin(days: [Standings], side: Side) -> Int {
  mine = days.count(day => day.mine == :clear and day.theirs == :spent)
  theirs = days.count(day => day.mine == :spent and day.theirs == :clear)
  if side is :me { mine - theirs } else { theirs - mine }
}

// Whether `told` differs from `days` only by reports that this side hadn't made.
spec fn owns_up(days: [Standings], told: [Standings], side: Side) -> Bool {
  told.size == days.size and every i in 0..days.size {
    told[i] == days[i]
      or (side is :me and days[i].mine is :unreported and told[i].theirs == days[i].theirs)
      or (side is :partner and days[i].theirs is :unreported and told[i].mine == days[i].mine)
  }
}

// A winner would still be ahead, whatever they did on the days that they didn't report.
pub proof fn silence_never_wins(days: [Standings], told: [Standings], side: Side) {
  require owns_up(days, told, side)
  claim if Tally.of(days).ending() == :won(side) { margin(told, side) > 0 }

  only_withheld_days_cost(days, told, side)
}

proof fn only_withheld_days_cost(days: [Standings], told: [Standings], side: Side) {
  require owns_up(days, told, side)
  claim margin(told, side) >= margin(days, side) - Withheld.of(days).of_side(side)

  if days.size > 0 { only_withheld_days_cost(days[1..], told[1..], side) }
}

// A leader who reported every day wins, whatever their partner left out.
pub proof fn full_report_keeps_a_win(days: [Standings], side: Side) {
  require every day in days { day.of_side(side) is not :unreported }
  claim if margin(days, side) > 0 { Tally.of(days).ending() == :won(side) }
}

// The day as it would stand if this side had spent, unless they've reported it.
spec fn at_worst(day: Standings, side: Side) -> Standings {
  if day.of_side(side) is not :unreported { return day }
  if side is :me { Standings { ..day, mine: :spent } } else { Standings { ..day, theirs: :spent } }
}

// No day is held against a partner unless they could have lost it.
pub proof fn withheld_days_could_all_be_lost(days: [Standings], side: Side) {
  claim Withheld.of(days).of_side(side)
    == margin(days, side) - margin(days.map(day => at_worst(day, side)), side)

  if days.size > 0 { withheld_days_could_all_be_lost(days[1..], side) }
}

// ## Warning the leader

// What the days that I haven't reported do to my lead. Whoever isn't ahead has none.
pub type Risk =
  | spoiled                    // The month would close with no winner.
  | at_risk(unreported: Size)  // It would if my partner were clear on all of those days.

pub fn Tally.risk(self) -> Risk? {
  if @score.leader() != some(:me) or @score.lead() > @unreported { return none }
  if @ending() is :no_winner { :spoiled } else { :at_risk(@unreported) }
}

pub proof fn risk_follows_the_rules(days: [Standings]) {
  spec (ending, risk) = (Tally.of(days).ending(), Tally.of(days).risk())
  claim (risk == some(:spoiled)) == (margin(days, :me) > 0 and ending == :no_winner)
  claim (risk is not none) == (0 < margin(days, :me) <= days.count(day => day.mine == :unreported))
  claim if risk is some(:at_risk(count)) { count == days.count(day => day.mine == :unreported) }
}

// Whether `later` differs from `days` only by what my partner does with days that I haven't
// reported.
spec fn keeps_my_silence(days: [Standings], later: [Standings]) -> Bool {
  later.size == days.size and every i in 0..days.size {
    later[i] == days[i] or (days[i].mine is :unreported and later[i].mine is :unreported)
  }
}

// If I lead and haven't been warned, I win, whatever my partner does with the days that I haven't
// reported.
pub proof fn unwarned_leader_wins(days: [Standings], later: [Standings]) {
  require keeps_my_silence(days, later)
  claim if margin(days, :me) > 0 and Tally.of(days).risk() is none {
    Tally.of(later).ending() == :won(:me)
  }

  risk_follows_the_rules(days)
  ending_follows_the_rules(later)
  silent_days_never_count(days, later)
}

proof fn silent_days_never_count(days: [Standings], later: [Standings]) {
  require keeps_my_silence(days, later)
  claim margin(later, :me) == margin(days, :me)
  claim Withheld.of(later).mine <= days.count(day => day.mine == :unreported)

  if days.size > 0 { silent_days_never_count(days[1..], later[1..]) }
}
