// A month's score, the passes in hand, and what that means.
import icons { Icon }
import ../../share/scoring { Score, Side }
import ../../src/couples { Match }
import ../../src/months { Summary }
import ./day_card { Initials }
import ./verdict
import ./words

pub view Scoreboard(summary: Summary, contest: Match) {
  live score = summary.score
  live is_decided =
    summary.ending is :won(_) and (summary.is_closed or @score.has_outgrown_days_left())

  <div class="scoreboard dark">
    <div class="sides">
      <Player side={:me} contest={contest} shows_passes={not summary.is_closed}/>
      <p
        class="score number"
        role="img"
        aria-label="You {@score.mine}, {contest.partner_name} {@score.theirs}"
      >
        <span class="me">"{@score.mine}"</span>
        <span class="dash">"–"</span>
        <span class="partner">"{@score.theirs}"</span>
      </p>
      <Player side={:partner} contest={contest} shows_passes={not summary.is_closed}/>
    </div>
    <DayBar score={@score}/>
    <div class="verdict" role="status">
      <h2>
        if @is_decided { <Icon name={icons.trophy}/> }
        {verdict.headline(summary, contest)}
      </h2>
      <p>{verdict.detail(summary, contest)}</p>
    </div>
  </div>
}

view Player(side: Side, contest: Match, shows_passes: Bool) {
  live passes = verdict.passes_of(side, contest)

  <div class="player {side.name}">
    <Initials side={side} contest={contest}/>
    <strong>{words.name_of(side, contest)}</strong>
    if shows_passes {
      <span class="passes" class.none={@passes == 0}>
        <Icon name={icons.ticket}/>{words.passes(@passes)}
      </span>
    }
  </div>
}

// A tick for each day. The two partners' wins push in from either end.
view DayBar(score: Score) {
  <div class="bar" aria-hidden="true">
    for i in 0..score.mine { <i class="me"></i> }
    for i in 0..score.drawn { <i class="drawn"></i> }
    for i in 0..score.days_left { <i class="left"></i> }
    for i in 0..score.theirs { <i class="partner"></i> }
  </div>
}
