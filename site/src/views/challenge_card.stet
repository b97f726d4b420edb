// How one challenge stands. This has no controls of its own, so the crowd's screen can draw it too.
import ../rules/chance { Share }
import ../rules/game { Score }
import ../rules/standing { Standing }
import ../rules/tally { Tally }
import ../rules/verdict
import ../words
import ./headlines
import ./hints
import ./ladder { Ladder }
import ./lights
import ./score { Totals }

pub view ChallengeCard(standing: Standing) {
  live doubts = hints.doubts(Tally.of(standing.entries), :every_pair)

  <section
    class="stage dark challenge"
    aria-label="Challenge {standing.number}"
    data-finding={standing.verdict()?.name}
  >
    <Progress standing={standing}/>
    <div class="words" role="status">
      <h3>{headlines.of_challenge(standing)}</h3>
      <p class="reason">{reason(standing)}</p>
    </div>
    <Scores label="Everyone together" score={standing.score()}/>
    <div class="cautions">
      for doubt in @doubts { <p class="caution">{doubt}</p> }
      if not @doubts.is_empty() and not standing.is_full() {
        <p class="note">
          "That's a running check. Made after every round, it suspects honest players more often."
        </p>
      }
      if standing.corrections() > 0 {
        <p class="caution">{words.corrected(standing.wins_as_first_entered())}</p>
      }
    </div>
  </section>
}

// What the crowd sees in a challenge's place, when there's none.
pub view DayCard(score: Score) {
  <section class="stage dark challenge">
    <div class="progress"><h2>"The day so far"</h2></div>
    <div class="words" role="status">
      <h3>"{score.wins.with_noun("win")} of {score.played().with_noun("round")}"</h3>
      <p class="reason">{words.no_verdict_for_day}</p>
    </div>
    <Scores label="Everyone today" score={score}/>
  </section>
}

pub view Progress(standing: Standing) {
  live score = standing.score()
  live played = Share { hits: @score.played(), tries: standing.planned }

  <div class="progress">
    <h2>"Challenge {standing.number}"</h2>
    <p>"{words.out_of(@played)} rounds"</p>
    <div class="meter" aria-hidden="true">
      <span class="won" style.width="{100.0 * F64(@score.wins) / F64(standing.planned)}%"></span>
      <span class="lost" style.width="{100.0 * F64(@score.losses) / F64(standing.planned)}%"></span>
    </div>
  </div>
}

// Wins and losses, and their rate beside three in four and the lab's.
view Scores(label: Str, score: Score) {
  <div class="scores">
    <Totals score={score}/>
    <div class="rates">
      <Ladder
        rungs={[ladder.measured(label, score.share_won(), :players)]}
        benchmarks={[lights.lab_or_perfect, ladder.ordinary]}
      />
    </div>
  </div>
}

fn reason(standing: Standing) -> Text {
  (score, planned) = (standing.score(), standing.planned.with_commas())
  if standing.is_stopped { return "Anyone can look lucky by choosing when to stop." }
  if score.played() == 0 {
    return "The next {planned} rounds count, whoever plays them."
  }

  by_luck = words.odds(verdict.ordinary_chance(score.wins, score.played()))
  odds = "The best ordinary strategy does at least this well {by_luck}."
  if standing.is_full() {
    "The {planned} rounds were fixed beforehand. {odds}"
  } else {
    "{odds} That's a running figure, and only round {planned} gives a verdict."
  }
}
