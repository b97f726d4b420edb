// The host's controls for challenges, and the list of them, on Today.
import widgets/dialog
import widgets/toasts
import ../desk
import ../rules/challenge { Length }
import ../rules/standing { Standing }
import ./challenge_card { ChallengeCard }

pub view LatestChallenge() {
  <section class="panel together">
    <h2>"A challenge for everyone"</h2>
    <p class="lead">
      "One pair's game is too short to tell visitors from light. A challenge takes the next rounds "
      "from every game until it's full, and gets a verdict of its own."
    </p>
    if desk.challenges.last() is some(latest) and latest.is_running() {
      <div>
        <button disabled={desk.is_playing} on.click={await stop(latest)}>"Stop the challenge"</button>
      </div>
      if desk.is_playing {
        <p class="note">"The challenge can be stopped once the current game is over."</p>
      }
    } else {
      <FixForm/>
    }
  </section>
  if desk.challenges.last() is some(latest) { <ChallengeCard standing={latest}/> }
}

pub view EarlierChallenges() {
  for standing in desk.challenges.reversed() key standing.number {
    if standing.number < desk.challenges.size { <ChallengeCard standing={standing}/> }
  }
}

view FixForm() {
  var planned: Length? = 200

  fn fix() {
    if not desk.fix_challenge(@planned else return) {
      toasts.show("Play has moved on in another tab, so no challenge was fixed.", kind: :warning)
    }
  }

  <form on.submit={fix()}>
    <label>"Rounds in the challenge" <input inputmode="numeric" value={edit @planned}/></label>
    <button class="primary" disabled={@planned is none or desk.is_playing}>
      "Fix the challenge"
    </button>
  </form>
  <p class="note" aria-live="polite">
    if desk.is_playing {
      "A challenge can be fixed once the current game is over."
    } else if @planned is none {
      "Choose a whole number of rounds, from 20 to 5,000."
    } else {
      "Its length can't be changed afterward."
    }
  </p>
}

pub const stop_question = "Stop this challenge early?"

fn stop(running: Standing) {
  seen = desk.today
  is_sure = await dialog.confirm(
    stop_question,
    detail: stop_warning(running),
    accept: "Stop it",
    decline: "Keep it running",
    is_destructive: true,
  )
  if is_sure and not desk.stop_challenge(seen) {
    toasts.show("Play has moved on in another tab, so nothing was stopped.", kind: :warning)
  }
}

fn stop_warning(running: Standing) -> Text {
  if running.entries.is_empty() { return "It has no rounds yet, so it will leave no trace." }
  "It stays listed, but gets no verdict, since that needs all {running.planned.with_commas()} rounds."
}
