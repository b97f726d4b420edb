// The host's controls for challenges, and the list of them, on Today.
import widgets/toasts
import ../desk
import ../rules/challenge { Length }
import ./challenge_card { ChallengeCard }

pub view LatestChallenge() {
  <section class="panel together">
    <h2>"A challenge for everyone"</h2>
    <p class="lead">
      "One pair's game is too short to tell visitors from light. A challenge takes the next rounds "
      "from every game until it's full, and gets a verdict of its own."
    </p>
    if not desk.today.has_running_challenge() { <FixForm/> }
  </section>
  if desk.challenges.last() is some(latest) { <ChallengeCard standing={latest}/> }
}

pub view EarlierChallenges() {
  for standing in desk.challenges.reversed() key standing.number {
    if standing.number < desk.challenges.size { <ChallengeCard standing={standing}/> }
  }
}

view FixForm() {
  var planned: Length? = 200

  fn fix() {
    if not desk.fix_challenge(@planned else return) {
      toasts.show("Play has moved on in another tab, so no challenge was fixed.", kind: :warning)
    }
  }

  <form on.submit={fix()}>
    <label>"Rounds in the challenge" <input inputmode="numeric" value={edit @planned}/></label>
    <button class="primary" disabled={@planned is none or desk.is_playing}>
      "Fix the challenge"
    </button>
  </form>
  <p class="note" aria-live="polite">
    if desk.is_playing {
      "A challenge can be fixed once the current game is over."
    } else if @planned is none {
      "Choose a whole number of rounds, from 20 to 5,000."
    } else {
      "Its length can't be changed afterward."
    }
  </p>
}
