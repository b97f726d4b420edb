// Challenges as the host sees them: the controls and the list on Today, and a line on Game.
import extra/data_table/pagination { Pagination }
import widgets/dialog
import widgets/toasts
import ../desk
import ../nav
import ../rules/challenge { Length }
import ../rules/standing { Standing }
import ./challenge_card { ChallengeCard, Progress }

live running = desk.challenges.last_where(it => it.is_running())

// This goes under the stage, so that the keys don't move when a challenge fills.
pub view ChallengeNews() {
  if desk.current is not none and standing.filled_by_latest_game(desk.today) is some(number) {
    <p class="panel filled flagged" role="status">
      "Challenge {number} is full: this game has filled it. Its verdict is on Today."
    </p>
  }
  if @running is some(challenge) {
    <section class="panel"><Progress standing={challenge}/></section>
  }
}

pub view LatestChallenge() {
  <section class="panel together">
    <header>
      <h2>"A challenge for everyone"</h2>
      <a href={nav.crowd_address} target="_blank">"Open the crowd's screen in a new tab"</a>
    </header>
    <p class="lead">
      "One pair's game is too short to tell visitors from light. A challenge takes the next rounds "
      "from every game until it's full, and gets a verdict of its own."
    </p>
    if @running is some(challenge) {
      <div>
        <button disabled={desk.is_playing} on.click={await stop(challenge)}>
          "Stop the challenge"
        </button>
      </div>
      if desk.is_playing {
        <p class="note">"The challenge can be stopped once the current game is over."</p>
      }
    } else {
      <FixForm/>
    }
  </section>
  if desk.challenges.last() is some(latest) { <ChallengeCard standing={latest}/> }
}

const cards_a_page = 10

pub view EarlierChallenges() {
  var chosen = 1
  live earlier = desk.challenges.filter(it => it.number < desk.challenges.size).reversed()
  live pages = @earlier.size.ceil_div(cards_a_page)

  // Clearing the day may have taken away the page that was chosen.
  live page = if @chosen <= @pages { @chosen } else { 1 }
  live shown = @earlier[(@page - 1) * cards_a_page..min(@page * cards_a_page, @earlier.size)]

  if @pages > 0 { <h2>"Earlier challenges"</h2> }
  if @pages > 1 {
    <Pagination
      label="Earlier challenges"
      page={@page}
      page_count={@pages}
      on.change={@chosen = value}
    />
  }
  for challenge in @shown key challenge.number { <ChallengeCard standing={challenge}/> }
}

view FixForm() {
  var planned: Length? = 200

  fn fix() {
    if not desk.fix_challenge(@planned else return) {
      toasts.show("Play has moved on in another tab, so no challenge was fixed.", kind: :warning)
    }
  }

  <form on.submit={fix()}>
    <label>"Rounds in the challenge" <input inputmode="numeric" value={edit @planned}/></label>
    <button class="primary" disabled={@planned is none or desk.is_playing}>
      "Fix the challenge"
    </button>
  </form>
  <p class="note" aria-live="polite">
    if desk.is_playing {
      "A challenge can be fixed once the current game is over."
    } else if @planned is none {
      "Choose a whole number of rounds, from 20 to 5,000."
    } else {
      "Its length can't be changed afterward."
    }
  </p>
}

pub const stop_question = "Stop this challenge early?"

fn stop(challenge: Standing) {
  seen = desk.today
  is_sure = await dialog.confirm(
    stop_question,
    detail: stop_warning(challenge),
    accept: "Stop it",
    decline: "Keep it running",
    is_destructive: true,
  )
  if is_sure and not desk.stop_challenge(seen) {
    toasts.show("Play has moved on in another tab, so nothing was stopped.", kind: :warning)
  }
}

fn stop_warning(challenge: Standing) -> Text {
  if challenge.entries.is_empty() { return "It has no rounds yet, so it will leave no trace." }
  "It stays listed, but gets no verdict, since that needs all {challenge.planned.with_commas()} rounds."
}
