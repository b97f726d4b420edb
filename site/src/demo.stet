// A simulated game. It's never saved, so it can't get mixed up with the visitors' games.
import random
import ./nav
import ./rules/game { Game }
import ./rules/robots { Robots }

const rounds = 100

pub data Demo { robots: Robots, game: Game }

pub var current: Demo? = none

pub action watch(robots: Robots) {
  restart if running

  var rng = random.new(Random.below(1_000_000_000))
  var game = Game(robots.names(), rounds)
  @current = Demo { robots, game }
  nav.scroll_to_top()
  for played in 0..rounds {
    // The first few rounds are slow enough to follow.
    await sleep(Duration.from_ms(max(100, 700 - 90 * played)))
    game.play(robots.play(edit rng))
    @current = Demo { robots, game }
  }
}

pub fn close() {
  watch.stop()
  @current = none
}
