import ./checks
import ./tally { Tally }

test "each pair wins as often as the page says, and only the whisperers signal" {
  (robots, rate) = each(
    (Robots.guessers, 0.5),
    (Robots.planners, 0.75),
    (Robots.photons, 0.854),
    (Robots.whisperers, 1.0),
  )
  var rng = random.new(1), tally = Tally()
  for _ in 0..40_000 { tally.add(robots.play(edit rng), 1) }
  expect (F64(tally.wins()) / 40_000.0 - rate).abs() < 0.01
  expect (checks.signaling(tally) is :hint(_)) == (robots == :whisperers)
}
