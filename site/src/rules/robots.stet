// Simulated players, which show what each way of playing looks like on the scoreboard.
import random { Rng }
import ./chance { quantum_rate }
import ./game { Names }
import ./round { Answer, Coin, Round, must_differ }

pub table Robots | title: Str   | one: Str    | about: Str {
  guessers       | "Guessers"   | "Guesser"   | "They answer at random, and win about half."
  planners       | "Planners"   | "Planner"   | "They agreed to always say red. No plan does better."
  photons        | "Photons"    | "Photon"    | "They're entangled, and win 85% with no signal."
  whisperers     | "Whisperers" | "Whisperer" | "One secretly hears the other's coin. Will it show?"
}

pub fn Robots.names(self) -> Names { Names { left: "{@one} A", right: "{@one} B" } }

pub fn Robots.play(self, edit rng: Rng) -> Round {
  (left, right) = (flip(edit rng), flip(edit rng))
  first = if self is :planners | :whisperers { Answer.red } else { guess(edit rng) }
  (winning, losing) = if must_differ(left, right) {
    (opposite(first), first)
  } else {
    (first, opposite(first))
  }

  second: Answer = match self {
    :guessers => guess(edit rng)
    :planners => :red
    // An ordinary program can only imitate entanglement by looking at both coins.
    :photons => if rng.chance(quantum_rate) { winning } else { losing }
    :whisperers => winning
  }

  Round.of(left, right, first, second)
}

fn flip(edit rng: Rng) -> Coin {
  if rng.chance(0.5) { :heads } else { :tails }
}

fn guess(edit rng: Rng) -> Answer {
  if rng.chance(0.5) { :red } else { :blue }
}

fn opposite(color: Answer) -> Answer {
  if color == :red { :blue } else { :red }
}
