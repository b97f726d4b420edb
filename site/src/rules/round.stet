// One round of the game, and the rule that decides it.
import json { Json }

pub table Coin | label: Str | letter: Str {
  heads        | "Heads"    | "H"
  tails        | "Tails"    | "T"
}

pub table Answer | label: Str {
  red            | "Red"
  blue           | "Blue"
  missing        | "No answer"
}

pub type Seat = left | right

pub fn Seat.other(self) -> Seat {
  claim result != self

  if self == :left { :right } else { :left }
}

// What the host has tapped in for one player. A part that hasn't been tapped is none.
pub data Side { coin: Coin? = none, answer: Answer? = none }

pub data Round { left: Side = Side {}, right: Side = Side {} }
pub Round is Json

pub type Tap = coin(Seat, Coin) | answer(Seat, Answer)

pub fn Round.of(left_coin: Coin, right_coin: Coin, left: Answer, right: Answer) -> Round {
  claim result.left.coin == some(left_coin) and result.left.answer == some(left)
  claim result.right.coin == some(right_coin) and result.right.answer == some(right)

  Round {
    left: Side { coin: left_coin, answer: left },
    right: Side { coin: right_coin, answer: right },
  }
}

pub fn Round.side(self, seat: Seat) -> Side {
  claim if seat == :right { result == @right } else { result == @left }

  if seat == :left { @left } else { @right }
}

pub fn Round.has_coins(self, left: Coin, right: Coin) -> Bool {
  @left.coin == some(left) and @right.coin == some(right)
}

pub fn Round.with_tap(self, tap: Tap) -> Round {
  // A tap sets the one part that it names, and leaves the other three alone.
  claim match tap {
    :coin(seat, coin) => result.side(seat) == Side { coin, answer: @side(seat).answer }
      and result.side(seat.other()) == @side(seat.other())
    :answer(seat, answer) => result.side(seat) == Side { coin: @side(seat).coin, answer }
      and result.side(seat.other()) == @side(seat.other())
  }

  match tap {
    :coin(:left, coin) => Round { ..self, left: Side { ..@left, coin } }
    :coin(:right, coin) => Round { ..self, right: Side { ..@right, coin } }
    :answer(:left, answer) => Round { ..self, left: Side { ..@left, answer } }
    :answer(:right, answer) => Round { ..self, right: Side { ..@right, answer } }
  }
}

pub fn Side.is_complete(self) -> Bool {
  claim result == (@coin is not none and (@answer == some(:red) or @answer == some(:blue)))

  @coin is not none and @answer is some(answer) and answer != :missing
}

pub fn Round.is_complete(self) -> Bool {
  claim result == every seat: Seat { @side(seat).is_complete() }

  @left.is_complete() and @right.is_complete()
}

// Whether the host has tapped in enough to settle the round. One missing answer settles it.
pub fn Round.is_ready(self) -> Bool {
  claim result == (@is_complete() or any seat: Seat { @side(seat).answer == some(:missing) })

  @is_complete() or @left.answer == some(:missing) or @right.answer == some(:missing)
}

pub fn must_differ(left: Coin?, right: Coin?) -> Bool {
  left == some(:heads) and right == some(:heads)
}

pub fn Round.is_won(self) -> Bool {
  // The players win by matching, except on two heads, when they must differ.
  claim if @is_complete() {
    if @left.coin == some(:tails) or @right.coin == some(:tails) {
      result == (@left.answer == @right.answer)
    } else {
      result == (@left.answer != @right.answer)
    }
  }

  // Saying nothing never wins, even when both players do it and so "match".
  claim if @left.answer is none | some(:missing) or @right.answer is none | some(:missing) {
    not result
  }

  claim if @left.coin is none or @right.coin is none { not result }

  @is_complete() and (@left.answer != @right.answer) == must_differ(@left.coin, @right.coin)
}

// The four ways in which two coins can land.
pub const coin_pairs: List<(Coin, Coin)> = [
  (:tails, :tails),
  (:tails, :heads),
  (:heads, :tails),
  (:heads, :heads),
]

claim coin_pairs.size == 4 and every pair: (Coin, Coin) { coin_pairs.has(pair) }
