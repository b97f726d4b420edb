// How a paste writes its coins and answers. The cells are in lower case.
import ./round { Answer, Coin }

pub table as_coin(cell: Str) -> Coin? {
  "h" or "heads" or "1" => :heads
  "t" or "tails" or "0" => :tails
  else                  => none
}

pub table as_answer(cell: Str) -> Answer? {
  "r" or "red" or "+" or "+1" or "1"  => :red
  "b" or "blue" or "-" or "-1" or "0" => :blue
  "" or "?" or "none" or "missing"    => :missing
  else                                => none
}

// A paste has to keep to one of these. A dash or a zero among another's answers usually means that
// no photon was seen, and so can't be taken as blue.
const notations: List<List<Text>> = [
  ["red", "blue", "r", "b"],
  ["+", "-"],
  ["+1", "-1", "1"],
  ["1", "0"],
]

pub fn go_together(one: Str, other: Str) -> Bool {
  notations.any(notation => notation.has(one) and notation.has(other))
}
