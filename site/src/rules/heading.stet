// What the heading of a paste says about its columns. The names are in lower case.
import ./round { Seat }

const coin_words: List<Text> = [
  "coin", "setting", "basis", "angle", "input", "question", "choice", "polarizer",
]

const answer_words: List<Text> = [
  "answer", "outcome", "result", "output", "color", "colour", "click",
]

const other_words: List<Text> = ["detector", "alice", "bob", "station", "player"]

pub const heading_words: List<Text> = coin_words + answer_words + other_words

// These are whole names, since a "coincidence time" or an "event counter" is no count.
pub const count_names: List<Text> = [
  "count", "counts", "n", "trials", "coincidences", "coincidence count", "coincidence counts",
]

// Whether the first four names show that they're coin A, coin B, answer A and answer B, in that
// order, and none of them says otherwise.
pub fn is_in_order(names: [Text]) -> Bool {
  (names[..2].all(name => is_surely_coin(name)) or names[2..4].all(name => is_answer(name)))
    and not names[..2].any(name => is_answer(name))
    and not names[2..4].any(name => is_coin(name))
    and are_in_players_order(names[0], names[1])
    and are_in_players_order(names[2], names[3])
}

fn is_coin(name: Str) -> Bool {
  name is "x" | "y" or coin_words.any(word => name.contains(word))
}

// The "coin" in "coincidence" and the "angle" in "entangled" are no reason to accept a heading.
fn is_surely_coin(name: Str) -> Bool {
  is_coin(name.replace("coincidence", " ").replace("entangle", " "))
}

// The detector that clicks is an answer, but a detector's setting is a coin.
fn is_answer(name: Str) -> Bool {
  answer_words.any(word => name.contains(word)) or (name.contains("detector") and not is_coin(name))
}

fn are_in_players_order(first: Str, second: Str) -> Bool {
  match (seat_in(first), seat_in(second)) {
    // Labs number their stations from 0 or from 1.
    (none, none) => (number_in(first) else return true) < (number_in(second) else return true)
    (one, other) => one != some(:right) and other != some(:left)
  }
}

fn seat_in(name: Str) -> Seat? {
  if name.contains("alice") or name == "x" { return :left }
  if name.contains("bob") or name == "y" { return :right }
  for label in labels(name) {
    if label is "a" | "first" | "left" { return :left }
    if label is "b" | "second" | "right" { return :right }
  }

  none
}

fn number_in(name: Str) -> Int? { labels(name).filter_map(label => label.to_int()).first() }

// The other words in a name, such as the a of "setting_a" or "resulta".
fn labels(name: Str) -> List<Text> {
  var rest = ""
  for c in name.chars {
    rest.push_char(if c is 'a'..='z' | '0'..='9' { c } else { ' ' })
  }

  for word in heading_words { rest = rest.replace(word, " ") }
  rest.words().list().map(word => "{word}")
}
