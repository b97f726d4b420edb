// The rule for a paste's heading: which first line is one, and which headings are accepted. The
// names are in lower case.
import ./round { Seat }
import ./spelling { as_answer, as_coin }

const coin_words: List<Text> = [
  "coin", "setting", "basis", "angle", "input", "question", "choice", "polarizer",
]

const answer_words: List<Text> = [
  "answer", "outcome", "result", "output", "color", "colour", "click",
]

const other_words: List<Text> = ["detector", "alice", "bob", "station", "player"]

const heading_words: List<Text> = coin_words + answer_words + other_words

// These are whole names, since a "coincidence time" or an "event counter" is no count.
pub const count_names: List<Text> = [
  "count", "counts", "n", "trials", "coincidences", "coincidence count", "coincidence counts",
]

// A heading has to name all four columns. Being unreadable isn't enough, since a spoiled trial is
// too.
pub fn is_heading(cells: [Text]) -> Bool {
  // These could be trials: "x x x x" is one that was crossed out, and b is also blue.
  if (cells[0].size == 1 and cells[0] == cells[1]) or cells[2] == "b" { return false }
  cells[..4].all(cell => is_column_name(cell))
}

pub fn is_column_name(cell: Str) -> Bool {
  claim if result {
    as_coin(cell) is none and (as_answer(cell) is none or cell == "b")
  }

  cell is "x" | "y" | "a" | "b" or heading_words.any(word => cell.contains(word))
}

pub type Fault = order | count(name: Text)

// Columns are read by position, so a heading that doesn't show that layout is refused. This is none
// for one that's accepted.
pub fn fault_in(names: [Text]) -> Fault? {
  if not is_in_order(names) { return :order }
  fifth = try names.get(4)
  if count_names.has(fifth) { none } else { :count(fifth) }
}

// Whether the first four names show that they're coin A, coin B, answer A and answer B, in that
// order, and none of them says otherwise.
//
// Accepting takes a name that's surely a coin, but refusing only takes one that might be. A heading
// that's wrongly refused just has to be renamed, while one that's wrongly accepted gives a false
// score.
fn is_in_order(names: [Text]) -> Bool {
  (names[..2].all(name => is_surely_coin(name)) or names[2..4].all(name => is_answer(name)))
    and not names[..2].any(name => is_answer(name))
    and not names[2..4].any(name => might_be_coin(name))
    and are_in_players_order(names[0], names[1])
    and are_in_players_order(names[2], names[3])
}

fn might_be_coin(name: Str) -> Bool {
  name is "x" | "y" or coin_words.any(word => name.contains(word))
}

// The "coin" in "coincidence" and the "angle" in "entangled" leave a name in doubt.
fn is_surely_coin(name: Str) -> Bool {
  might_be_coin(name.replace("coincidence", " ").replace("entangle", " "))
}

// The detector that clicks is an answer, but a detector's setting is a coin.
fn is_answer(name: Str) -> Bool {
  answer_words.any(word => name.contains(word))
    or (name.contains("detector") and not might_be_coin(name))
}

fn are_in_players_order(first: Str, second: Str) -> Bool {
  match (seat_in(first), seat_in(second)) {
    // Labs number their stations from 0 or from 1.
    (none, none) => (number_in(first) else return true) < (number_in(second) else return true)
    (one, other) => one != some(:right) and other != some(:left)
  }
}

fn seat_in(name: Str) -> Seat? {
  if name.contains("alice") or name == "x" { return :left }
  if name.contains("bob") or name == "y" { return :right }
  for label in labels(name) {
    if label is "a" | "first" | "left" { return :left }
    if label is "b" | "second" | "right" { return :right }
  }

  none
}

fn number_in(name: Str) -> Int? { labels(name).filter_map(label => label.to_int()).first() }

// The other words in a name, such as the a of "setting_a" or "resulta".
fn labels(name: Str) -> List<Text> {
  var rest = ""
  for c in name.chars {
    rest.push_char(if c is 'a'..='z' | '0'..='9' { c } else { ' ' })
  }

  for word in heading_words { rest = rest.replace(word, " ") }
  rest.words().list().map(word => "{word}")
}
