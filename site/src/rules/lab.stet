// Reads a laboratory's pasted results. Each line has two coins, two answers and perhaps a count.
// A line that can't be read refuses the whole paste, since dropping trials would bias the score.
import csv
import ./heading { count_names, is_column_name, is_heading }
import ./round { Answer, Coin, Round, coin_pairs }
import ./spelling { as_answer, as_coin, go_together }
import ./tally { Tally, all_rounds, all_wins, counted }

// Beyond this, working out the chances would keep the page busy for too long.
pub const most_trials = 1_000_000_000

pub type Mistake =
  | bad_quotes
  | columns(found: Int)
  | uneven(found: Int, expected: Int)
  | heading(heading.Fault)
  | coin(Text)
  | answer(Text)
  | count(Text)
  | mixed_answers(earlier: Text, later: Text)
  | too_many

pub type Problem = on_line(Int, Mistake) | no_trials | no_such_pair(Coin, Coin)

// What the earlier lines have settled about the paste.
data Reader {
  tally: Tally = Tally(),
  columns: Int? = none,
  // The ways in which red and blue have been written.
  spellings: List<Text> = [],
}

spec data Trials { round: Round, count: Int }

// The trials that a line stands for. It's none if any of its cells can't be read.
spec fn trials_on(line: Str) -> Trials? {
  cells = split_cells(line) catch _ { return none }
  if cells.size is not 4 | 5 { return none }
  (left, right) = (try as_coin(cells[0]), try as_coin(cells[1]))
  round = Round.of(left, right, try as_answer(cells[2]), try as_answer(cells[3]))
  Trials { round, count: if cells.size == 5 { try cells[4].to_int() } else { 1 } }
}

spec fn rounds_on(line: Str) -> Int {
  if is_skipped(line) { 0 } else { trials_on(line)?.count else 0 }
}

spec fn wins_on(line: Str) -> Int {
  if trials_on(line) is some(trials) and trials.round.is_won() { rounds_on(line) } else { 0 }
}

// A fifth column is read as a count, so a heading has to call it one.
spec fn names_columns(line: Str) -> Bool {
  cells = split_cells(line) catch _ { return false }
  (cells.size == 4 or (cells.size == 5 and count_names.has(cells[4])))
    and every i in 0..4 { is_column_name(cells[i]) }
}

// Whether a line is blank, a note, a trial, or a heading that comes before every trial.
spec fn is_understood(lines: [Str], index: Int) -> Bool {
  line = lines.get(index) else return false
  is_first = every above in lines[..index] { is_skipped(above) }
  is_skipped(line) or trials_on(line) is not none or (is_first and names_columns(line))
}

pub fn read(text: Str) -> Tally fails Problem {
  spec lines = (text.strip_prefix("\u{feff}") else text).lines()

  // No line is dropped for being unreadable, and every trial is counted once.
  claim if succeeds {
    every index in 0..lines.size { is_understood(lines, index) }
  }

  claim if succeeds { all_rounds(result) == lines.sum(rounds_on) }
  claim if succeeds { all_wins(result) == lines.sum(wins_on) }
  claim if succeeds { all_rounds(result) <= 1_000_000_000 }
  claim if succeeds {
    every pair: (Coin, Coin) { counted(result, :landed(pair.0, pair.1)) > 0 }
  }

  var reader = Reader {}
  for index, line in (text.strip_prefix("\u{feff}") else text).lines() {
    invariant (reader.columns is none) == every above in lines[..index] { is_skipped(above) }
    invariant every above in 0..index { is_understood(lines, above) }
    invariant all_rounds(reader.tally) == lines[..index].sum(rounds_on)
    invariant all_wins(reader.tally) == lines[..index].sum(wins_on)
    invariant all_rounds(reader.tally) <= most_trials

    if is_skipped(line) { continue }
    reader.take_line(line) catch mistake { fail Problem.on_line(index + 1, mistake) }
  }

  if reader.tally.rounds() == 0 { fail Problem.no_trials }

  // With one pair of coins left out, an ordinary plan could win every trial.
  for (left, right) in coin_pairs {
    if reader.tally.share_won_on(left, right).tries == 0 { fail Problem.no_such_pair(left, right) }
  }

  reader.tally
}

fn is_skipped(line: Str) -> Bool { line.is_blank() or is_note(line) }

// The space matters, since a spreadsheet writes a cell that went wrong as #N/A or #REF!.
fn is_note(line: Str) -> Bool {
  text = line.trim()
  text == "#" or text.starts_with("# ") or text.starts_with("#\t")
}

fn Reader.take_line(edit self, line: Str) fails Mistake {
  proved require not is_skipped(line)
  claim if succeeds { @columns is not none }
  claim if succeeds {
    trials_on(line) is not none or (old @columns is none and names_columns(line))
  }

  claim if succeeds {
    all_rounds(@tally) == all_rounds(old @tally) + rounds_on(line)
  }

  claim if succeeds { all_wins(@tally) == all_wins(old @tally) + wins_on(line) }
  claim if succeeds and all_rounds(old @tally) <= most_trials { all_rounds(@tally) <= most_trials }

  cells = split_cells(line)
  if cells.size is not 4 | 5 { fail Mistake.columns(cells.size) }
  if @columns is some(expected) and cells.size != expected {
    fail Mistake.uneven(cells.size, expected)
  }

  is_first = @columns is none
  @columns = cells.size
  if is_first and is_heading(cells) {
    if heading.fault_in(cells) is some(fault) { fail Mistake.heading(fault) }
    return
  }

  round = Round.of(coin(cells[0]), coin(cells[1]), @answer(cells[2]), @answer(cells[3]))
  trials = if cells.get(4) is some(cell) { count(cell) } else { 1 }
  if trials > most_trials - @tally.rounds() { fail Mistake.too_many }
  @tally.add(round, trials)
}

fn split_cells(line: Str) -> List<Text> fails Mistake {
  plain = line.lower_ascii().replace("−", "-")
  separator: csv.Separator = if plain.has('\t') {
    '\t'
  } else if plain.has(';') {
    ';'
  } else if plain.has(',') {
    ','
  } else {
    return plain.words().list().map(word => "{word}")
  }

  rows = csv.rows(plain, separator) catch _ { fail Mistake.bad_quotes }
  rows.flat_map(row => row.map(cell => "{cell.trim()}"))
}

fn coin(cell: Str) -> Coin fails Mistake { as_coin(cell) else fail Mistake.coin(cell) }

fn Reader.answer(edit self, cell: Str) -> Answer fails Mistake {
  found = as_answer(cell) else fail Mistake.answer(cell)
  if found == :missing or @spellings.has(cell) { return found }
  if @spellings.first_where(earlier => not go_together(earlier, cell)) is some(earlier) {
    fail Mistake.mixed_answers(earlier, cell)
  }

  @spellings.push(cell)
  found
}

fn count(cell: Str) -> Size fails Mistake {
  Size.of(cell.to_int() else fail Mistake.count(cell)) else fail Mistake.count(cell)
}

pub const example = """
  # Made-up numbers, like a good student experiment's.
  coin A, coin B, answer A, answer B, count
  T, T, red,  red,  1041
  T, T, red,  blue, 203
  T, T, blue, red,  214
  T, T, blue, blue, 1052
  T, H, red,  red,  1029
  T, H, red,  blue, 219
  T, H, blue, red,  208
  T, H, blue, blue, 1031
  H, T, red,  red,  1047
  H, T, red,  blue, 211
  H, T, blue, red,  199
  H, T, blue, blue, 1038
  H, H, red,  red,  216
  H, H, red,  blue, 1035
  H, H, blue, red,  1033
  H, H, blue, blue, 224
  """

// The example is recognized by its counts, so that it's never passed off as a measurement.
pub fn is_example(tally: Tally) -> Bool {
  tally.has_same_counts(read(example) catch _ { panic("the example can be read") })
}
