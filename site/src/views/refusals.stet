// Why a paste was refused, as the page says it.
import ../rules/lab { Mistake, Problem }
import ../words

pub fn explain(problem: Problem) -> Text {
  match problem {
    :on_line(line, mistake) => "Line {line}: {explain_mistake(mistake)}"
    :no_trials => "There are no trials here yet."
    :no_such_pair(left, right) =>
      "There's no trial with {words.coins(left, right)}. The game needs all four pairs of coins."
  }
}

fn explain_mistake(mistake: Mistake) -> Text {
  match mistake {
    :bad_quotes => "its quotation marks don't pair up."
    :columns(found) =>
      "it has {found.with_noun("column", "columns")}, and needs 4, or 5 with a count."
    :uneven(found, expected) => "it has {found} columns, but the lines above have {expected}."
    :heading(:order) => "the columns have to be coin A, coin B, answer A, answer B. "
      + "If they already are, use those names."
    :heading(:count(name)) => "the fifth column has to be headed “count”, and not {quoted(name)}."
    :coin(cell) => "{quoted(cell)} isn't a coin. Write H or T, or 1 or 0. "
      + "If the line is a heading or a note, start it with # and a space."
    :answer(cell) => "{quoted(cell)} isn't an answer. Write red or blue, or ? if there was none."
    :count(cell) => "{quoted(cell)} isn't a count. Write a whole number, with digits only."
    :mixed_answers(earlier, later) =>
      "the answers have both {quoted(earlier)} and {quoted(later)}. "
        + "Write them all one way, with ? for no click."
    :too_many => "that makes more than a billion trials."
  }
}

fn quoted(cell: Str) -> Text { "“{cell.first_bytes(30)}”" }
