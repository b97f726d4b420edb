// Numbers and coins, as the page says them.
import ./rules/chance { Share }
import ./rules/round { Coin }

pub fn percent(rate: F64) -> Text {
  digits = (rate * 100.0).to_fixed(1)
  "{digits.strip_suffix(".0") else digits}%"
}

pub fn percent_of(share: Share) -> Text { percent(share.rate() else return "–") }

pub fn out_of(share: Share) -> Text { "{share.hits.with_commas()} of {share.tries.with_commas()}" }

pub fn coins(left: Coin, right: Coin) -> Text { "{left.name}–{right.name}" }

pub const no_verdict_for_day =
  "The day's total gets no verdict, since nobody fixed its length beforehand."

pub fn corrected(wins_as_first_entered: Int) -> Text {
  "Corrected, with {wins_as_first_entered.with_noun("win")} as first entered"
}

const one_in_a_billion = 1e-9

// A chance in the form "about 1 time in 23".
pub fn odds(chance: F64) -> Text {
  if chance < one_in_a_billion { return "less than 1 time in a billion" }
  if chance > 0.995 { return "almost every time" }
  if chance >= 0.1 { return "about {(chance * 100.0).to_fixed(0)} times in 100" }
  "about 1 time in {two_figures(1.0 / chance).with_commas()}"
}

// The same for a chance that's only an upper bound. The longest odds already read as one.
pub fn odds_or_less(chance: F64) -> Text {
  if chance < one_in_a_billion { odds(chance) } else { "{odds(chance)}, or less" }
}

// This rounds down, so that a chance just short of a threshold doesn't read as reaching it.
fn two_figures(number: F64) -> Int {
  var unit = 1.0
  while number / unit >= 100.0 { unit *= 10.0 }
  ((number / unit + 1e-9).floor() * unit).to_int_clamped()
}

expect [0.75, 0.8536, 1.0, 0.0].map(percent) == ["75%", "85.4%", "100%", "0%"]
expect percent_of(Share { hits: 0, tries: 0 }) == "–"
expect corrected(3801) == "Corrected, with 3,801 wins as first entered"
expect odds(0.0433) == "about 1 time in 23"
expect odds(0.00001006) == "about 1 time in 99,000"
expect odds(0.0508) == "about 1 time in 19"
expect odds(0.584) == "about 58 times in 100"
expect (odds(0.0), odds(1.0)) == ("less than 1 time in a billion", "almost every time")
expect odds_or_less(1.1e-9) == "about 1 time in 900,000,000, or less"
expect odds_or_less(0.9e-9) == "less than 1 time in a billion"
