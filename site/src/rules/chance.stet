// The probabilities behind the page. They're sums of exact terms, with no bell-curve approximation,
// since a visitors' game is short.

pub const guessing_rate = 0.5
pub const ordinary_rate = 0.75

// This is cos²(π/8), the best that quantum mechanics allows.
pub const quantum_rate = 0.8535533905932737

fn ln_choose(n: Int, k: Int) -> F64 {
  F64(n + 1).ln_gamma() - F64(k + 1).ln_gamma() - F64(n - k + 1).ln_gamma()
}

// Adds up terms that only shrink, from `first` to `last`, until they no longer matter.
fn sum_tail(first: Int, last: Int, term: fn(Int) -> F64) -> F64 {
  step = if last < first { -1 } else { 1 }
  var total = 0.0
  for distance in 0..=(last - first).abs() {
    next = term(first + step * distance)
    total += next
    if next <= total * 1e-16 { break }
  }

  total
}

// The chance of exactly `wins` in `rounds`, if each is won at `rate`.
pub fn exactly(wins: Int, rounds: Int, rate: F64) -> F64 {
  if wins < 0 or wins > rounds { return 0.0 }
  if rate <= 0.0 {
    return if wins == 0 { 1.0 } else { 0.0 }
  }

  if rate >= 1.0 {
    return if wins == rounds { 1.0 } else { 0.0 }
  }

  (ln_choose(rounds, wins) + F64(wins) * rate.ln() + F64(rounds - wins) * (1.0 - rate).ln()).exp()
}

// The chance of `wins` or more in `rounds`, if each is won at `rate`.
pub fn at_least(wins: Int, rounds: Int, rate: F64) -> F64 {
  if wins <= 0 { return 1.0 }
  if wins > rounds { return 0.0 }
  if F64(wins) > F64(rounds) * rate { return sum_tail(wins, rounds, k => exactly(k, rounds, rate)) }
  1.0 - sum_tail(wins - 1, 0, k => exactly(k, rounds, rate))
}

pub fn at_most(wins: Int, rounds: Int, rate: F64) -> F64 {
  at_least(rounds - wins, rounds, 1.0 - rate)
}

// A number of hits out of a number of tries.
pub data Share { hits: Int, tries: Int }

pub fn Share.rate(self) -> F64? {
  if @tries > 0 { F64(@hits) / F64(@tries) } else { none }
}

// The chance that two shares would be this far apart if they came from the same source. This is
// Fisher's exact test, with the nearer tail doubled.
pub fn of_gap(a: Share, b: Share) -> F64 {
  if a.tries == 0 or b.tries == 0 { return 1.0 }
  min(1.0, 2.0 * gap_tail(a, b))
}

// The logarithm of a small `of_gap`, which tells apart chances that would both round to zero.
pub fn ln_of_gap(a: Share, b: Share) -> F64 {
  ln_unit = ln_choose(a.tries, a.hits)
    + ln_choose(b.tries, b.hits)
    - ln_choose(a.tries + b.tries, a.hits + b.hits)
  ln_unit + (2.0 * gap_tail(a, b, ln_unit: ln_unit)).ln()
}

const ln_of_one = 0.0

// The chance of the nearer tail. One that would round to zero can be had as a multiple of a smaller
// unit than one, whose logarithm is `ln_unit`.
fn gap_tail(a: Share, b: Share, ln_unit: F64 = ln_of_one) -> F64 {
  (hits, tries) = (a.hits + b.hits, a.tries + b.tries)
  is_high = F64(a.hits) * F64(b.tries) > F64(b.hits) * F64(a.tries)
  last = if is_high { min(hits, a.tries) } else { max(0, hits - b.tries) }
  ln_all = ln_choose(tries, hits)
  sum_tail(a.hits, last, k => {
    (ln_choose(a.tries, k) + ln_choose(b.tries, hits - k) - ln_all - ln_unit).exp()
  })
}
