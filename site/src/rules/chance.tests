// The expected values were worked out separately, in exact fractions.
fn is_close(found: F64, expected: F64) -> Bool { (found / expected - 1.0).abs() < 1e-6 }

test "tails on both sides of the average" {
  expect is_close(at_least(4, 4, 0.75), 81.0 / 256.0)
  expect is_close(at_least(3, 4, 0.75), 189.0 / 256.0)
  expect is_close(at_least(1, 4, 0.75), 255.0 / 256.0)
  expect is_close(at_most(0, 20, 0.25), 0.75.powi(20))
  expect (at_least(0, 0, 0.75), at_least(5, 4, 0.75)) == (1.0, 0.0)
}

test "it gives the 0.039 that Delft published for 196 wins in 245" {
  expect at_least(196, 245, 0.75).to_fixed(3) == "0.039"
}

test "a pair that always or never wins" {
  expect (at_least(4, 4, 1.0), at_least(1, 4, 0.0)) == (1.0, 0.0)
}

test "a billion rounds agree with the bell curve" {
  // One standard deviation is 13,693 wins.
  expect at_least(750_027_386, 1_000_000_000, 0.75).to_fixed(4) == "0.0228"
  expect at_least(850_000_000, 1_000_000_000, 0.75) == 0.0
}

test "Fisher's lady, who told all eight cups apart, and one who got six" {
  expect is_close(of_gap(Share { hits: 4, tries: 4 }, Share { hits: 0, tries: 4 }), 2.0 / 70.0)
  expect is_close(of_gap(Share { hits: 1, tries: 4 }, Share { hits: 3, tries: 4 }), 34.0 / 70.0)
}

test "a gap is the same either way round, and equal shares have none" (a: u8, b: u8, c: u8, d: u8) {
  first = Share { hits: Int(a), tries: Int(a) + b }
  second = Share { hits: Int(c), tries: Int(c) + d }
  expect is_close(of_gap(first, second), of_gap(second, first))
  expect is_close(of_gap(first, first), 1.0)
}

fn choose(n: Int, k: Int) -> Int {
  if k < 0 or k > n { return 0 }
  var ways = 1
  for i in 0..k { ways = ways * (n - i) / (i + 1) }
  ways
}

test "every table of up to 14 answers a side agrees with Fisher's test in whole numbers" {
  (tries, other_tries) = (each(1..=14), each(1..=14))
  for hits in 0..=tries {
    for other_hits in 0..=other_tries {
      all_hits = hits + other_hits
      ways = List.filled_by(tries + 1, k => choose(tries, k) * choose(other_tries, all_hits - k))
      nearer_tail = min(ways[..=hits].sum(), ways[hits..].sum())
      (a, b) = (Share { hits, tries }, Share { hits: other_hits, tries: other_tries })
      found = of_gap(a, b)
      expect is_close(min(1.0, ln_of_gap(a, b).exp()), found)
      expect is_close(found, min(1.0, 2.0 * F64(nearer_tail) / F64(ways.sum())))
    }
  }
}

test "the chances for guessers and for a rare pair of coins agree with whole numbers" {
  rounds = each(1..=30)
  var as_few = 0, as_many = 2.pow(rounds)
  for hits in 0..=rounds {
    as_few += choose(rounds, hits) * 3.pow(rounds - hits)
    expect is_close(at_most(hits, rounds, 0.25), F64(as_few) / F64(4.pow(rounds)))
    expect is_close(at_least(hits, rounds, guessing_rate), F64(as_many) / F64(2.pow(rounds)))
    as_many -= choose(rounds, hits)
  }
}

test "the best that light can do is (2 + √2) / 4" {
  expect is_close(quantum_rate, (2.0 + 2.0.sqrt()) / 4.0)
}
