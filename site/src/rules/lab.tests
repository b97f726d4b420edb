import random
import ./chance { Share }

pub const four_pairs = "T T r r\nT H r r\nH T r r\nH H r b\n"

test "the example" {
  tally = read(example)
  expect tally.share_won() == Share { hits: 8306, tries: 10_000 }
  expect tally.share_won_on(:heads, :heads) == Share { hits: 2068, tries: 2508 }
  expect is_example(tally) and not is_example(read(four_pairs))
}

test "the example is still the example once it's been sorted" {
  expect is_example(read(example.lines()[2..].sorted().join("\n")))
}

test "the example is known by its counts, however they're split and shuffled" (seed: u16) {
  var rng = random.new(seed), lines = List<Text>()
  for line in example.lines()[2..] {
    (trial, some(times)) = line.cut_last(',') else panic("each line has a count")
    whole = count(times.trim())
    part = rng.below(whole + 1)
    lines.append(["{trial},{part}", "{trial},{whole - part}"])
  }

  lines.push("T,T,?,?,0")
  rng.shuffle(edit lines)
  text = lines.join("\n")
  expect is_example(read(text))
  for extra in ["T,T,r,r,1", "T,T,?,?,1"] { expect not is_example(read("{text}\n{extra}")) }
  expect not is_example(read(example.replace("1041", "1040").replace("1052", "1053")))
}

test "the ways that labs and spreadsheets write the same trials" {
  written = each(
    "\u{feff}x,y,a,b\r\n0,0,1,1\r\n0,1,1,1\r\n1,0,1,1\r\n1,1,1,0\r\n",
    "0\t0\t+1\t+1\n0\t1\t+1\t+1\n\n# A note\n1\t0\t+1\t+1\n1\t1\t+1\t−1",
    "T T Red Red\nT H r R\nH T RED r\nH H r Blue",
    "0 0 1 1\n0 1 1 +1\n1 0 1 1\n1 1 1 -1",
    "\"Tails\";\"Tails\";+;+\nT;H;+;+\nH; T ;+;+\nH;H;+;-",
  )
  expect read(written) == read(four_pairs)
}

test "a trial with no detection counts, as a loss" {
  expect read("{four_pairs}T T ? ?\nH\tH\tr\t\nT,T,,").share_won() == Share { hits: 4, tries: 7 }
}

test "a dash that stands for no answer among colors isn't scored as blue" {
  expect read("T,T,red,red\nT,H,blue,blue\nH,T,-,-\nH,H,red,-") fails Problem.on_line(3, _)
}

// Whatever a third mark means, it isn't one of the lab's two answers.
test "beside a lab's own red and blue, no other mark can win a trial" {
  (red, blue) = each(("red", "blue"), ("r", "b"), ("+", "-"), ("+1", "-1"), ("1", "-1"), ("1", "0"))
  answered = four_pairs.replace(" ", ",").replace("r", red).replace("b", blue)
  for mark in ["", "?", "none", "missing", "-", "--", "–", "0", "-1", "2", "n/a", "nan", ".", "x"] {
    if mark == blue { continue }
    for trial in ["T,T,{mark},{mark}", "T,H,{mark},{blue}", "H,H,{red},{mark}"] {
      for text in ["{trial}\n{answered}", "{answered}{trial}"] {
        tally = read(text) catch _ { continue }
        expect tally.share_won() == Share { hits: 4, tries: 5 }
      }
    }
  }

  expect read("{answered}T,T,?,{blue}").share_won() == Share { hits: 4, tries: 5 }
}

test "a line that can't be read is named, and never skipped" {
  expect read("{four_pairs}T T r") fails Problem.on_line(5, :columns(3))
  expect read("{four_pairs}T T r r 9") fails Problem.on_line(5, :uneven(5, 4))
  expect read("{four_pairs}x y a b") fails Problem.on_line(5, :coin("x"))
  expect read("22.5 45 + +\n{four_pairs}") fails Problem.on_line(1, :coin("22.5"))
  expect read("\nT T r green") fails Problem.on_line(2, :answer("green"))
  expect read("T T r r -3") fails Problem.on_line(1, :count("-3"))
  expect read("T T r r 2.5") fails Problem.on_line(1, :count("2.5"))
  expect read("T,T,r,\"r") fails Problem.on_line(1, :bad_quotes)
}

test "a spreadsheet's error isn't taken for a note" {
  expect read("{four_pairs}#N/A,H,r,r") fails Problem.on_line(5, :coin("#n/a"))
  expect read("#VALUE!\tT\tr\tb\n{four_pairs}") fails Problem.on_line(1, :coin("#value!"))
  expect read("#\n  # T T r b\n{four_pairs}") == read(four_pairs)
}

test "a paste that would be misread is refused" {
  expect read("0 0 1 -1\n0 1 0 1") fails Problem.on_line(2, :mixed_answers("-1", "0"))
  expect read("T;T;Red;Red\nT;H;+;+") fails Problem.on_line(2, :mixed_answers("red", "+"))
  expect read("x,a,y,b\n0,0,1,1") fails Problem.on_line(1, :heading(:order))
  expect read("a,b,x,y\n0,0,1,1") fails Problem.on_line(1, :heading(:order))
  expect read("a b A B\n{four_pairs}") fails Problem.on_line(1, :heading(:order))
  expect read("x,y,a,b,time\n0,0,1,1,1500") fails Problem.on_line(1, :heading(:count("time")))
  expect read("T T r r\nT H r r\nH T r r") fails Problem.no_such_pair(:heads, :heads)
  expect read("# Nothing yet") fails Problem.no_trials
}

test "a billion trials are read, and no more" {
  billion = four_pairs.replace("\n", " 250000000\n")
  expect read(billion).rounds() == most_trials
  expect read("{billion}T T r r 1") fails Problem.on_line(5, :too_many)
}

test "every pasted trial is counted once" (rows: List<(Coin, Coin, Answer, Answer, u16)>) {
  var text = four_pairs.replace("\n", " 1\n"), wins = 4, trials = 4
  for (x, y, a, b, times) in rows {
    text.add("{x.name},{y.name},{a.name},{b.name},{times}\n")
    trials += times
    is_answered = a != :missing and b != :missing
    if is_answered and (if x == :heads and y == :heads { a != b } else { a == b }) { wins += times }
  }

  expect read(text).share_won() == Share { hits: wins, tries: trials }
}

test "junk in any cells of any one line refuses the paste at that line" {
  junk = each("2", "nan", "x", "#REF!")
  for line in 0..=4 {
    for spoiled in 1..16 {
      cells = List.filled_by(4, column => if (spoiled >> column) % 2 == 1 { junk } else { "1" })
      var lines = four_pairs.lines().map(it => "{it}")
      lines.insert(line, cells.join(","))
      expect read(lines.join("\n")) fails Problem.on_line(line + 1, _)
    }
  }
}

test "no text makes it panic" (text: Text) {
  _ = read(text) catch _ { return }
}
