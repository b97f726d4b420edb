import random
import ./chance { Share }

const four_pairs = "T T r r\nT H r r\nH T r r\nH H r b\n"

test "the example" {
  tally = read(example)
  expect tally.share_won() == Share { hits: 8306, tries: 10_000 }
  expect tally.share_won_on(:heads, :heads) == Share { hits: 2068, tries: 2508 }
  expect is_example(tally) and not is_example(read(four_pairs))
}

test "the example is still the example once it's been sorted" {
  expect is_example(read(example.lines()[2..].sorted().join("\n")))
}

test "the example is known by its counts, however they're split and shuffled" (seed: u16) {
  var rng = random.new(seed), lines = List<Text>()
  for line in example.lines()[2..] {
    (trial, some(times)) = line.cut_last(',') else panic("each line has a count")
    whole = count(times.trim())
    part = rng.below(whole + 1)
    lines.append(["{trial},{part}", "{trial},{whole - part}"])
  }

  lines.push("T,T,?,?,0")
  rng.shuffle(edit lines)
  text = lines.join("\n")
  expect is_example(read(text))
  for extra in ["T,T,r,r,1", "T,T,?,?,1"] { expect not is_example(read("{text}\n{extra}")) }
  expect not is_example(read(example.replace("1041", "1040").replace("1052", "1053")))
}

test "the ways that labs and spreadsheets write the same trials" {
  written = each(
    "\u{feff}x,y,a,b\r\n0,0,1,1\r\n0,1,1,1\r\n1,0,1,1\r\n1,1,1,0\r\n",
    "0\t0\t+1\t+1\n0\t1\t+1\t+1\n\n# A note\n1\t0\t+1\t+1\n1\t1\t+1\t−1",
    "T T Red Red\nT H r R\nH T RED r\nH H r Blue",
    "0 0 1 1\n0 1 1 +1\n1 0 1 1\n1 1 1 -1",
    "\"Tails\";\"Tails\";+;+\nT;H;+;+\nH; T ;+;+\nH;H;+;-",
  )
  expect read(written) == read(four_pairs)
}

test "a trial with no detection counts, as a loss" {
  expect read("{four_pairs}T T ? ?\nH\tH\tr\t\nT,T,,").share_won() == Share { hits: 4, tries: 7 }
}

test "a dash that stands for no answer among colors isn't scored as blue" {
  expect read("T,T,red,red\nT,H,blue,blue\nH,T,-,-\nH,H,red,-") fails Problem.on_line(3, _)
}

// Whatever a third mark means, it isn't one of the lab's two answers.
test "beside a lab's own red and blue, no other mark can win a trial" {
  (red, blue) = each(("red", "blue"), ("r", "b"), ("+", "-"), ("+1", "-1"), ("1", "-1"), ("1", "0"))
  answered = four_pairs.replace(" ", ",").replace("r", red).replace("b", blue)
  for mark in ["", "?", "none", "missing", "-", "--", "–", "0", "-1", "2", "n/a", "nan", ".", "x"] {
    if mark == blue { continue }
    for trial in ["T,T,{mark},{mark}", "T,H,{mark},{blue}", "H,H,{red},{mark}"] {
      for text in ["{trial}\n{answered}", "{answered}{trial}"] {
        tally = read(text) catch _ { continue }
        expect tally.share_won() == Share { hits: 4, tries: 5 }
      }
    }
  }

  expect read("{answered}T,T,?,{blue}").share_won() == Share { hits: 4, tries: 5 }
}

test "a line that can't be read is named, and never skipped" {
  expect read("{four_pairs}T T r") fails Problem.on_line(5, :columns(3))
  expect read("{four_pairs}T T r r 9") fails Problem.on_line(5, :uneven(5, 4))
  expect read("{four_pairs}x y a b") fails Problem.on_line(5, :coin("x"))
  expect read("22.5 45 + +\n{four_pairs}") fails Problem.on_line(1, :coin("22.5"))
  expect read("\nT T r green") fails Problem.on_line(2, :answer("green"))
  expect read("T T r r -3") fails Problem.on_line(1, :count("-3"))
  expect read("T T r r 2.5") fails Problem.on_line(1, :count("2.5"))
  expect read("T,T,r,\"r") fails Problem.on_line(1, :bad_quotes)
}

test "a first trial that can't be read isn't taken for a heading" {
  (first, cell) = each(
    ("2,2,2,1", "2"),
    ("22.5,45,up,down", "22.5"),
    ("NA,NA,NA,NA", "na"),
    ("?,?,up,r", "?"),
    ("heds,tials,gren,blu", "heds"),
    ("x,x,x,x", "x"),
    ("x,y,b,b", "x"),
    ("coin,2,2,1", "coin"),
    ("coin A,coin B,answer A,1", "coin a"),
  )
  expect read("{first}\n1,1,1,0\n0,0,1,1\n0,1,1,1\n1,0,1,1") fails Problem.on_line(1, :coin(cell))
}

test "a heading that names its columns is passed over" {
  heading = each(
    "x y a b",
    "coin coin answer answer",
    "Alice's coin, Bob's coin, Alice's answer, Bob's answer",
    "setting_a;setting_b;outcome_a;outcome_b",
    "Basis 1\tBasis 2\tDetector 1\tDetector 2",
    "x,y,resultA,resultB",
  )
  expect read("{heading}\n{four_pairs}") == read(four_pairs)
  expect read("{heading}\n{heading}\n{four_pairs}") fails Problem.on_line(2, :coin(_))
}

test "a heading that gives each station's setting and detector together is refused" {
  expect read(
    "setting A,detector A,setting B,detector B\n0,0,0,0\n0,1,1,1\n1,0,0,0\n1,1,1,0"
  ) fails Problem.on_line(1, :heading_order)
}

test "of all the orders of a heading's columns, only the one that's read is accepted" {
  heading = each(
    "x,y,a,b",
    "coin A,coin B,color A,color B",
    "input_a,input_b,output_a,output_b",
    "settingA,settingB,resultA,resultB",
    "Basis 1,Basis 2,Detector 1,Detector 2",
    "choice0,choice1,outcome0,outcome1",
    "Alice's angle,Bob's angle,Alice's colour,Bob's colour",
    "first coin,second coin,first answer,second answer",
    "left question,right question,left answer,right answer",
    "detector setting (A),detector setting (B),detector (A),detector (B)",
    "Station A setting,Station B setting,Station A,Station B",
  )
  names = heading.split(',').list()
  for code in 0..256 {
    order = List.filled_by(4, place => (code >> (2 * place)) % 4)
    if Set.of(order).size < 4 { continue }
    text = "{order.map(column => "{names[column]}").join(",")}\n{four_pairs}"
    if order == [0, 1, 2, 3] {
      expect read(text) == read(four_pairs)
    } else {
      expect read(text) fails Problem.on_line(1, _)
    }
  }
}

type Shows = coin | answer | nothing

// Names for a column, in which * stands for its station, and what each tells a reader.
const column_names: List<(Text, Shows)> = [
  ("coin *", :coin), ("setting_*", :coin), ("basis *", :coin), ("angle *", :coin),
  ("input*", :coin), ("question *", :coin), ("choice *", :coin), ("Polarizer *", :coin),
  ("detector * polarizer", :coin),
  ("answer *", :answer), ("outcome_*", :answer), ("result*", :answer), ("output *", :answer),
  ("color *", :answer), ("colour *", :answer), ("Click *", :answer), ("detector *", :answer),
  ("*", :nothing), ("Station *", :nothing), ("player_*", :nothing), ("station * bit", :nothing),
]

test "a heading is accepted just when it shows that the coins come before the answers" (seed: u16) {
  var rng = random.new(seed)
  for code in 0..81 {
    shown = List.filled_by(4, place => Shows.all[code / 3.pow(place) % 3])
    names = List.filled_by(4, place => {
      choices = column_names.filter(((_, shows)) => shows == shown[place])
      choices[rng.below(choices.size)].0.replace("*", ["A", "B"][place % 2])
    })

    text = "{names.join(",")}\n{four_pairs}"
    is_misplaced = shown[..2].has(:answer) or shown[2..].has(:coin)
    is_unclear = shown[..2].has(:nothing) and shown[2..].has(:nothing)
    if is_misplaced or is_unclear {
      expect read(text) fails Problem.on_line(1, :heading_order)
    } else {
      expect read(text) == read(four_pairs)
    }
  }
}

test "the coin in coincidence and the angle in entangled show nothing" {
  name = each("coincidence", "entangled photon")
  expect read("{name} A,{name} B,Alice,Bob\n{four_pairs}") fails Problem.on_line(1, :heading_order)
}

test "a heading inside a note is never read" {
  expect read("# answer A,answer B,coin A,coin B,time\n{four_pairs}") == read(four_pairs)
}

test "a count's name is read in any letter case, but not as a part of another name" {
  name = each(
    "count",
    "counts",
    "n",
    "trials",
    "coincidences",
    "coincidence count",
    "coincidence counts",
  )
  trials = four_pairs.replace("\n", " 7\n")
  for written in ["{name}", name.upper_ascii(), " {name} ", "\"{name}\""] {
    expect read("x,y,a,b,{written}\n{trials}").rounds() == 28
  }

  for more in ["x", "2", "_", "rate", "dark", "(ms)", name] {
    for other in ["{name}{more}", "{name} {more}", "{more}{name}", "{more} {name}"] {
      expect read("x,y,a,b,{other}\n{trials}") fails Problem.on_line(1, :heading_count(_))
    }
  }
}

test "a spreadsheet's error isn't taken for a note" {
  expect read("{four_pairs}#N/A,H,r,r") fails Problem.on_line(5, :coin("#n/a"))
  expect read("#VALUE!\tT\tr\tb\n{four_pairs}") fails Problem.on_line(1, :coin("#value!"))
  expect read("#\n  # T T r b\n{four_pairs}") == read(four_pairs)
}

test "a paste that would be misread is refused" {
  expect read("0 0 1 -1\n0 1 0 1") fails Problem.on_line(2, :mixed_answers("-1", "0"))
  expect read("T;T;Red;Red\nT;H;+;+") fails Problem.on_line(2, :mixed_answers("red", "+"))
  expect read("x,a,y,b\n0,0,1,1") fails Problem.on_line(1, :heading_order)
  expect read("a,b,x,y\n0,0,1,1") fails Problem.on_line(1, :heading_order)
  expect read("a b A B\n{four_pairs}") fails Problem.on_line(1, :heading_order)
  expect read("x,y,a,b,time\n0,0,1,1,1500") fails Problem.on_line(1, :heading_count("time"))
  expect read("T T r r\nT H r r\nH T r r") fails Problem.no_such_pair(:heads, :heads)
  expect read("# Nothing yet") fails Problem.no_trials
}

test "a billion trials are read, and no more" {
  billion = four_pairs.replace("\n", " 250000000\n")
  expect read(billion).rounds() == most_trials
  expect read("{billion}T T r r 1") fails Problem.on_line(5, :too_many)
}

test "every pasted trial is counted once" (rows: List<(Coin, Coin, Answer, Answer, u16)>) {
  var text = four_pairs.replace("\n", " 1\n"), wins = 4, trials = 4
  for (x, y, a, b, times) in rows {
    text.add("{x.name},{y.name},{a.name},{b.name},{times}\n")
    trials += times
    is_answered = a != :missing and b != :missing
    if is_answered and (if x == :heads and y == :heads { a != b } else { a == b }) { wins += times }
  }

  expect read(text).share_won() == Share { hits: wins, tries: trials }
}

test "junk in any cells of any one line refuses the paste at that line" {
  junk = each("2", "nan", "x", "#REF!")
  for line in 0..=4 {
    for spoiled in 1..16 {
      cells = List.filled_by(4, column => if (spoiled >> column) % 2 == 1 { junk } else { "1" })
      var lines = four_pairs.lines().map(it => "{it}")
      lines.insert(line, cells.join(","))
      expect read(lines.join("\n")) fails Problem.on_line(line + 1, _)
    }
  }
}

test "no text makes it panic" (text: Text) {
  _ = read(text) catch _ { return }
}
