import random
import ./lab { Problem, four_pairs, read }

test "a first trial that can't be read isn't taken for a heading" {
  (first, cell) = each(
    ("2,2,2,1", "2"),
    ("22.5,45,up,down", "22.5"),
    ("NA,NA,NA,NA", "na"),
    ("?,?,up,r", "?"),
    ("heds,tials,gren,blu", "heds"),
    ("x,x,x,x", "x"),
    ("x,y,b,b", "x"),
    ("coin,2,2,1", "coin"),
    ("coin A,coin B,answer A,1", "coin a"),
  )
  expect read("{first}\n1,1,1,0\n0,0,1,1\n0,1,1,1\n1,0,1,1") fails Problem.on_line(1, :coin(cell))
}

test "a heading that names its columns is passed over" {
  heading = each(
    "x y a b",
    "coin coin answer answer",
    "Alice's coin, Bob's coin, Alice's answer, Bob's answer",
    "setting_a;setting_b;outcome_a;outcome_b",
    "Basis 1\tBasis 2\tDetector 1\tDetector 2",
    "x,y,resultA,resultB",
  )
  expect read("{heading}\n{four_pairs}") == read(four_pairs)
  expect read("{heading}\n{heading}\n{four_pairs}") fails Problem.on_line(2, :coin(_))
}

test "a heading that gives each station's setting and detector together is refused" {
  expect read(
    "setting A,detector A,setting B,detector B\n0,0,0,0\n0,1,1,1\n1,0,0,0\n1,1,1,0"
  ) fails Problem.on_line(1, :heading(:order))
}

test "of all the orders of a heading's columns, only the one that's read is accepted" {
  heading = each(
    "x,y,a,b",
    "coin A,coin B,color A,color B",
    "input_a,input_b,output_a,output_b",
    "settingA,settingB,resultA,resultB",
    "Basis 1,Basis 2,Detector 1,Detector 2",
    "choice0,choice1,outcome0,outcome1",
    "Alice's angle,Bob's angle,Alice's colour,Bob's colour",
    "first coin,second coin,first answer,second answer",
    "left question,right question,left answer,right answer",
    "detector setting (A),detector setting (B),detector (A),detector (B)",
    "Station A setting,Station B setting,Station A,Station B",
  )
  names = heading.split(',').list()
  for code in 0..256 {
    order = List.filled_by(4, place => (code >> (2 * place)) % 4)
    if Set.of(order).size < 4 { continue }
    text = "{order.map(column => "{names[column]}").join(",")}\n{four_pairs}"
    if order == [0, 1, 2, 3] {
      expect read(text) == read(four_pairs)
    } else {
      expect read(text) fails Problem.on_line(1, _)
    }
  }
}

type Shows = coin | answer | nothing

// Names for a column, in which * stands for its station, and what each tells a reader.
const column_names: List<(Text, Shows)> = [
  ("coin *", :coin), ("setting_*", :coin), ("basis *", :coin), ("angle *", :coin),
  ("input*", :coin), ("question *", :coin), ("choice *", :coin), ("Polarizer *", :coin),
  ("detector * polarizer", :coin),
  ("answer *", :answer), ("outcome_*", :answer), ("result*", :answer), ("output *", :answer),
  ("color *", :answer), ("colour *", :answer), ("Click *", :answer), ("detector *", :answer),
  ("*", :nothing), ("Station *", :nothing), ("player_*", :nothing), ("station * bit", :nothing),
]

test "a heading is accepted just when it shows that the coins come before the answers" (seed: u16) {
  var rng = random.new(seed)
  for code in 0..81 {
    shown = List.filled_by(4, place => Shows.all[code / 3.pow(place) % 3])
    names = List.filled_by(4, place => {
      choices = column_names.filter(((_, shows)) => shows == shown[place])
      choices[rng.below(choices.size)].0.replace("*", ["A", "B"][place % 2])
    })

    text = "{names.join(",")}\n{four_pairs}"
    is_misplaced = shown[..2].has(:answer) or shown[2..].has(:coin)
    is_unclear = shown[..2].has(:nothing) and shown[2..].has(:nothing)
    if is_misplaced or is_unclear {
      expect read(text) fails Problem.on_line(1, :heading(:order))
    } else {
      expect read(text) == read(four_pairs)
    }
  }
}

test "the coin in coincidence and the angle in entangled show nothing" {
  name = each("coincidence", "entangled photon")
  expect read("{name} A,{name} B,Alice,Bob\n{four_pairs}") fails Problem.on_line(
    1,
    :heading(:order),
  )
}

test "a name that only might be a coin is enough to refuse a heading" {
  name = each("coincidence", "entangled")
  expect read("x,y,{name} result A,{name} result B\n{four_pairs}") fails Problem.on_line(
    1,
    :heading(:order),
  )
}

test "a heading inside a note is never read" {
  expect read("# answer A,answer B,coin A,coin B,time\n{four_pairs}") == read(four_pairs)
}

test "a count's name is read in any letter case, but not as a part of another name" {
  name = each(
    "count",
    "counts",
    "n",
    "trials",
    "coincidences",
    "coincidence count",
    "coincidence counts",
  )
  trials = four_pairs.replace("\n", " 7\n")
  for written in ["{name}", name.upper_ascii(), " {name} ", "\"{name}\""] {
    expect read("x,y,a,b,{written}\n{trials}").rounds() == 28
  }

  for more in ["x", "2", "_", "rate", "dark", "(ms)", name] {
    for other in ["{name}{more}", "{name} {more}", "{more}{name}", "{more} {name}"] {
      expect read("x,y,a,b,{other}\n{trials}") fails Problem.on_line(1, :heading(:count(_)))
    }
  }
}
