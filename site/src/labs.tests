// Pasting the lab's results.
import test_tabs { BrowserTab, css, open_tab, role }
import ./app
import ./host {
  begin, open_crowd, open_game, paste, paste_box, play, telling_silences, use_example,
}
import ./rules/lab

with test_tabs

// This wins 160 of 200, with 10 of the losses for want of a click.
const run = "T T r r 40\nT H b b 40\nH T r r 40\nH H r b 40\nH H r r 30\nT T ? r 10"

test "pasted results are scored, saved and set beside the players" {
  tab = open_game(12)
  play(tab, "TTrr HHrr")
  paste(tab, run)
  expect tab.texts(css(".summary h2")) == ["The lab's light: 80%"]
  expect tab.has_text(css(".summary"), "It won 160 of 200 trials.")
  expect tab.has_text(css(".summary"), "about 1 time in 17.")
  expect tab.has_text(css(".summary"), "S = 2.40")
  expect tab.texts(css(".summary .flagged")) == [
    "There's a hint of signaling: Station A's answers follow Station B's coin.",
    "Trials with a missing answer are scored as losses: 10 here.",
  ]
  tab.reload()
  expect tab.texts(css(".ladder strong")) == ["50%", "80%", "50%", "75%", "85.4%"]

  // The lab's hint of signaling isn't held against the players.
  expect tab.has_text(css(".signals .lead"), "Too few rounds to tell.")
  expect tab.texts(css(".pairs small")) == ["1 of 1", "0 of 0", "0 of 0", "0 of 1"]

  // Over 12 rounds it gains 0.6 of a win, at 36 units each.
  expect tab.attribute(css(".race line.entangled"), "y2") == "114.4"
  tab.click("Lab results")
  tab.click("Remove these results")
  tab.click("Game")
  expect tab.texts(css(".ladder strong")) == ["50%", "50%", "75%", "85.4%"]
  tab.click("Undo")
  expect tab.texts(css(".ladder .measured strong")) == ["50%", "80%"]
}

// The light in both charts' legends, and then in the rates on Game, on Today and for the crowd.
fn lights(tab: BrowserTab, crowd: BrowserTab) -> List<List<Text>> {
  rates = css(".tone-light .label")
  tab.click("Game")
  on_game = [tab.texts(css(".legend .entangled")), tab.texts(rates)]
  tab.click("Today")
  [on_game[0], on_game[1], tab.texts(rates), crowd.texts(rates)]
}

const perfect: Text = "Perfect entangled light in theory"
const perfect_legends: List<Text> = List.filled(2, "Perfect entangled light (85.4%)")

test "the lab replaces perfect light on the charts and for the crowd, and joins it in the rates" {
  (tab, crowd) = (open_game(4), open_crowd())
  play(tab, "TTrr")
  before = lights(tab, crowd)
  expect before == [perfect_legends, [perfect], [perfect], [perfect]]
  wins = "T,T,r,r,20\nT,H,r,r,20\nH,T,r,r,20\nH,H,r,b,20"
  paste(tab, "{wins}\nT,T,r,b,5\nT,H,r,b,5\nH,T,r,b,5\nH,H,r,r,5")
  measured: Text = "The lab's light 80 of 100 won"
  expect lights(tab, crowd) == [
    List.filled(2, "The lab's light (80%)"),
    [measured, perfect],
    [measured, perfect],
    [measured],
  ]
  tab.click("Lab results")
  tab.click("Remove these results")
  expect lights(tab, crowd) == before
}

test "saved results with no trials leave perfect light on the charts" {
  (tab, crowd) = (open_game(4), open_crowd())
  tab.store(:local, "lab", `{"results":{"batches":[]}}`)
  empty: Text = "The lab's light 0 of 0 won"
  expect lights(tab, crowd) == [perfect_legends, [empty, perfect], [empty, perfect], [empty]]
}

test "a rate is rounded to one decimal, even if that makes it 100%" {
  tab = open_tab("/")
  paste(tab, "T,T,r,r,1125\nT,H,r,r,1125\nH,T,r,r,1125\nH,H,r,b,1124\nH,H,r,r,1")
  expect tab.texts(css(".summary h2")) == ["The lab's light: 100%"]
  expect tab.has_text(css(".summary"), "It won 4,499 of 4,500 trials.")
  expect tab.has_text(css(".summary"), "S = 4.00")
}

test "a bad paste says where, and leaves the earlier results alone" {
  tab = open_tab("/")
  paste(tab, "")
  expect tab.texts(role(:alert)) == ["There are no trials here yet."]
  paste(tab, run)
  expect tab.count(role(:alert)) == 0
  paste(tab, "T T r r\nT H r pink")
  expect tab.has_text(role(:alert), "Line 2: “pink” isn't an answer.")
  expect tab.texts(css(".summary h2")) == ["The lab's light: 80%"]
}

test "a first trial that can't be read refuses the paste" {
  tab = open_tab("/")
  paste(tab, "2,2,2,1\n1,1,1,0\n0,0,1,1\n0,1,1,1\n1,0,1,1")
  expect tab.texts(role(:alert)) == [
    "Line 1: “2” isn't a coin. Write H or T, or 1 or 0. "
      + "If the line is a heading or a note, start it with # and a space.",
  ]
  expect tab.count(css(".summary")) == 0
}

test "the example is called made up wherever it shows" {
  tab = open_game(4)
  tab.click("Add the lab's results")
  tab.click("Fill in an example")
  tab.click("Use these results")
  expect tab.texts(css(".summary h2")) == ["Made-up lab example: 83.1%"]
  expect tab.has_text(css(".summary"), "less than 1 time in a billion")
  expect tab.has_text(css(".signals .lead"), "No hint")
  tab.click("Game")
  expect tab.has_text(css(".ladder"), "Made-up lab example 8,306 of 10,000 won")
  expect tab.has_text(css(".race .legend"), "Made-up lab example (83.1%)")
}

test "results that are too good or too poor are questioned" {
  tab = open_tab("/")
  paste(tab, "T T r r 50\nT H r r 50\nH T r r 50\nH H r b 50")
  expect tab.has_text(css(".summary .flagged"), "more than even perfect entangled light")
  paste(tab, "T T r b\nT H r b\nH T r b\nH H r r")
  expect tab.has_text(css(".summary .flagged"), "This doesn't beat three in four.")

  // The race makes room for a lab that does worse than guessing.
  begin(tab, 40)
  expect tab.attribute(css(".race line.entangled"), "y2") == "244"
}

test "results that light could give, with no trial unanswered, aren't questioned" {
  tab = open_tab("/")
  tab.click("Lab results")
  expect tab.texts(css("main h2")) == ["Paste the lab's results", "What to paste"]
  use_example(tab)
  expect tab.texts(css(".summary .flagged")) == []
  expect tab.texts(css("form h2")) == ["Paste other results"]
  expect tab.texts(css("summary")) == ["What to paste"]
}

test "each way that a paste is refused has its own explanation" {
  tab = open_tab("/")
  tab.click("Lab results")
  refusals: List<(Text, Text)> = [
    ("T,T,r,\"r", "Line 1: its quotation marks don't pair up."),
    ("T T r", "Line 1: it has 3 columns, and needs 4, or 5 with a count."),
    ("T T r r\nT T r r 2", "Line 2: it has 5 columns, but the lines above have 4."),
    (
      "x a y b",
      "Line 1: the columns have to be coin A, coin B, answer A, answer B. "
        + "If they already are, use those names.",
    ),
    ("x y a b time", "Line 1: the fifth column has to be headed “count”, and not “time”."),
    ("T T r r 2.5", "Line 1: “2.5” isn't a count. Write a whole number, with digits only."),
    (
      "T T 0 -1",
      "Line 1: the answers have both “0” and “-1”. Write them all one way, with ? for no click.",
    ),
    ("T T r r 1000000001", "Line 1: that makes more than a billion trials."),
    ("T T r r", "There's no trial with tails–heads. The game needs all four pairs of coins."),
  ]
  for (text, explanation) in refusals {
    tab.type(paste_box, text)
    tab.click("Use these results")
    expect tab.texts(role(:alert)) == [explanation]
  }
}

test "the signaling card names both stations in full on a phone" {
  set_time_limit(120s)
  tab = open_tab("/")
  tab.resize(360, 740)
  paste(tab, each(lab.example, telling_silences))
  expect not tab.overflows_horizontally(css(".comparison .who > span:last-child"))
  expect not tab.overflows_horizontally(css("html"))
}

fn under_fifth_name(name: Str) -> Text {
  """
    coin A,coin B,answer A,answer B,{name}
    T,T,red,red,1001
    T,H,blue,blue,1002
    H,T,red,red,1003
    H,H,red,blue,1004
    T,T,red,blue,1005
    """
}

test "a fifth column that isn't a count is refused, and the text and the earlier results stay" {
  name = each("coincidence time", "event counter", "discount")
  tab = open_tab("/")
  paste(tab, run)
  paste(tab, under_fifth_name(name))
  expect tab.texts(role(:alert))
    == ["Line 1: the fifth column has to be headed “count”, and not “{name}”."]
  expect tab.value(paste_box) == under_fifth_name(name)
  expect tab.has_text(css(".summary"), "It won 160 of 200 trials.")
}

test "a fifth column is read under other names for a count" {
  tab = open_tab("/")
  paste(tab, under_fifth_name(each("Counts", "N", "Coincidences")))
  expect tab.has_text(css(".summary"), "It won 4,010 of 5,015 trials.")
}

// The example's trials in ones and zeros, with the answers in front of the coins.
fn moved_example() -> List<Text> {
  lab.example.lines()[2..].map(line => {
    cells = line.split(',').list().map(cell => "{cell.trim()}")
    bits = [2, 3, 0, 1].map(column => if cells[column] is "H" | "red" { "1" } else { "0" })
    "{bits.join(",")},{cells[4]}"
  })
}

test "results with the answers first are refused, even if their heading hides that" {
  heading = each(
    "Alice click,Bob click,Alice polarizer,Bob polarizer,count",
    "alice_a,bob_b,alice_x,bob_y,count",
    "Alice,Bob,Alice,Bob,count",
  )
  expect moved_example()[0] == "1,1,0,0,1041"
  tab = open_tab("/")
  paste(tab, "{heading}\n{moved_example().join("\n")}")
  expect tab.texts(css(".summary h2")) == []
  expect tab.has_text(role(:alert), "Line 1: the columns have to be coin A, coin B, answer A")
}

test "a heading is accepted if it shows where the coins or the answers are" {
  heading = each(
    "Alice polarizer,Bob polarizer,Alice click,Bob click,count",
    "x,y,a,b,n",
    "Station A setting,Station B setting,Station A,Station B,count",
  )
  tab = open_tab("/")
  paste(tab, "{heading}\n{lab.example.lines()[2..].join("\n")}")
  expect tab.has_text(css(".summary"), "It won 8,306 of 10,000 trials.")
}

test "an unknown heading is refused with the advice to make it a note, which leaves it unchecked" {
  text = "alpha,beta,answer A,answer B,time\nT,T,r,r,25\nT,H,r,r,25\nH,T,r,r,25\nH,H,r,r,25"
  tab = open_tab("/")
  paste(tab, text)
  expect tab.texts(role(:alert)) == [
    "Line 1: “alpha” isn't a coin. Write H or T, or 1 or 0. "
      + "If the line is a heading or a note, start it with # and a space.",
  ]
  paste(tab, "# {text}")
  expect tab.has_text(css(".summary"), "It won 75 of 100 trials.") and tab.count(role(:alert)) == 0
}

test "the station with the stronger leak is named, however many trials there are" {
  unit = each(50, 500, 50_000, 50_000_000)
  (answers, listener, sender) = each(("red,blue", "B", "A"), ("blue,red", "A", "B"))
  lines = ["T,T", "T,H", "H,T"].map(coins => "{coins},red,red,{5 * unit}\n").join("")
  tab = open_tab("/")
  paste(tab, "{lines}H,H,{answers},{3 * unit}\nH,H,blue,blue,{2 * unit}")
  won = "It won {(18 * unit).with_commas()} of {(20 * unit).with_commas()} trials."
  expect tab.has_text(css(".summary"), won)
  for place in [".summary", ".signals .lead"] {
    expect tab.has_text(css(place), "Station {listener}'s answers follow Station {sender}'s coin.")
  }
}
