// Reads back the two drawings.
import test_tabs { BrowserTab, css }
import ./app
import ./host { open_game, play, stop_game }

with test_tabs

fn number(tab: BrowserTab, selector: Str, name: Str) -> F64 {
  tab.attribute(css(selector), name)?.to_float() else panic("{selector} has no {name}")
}

// With 12 rounds, each is 35 units wide. A win is 36 units high, and level is at 136.
test "the race follows the wins, and marks a surprise only at the finish" {
  tab = open_game(12)
  play(tab, "TTrr TTrr HHrr")
  expect tab.attribute(css(".race polyline"), "points") == "12,136 47,127 82,118 117,145"
  expect tab.is_visible("After 3 rounds, they're 0.25 wins behind a pace of three in four.")
  expect ["guessing", "ordinary", "entangled"].map(pace => number(tab, ".race line.{pace}", "y2"))
    == [244.0, 136.0, 91.3]
  expect tab.texts(css(".race text.gate")) == ["surprise", "12 wins"]
  play(tab, "TTrr")
  expect tab.is_visible("After 4 rounds, they're level with a pace of three in four.")
  play(tab, "TTrr TTrr TTrr TTrr")
  expect tab.is_visible("After 8 rounds, they're 1 win ahead of a pace of three in four.")
}

test "the gate opens at 35 of 40, which is halfway from level to perfect" {
  expect number(open_game(40), ".race line.gate", "y2") == 82.0
}

test "the race makes room for a pair that loses everything" {
  tab = open_game(4)
  play(tab, "HHrr ".repeat(4))
  expect number(tab, ".race circle", "cy") == 244.0
}

test "the bars are the chances of each score, and those as good as the pair's are marked" {
  tab = open_game(8)
  play(tab, "TTrr TTrr HHrr TTrr")

  // One to four wins come up 12, 54, 108 and 81 times in 256.
  heights = [1, 2, 3, 4].map(n => number(tab, ".luck rect:nth-of-type({n})", "height"))
  expect heights.map(height => (height / heights[2] * 108.0).round()) == [12.0, 54.0, 108.0, 81.0]
  expect tab.count(css(".luck rect.as-good")) == 2
  expect number(tab, ".luck line.players", "x1") == 309.5
  expect tab.texts(css(".luck text.players")) == ["this pair: 3"]
  expect tab.texts(css(".luck .lead")) == [
    "The best ordinary plan does at least this well about 74 times in 100. That's a running figure, and only round 8 gives a verdict.",
  ]
  stop_game(tab)
  expect tab.is_visible("A game that stops early gets no odds.")
  expect tab.count(css(".luck rect.as-good")) == 0
}

test "a finished game is set against guessing too" {
  tab = open_game(4)
  play(tab, "TTrr ".repeat(4))
  expect tab.has_text(css(".luck .lead"), "Pure guessing does so about 1 time in 16.")
}

fn curve_heights(tab: BrowserTab, name: Str) -> List<F64> {
  points = tab.attribute(css(".luck polyline.{name}"), "points") else ""
  points.words().list().filter_map(point => 244.0 - (try (try point.cut(',').1).to_float()))
}

test "the curves are guessing and light, on the same scale as the bars" {
  tab = open_game(8)
  play(tab, "TTrr HHrr")

  // Light wins both rounds 72.9% of the time, which is the chart's full height of 210.
  expect curve_heights(tab, "entangled").map(height => height.round()) == [6.0, 72.0, 210.0]
  expect curve_heights(tab, "guessing").map(height => height.round()) == [72.0, 144.0, 72.0]
  expect number(tab, ".luck rect:nth-of-type(3)", "height").round() == 162.0
}

fn ends(tab: BrowserTab, line: Str) -> List<F64> {
  ["x1", "x2"].map(name => number(tab, ".race line.{line}", name))
}

test "before the first round, both charts are laid out for the planned length" {
  tab = open_game(40)
  expect tab.texts(css(".race text[y='262']")).join(" ") == "0 5 10 15 20 25 30 35 40"
  expect ends(tab, "ordinary") == [12.0, 432.0]
  expect ends(tab, "finish") == [432.0, 432.0] and ends(tab, "gate") == [432.0, 432.0]
  expect tab.attribute(css(".race text", text: "finish"), "x") == "432"
  expect tab.texts(css(".race text.gate")) == ["surprise", "35+ wins"]
  expect tab.texts(css(".luck svg text")).join(" ") == "10 15 20 25 30 35 40 wins in 40 rounds"
}
