// What a host does and reads, for the page tests. A round is written as the two coins and then the
// two answers, so "HTrb" is heads and tails, with red and blue. A dash is a missing answer.
import test_tabs { BrowserTab, css, open_tab, role }

pub const won = "TTrr "
pub const lost = "TTrb "

pub fn open_crowd() -> BrowserTab { open_tab("/?screen=crowd") }

// Starts a game from any screen, so long as none is in progress. A name that isn't given is left as
// the form has it.
pub fn begin(tab: BrowserTab, rounds: Int, left: Str = "", right: Str = "") {
  tab.click(role(:tab, "Game"))
  if tab.count(role(:button, "Next pair")) > 0 { tab.click("Next pair") }
  if left != "" { tab.type("First player", left) }
  if right != "" { tab.type("Second player", right) }
  tab.type("Rounds", "{rounds}")
  tab.click("Fix the rounds and start")
}

// A new tab, in which Alice and Bob are about to play their first round.
pub fn open_game(rounds: Int) -> BrowserTab {
  tab = open_tab("/")
  begin(tab, rounds)
  tab
}

pub fn play_game(tab: BrowserTab, rounds: Str) {
  begin(tab, rounds.words().list().size)
  play(tab, rounds)
}

pub fn stop_game(tab: BrowserTab) {
  tab.click("Stop early")
  tab.click("Stop the game")
}

pub fn fix_challenge(tab: BrowserTab, rounds: Int) {
  tab.click("Today")
  tab.type("Rounds in the challenge", "{rounds}")
  tab.click("Fix the challenge")
}

pub fn stop_challenge(tab: BrowserTab) {
  tab.click("Today")
  tab.click("Stop the challenge")
  tab.click("Stop it")
}

table key_label(letter: u8) -> Str {
  'H'  => "Heads"
  'T'  => "Tails"
  'r'  => "Red"
  'b'  => "Blue"
  else => "No answer"
}

// The button for each of a round's letters.
pub fn keys_for(round: Str) -> List<Text> {
  List.filled_by(round.size, place => "{["Alice", "Bob"][place % 2]}: {key_label(round[place])}")
}

pub fn tap_in(tab: BrowserTab, round: Str) {
  for key in keys_for(round) { tab.click(key) }
}

pub fn play(tab: BrowserTab, rounds: Str) {
  for round in rounds.words() {
    tap_in(tab, round)
    tab.click("Score the round")
  }
}

// Presses keys on the keyboard, as in "w p a k g".
pub fn press_keys(tab: BrowserTab, keys: Str) {
  for key in keys.words() { tab.press(key) }
}

pub fn clear_day(tab: BrowserTab) {
  tab.click("Today")
  tab.click("Clear the day")
  tab.click("Clear them")
}

// The lines of a new download, from its headings on.
pub fn download(tab: BrowserTab) -> List<Text> {
  tab.click("Today")
  tab.click("Download every round")
  files = tab.downloads()
  files[files.size - 1].text().lines().map(line => "{line}")
}

// Opens the correction of the latest round, which has this number, and presses keys such as
// "Bob: Red". The offer says `whose` game it is, unless that game is on show.
pub fn open_correction(tab: BrowserTab, number: Int, keys: [Text], whose: Str = "") {
  tab.click("Correct round {number}{if whose == "" { "" } else { " of {whose}'s game" }}")
  for key in keys { tab.click(css("dialog [aria-label='{key}']")) }
}

pub type SavedAs = win | loss

// This fails unless the dialog offers to save the round as `saved_as`.
pub fn correct(tab: BrowserTab, number: Int, keys: [Text], saved_as: SavedAs, whose: Str = "") {
  open_correction(tab, number, keys, whose: whose)
  tab.click("Save as a {saved_as.name}")
}

pub const paste_box = "Lab results to read"

pub fn paste(tab: BrowserTab, text: Str) {
  tab.click("Lab results")
  tab.type(paste_box, text)
  tab.click("Use these results")
}

pub fn use_example(tab: BrowserTab) {
  tab.click("Lab results")
  tab.click("Fill in an example")
  tab.click("Use these results")
}

// This wins 300 of 400. Station A is silent on 95 heads–heads trials, and on no others.
pub const telling_silences =
  "T,T,red,red,100\nT,H,red,red,100\nH,T,red,red,100\nH,H,red,red,5\nH,H,?,red,95"

// This wins 240 of 400. Station A is silent one time in five, whatever the coins.
pub const even_silences =
  ["T,T", "T,H", "H,T", "H,H"].map(coins => "{coins},red,red,80\n{coins},?,red,20").join("\n")

pub fn reload_lab(tab: BrowserTab) {
  tab.reload()
  tab.click("Lab results")
}

// A new tab, in which the example has just replaced `telling_silences`.
pub fn example_over_a_measurement() -> BrowserTab {
  tab = open_tab("/")
  paste(tab, telling_silences)
  reload_lab(tab)
  use_example(tab)
  expect tab.texts(css(".summary h2")) == ["Made-up lab example: 83.1%"]
  tab
}

// Whether the lab's summary is of a measurement that won so many of 400 trials.
pub fn shows_lab_wins(tab: BrowserTab, wins: Int) -> Bool {
  tab.has_text(css(".summary h2"), "The lab's light")
    and tab.has_text(css(".summary"), "It won {wins} of 400 trials.")
}

// The wins, the losses and the win rate.
pub fn totals(tab: BrowserTab) -> List<Text> { tab.texts(css(".totals dd")) }

// What a screen reader calls an element. A lamp has no other text.
pub fn label(tab: BrowserTab, selector: Str) -> Text {
  tab.attribute(css(selector), "aria-label") else panic("{selector} has no label")
}

// The keys that are down on the left pad, and then on the right.
pub fn pressed(tab: BrowserTab, within: Str) -> List<Text> {
  ["left", "right"].map(seat => {
    tab.texts(css("{within} .pad-{seat} [aria-pressed='true'] > span:not([role])")).join(" ")
  })
}

// A challenge's progress, its headline, its wins and losses, and then any cautions.
pub fn challenge(tab: BrowserTab, number: Int) -> List<Text> {
  [".progress p", "h3", ".wins dd", ".losses dd", ".caution"].flat_map(
    part => tab.texts(css("[aria-label='Challenge {number}'] {part}"))
  )
}

// The sentences under each challenge's headline.
pub fn challenge_reasons(tab: BrowserTab) -> List<Text> { tab.texts(css(".challenge .reason")) }

// All that the band says, apart from its rounds.
pub fn band(crowd: BrowserTab) -> List<Text> {
  crowd.texts(css(".band :is(.waiting, h2, .score > *, h3, .flagged)"))
}

// The band's rounds. Each is its number, both coins, both answers and its result.
pub fn band_rounds(crowd: BrowserTab) -> List<Text> {
  List.filled_by(crowd.count(css(".band li")), index => {
    tile = ".band li:nth-child({index + 1})"
    tokens = [2, 3, 4, 5].map(n => label(crowd, "{tile} > :nth-child({n})"))
    (crowd.texts(css("{tile} .round")) + tokens + crowd.texts(css("{tile} strong"))).join(" ")
  })
}
