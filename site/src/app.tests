// The page as a whole. Each subject has a .tests file of its own, and they share host.tests.
import test_tabs { css, open_tab, role }
import ./host { open_game, paste, play, press_keys, totals }

with test_tabs

test "the game and the paste in README.md run as shown" {
  tab = open_game(4)
  if each(true, false) {
    play(tab, "TTrr THbb HTrr HHrb")
  } else {
    press_keys(tab, "w p a k g  w o s l g  q p a k g  q o a l g")
  }

  expect totals(tab) == ["4", "0", "100%"]
  expect tab.texts(css(".outcome h2")) == ["Above three in four, but it could be luck"]
  expect tab.has_text(css(".reason"), "about 32 times in 100")
  lines = """
    coin A, coin B, answer A, answer B
    T, T, red,  red
    T, H, blue, blue
    H, T, red,  red
    H, H, red,  blue
    H, H, blue, blue
    """
  paste(tab, lines)
  expect tab.texts(css(".summary h2")) == ["The lab's light: 80%"]
  expect tab.has_text(css(".summary"), "It won 4 of 5 trials.")
  expect tab.texts(css(".summary .flagged")) == []
}

test "whatever is pressed, nothing panics" {
  set_time_limit(120s)
  tab = open_game(4)
  play(tab, "TTrr HHrb")
  tab.run_random_steps(200)
}

test "every screen fits a phone, even with long names" {
  set_time_limit(120s)
  tab = open_tab("/")
  tab.resize(360, 740)
  tab.type("First player", "W".repeat(20))
  tab.type("Second player", "M".repeat(20))
  expect not tab.overflows_horizontally(css("html"))
  tab.click("Fix the rounds and start")
  press_keys(tab, "q o a l g")
  for screen in ["Today", "Lab results", "Why 3 in 4?", "Game"] {
    tab.click(role(:tab, screen))
    expect not tab.overflows_horizontally(css("html"))
  }
}
