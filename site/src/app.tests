// The page as a whole. Each subject has a .tests file of its own, and they share host.tests.
import test_tabs { css, open_tab, role }
import ./host { open_game, play, press_keys }

with test_tabs

test "whatever is pressed, nothing panics" {
  set_time_limit(120s)
  tab = open_game(4)
  play(tab, "TTrr HHrb")
  tab.run_random_steps(200)
}

test "every screen fits a phone, even with long names" {
  set_time_limit(120s)
  tab = open_tab("/")
  tab.resize(360, 740)
  tab.type("First player", "W".repeat(20))
  tab.type("Second player", "M".repeat(20))
  expect not tab.overflows_horizontally(css("html"))
  tab.click("Fix the rounds and start")
  press_keys(tab, "q o a l g")
  for screen in ["Today", "Lab results", "Why 3 in 4?", "Game"] {
    tab.click(role(:tab, screen))
    expect not tab.overflows_horizontally(css("html"))
  }
}
