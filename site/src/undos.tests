// Taking back a paste of the lab's results.
import test_tabs { BrowserTab, css, open_tab, role }
import ./app
import ./host { even_silences, paste, telling_silences }

with test_tabs

const others_stay = "Other results have been pasted since, so those stay."

fn shows(tab: BrowserTab, won: Int) -> Bool {
  tab.has_text(css(".summary h2"), "The lab's light")
    and tab.has_text(css(".summary"), "It won {won} of 400 trials.")
}

fn reload(tab: BrowserTab) {
  tab.reload()
  tab.click("Lab results")
}

fn example_over_a_measurement() -> BrowserTab {
  tab = open_tab("/")
  paste(tab, telling_silences)
  reload(tab)
  tab.click("Fill in an example")
  tab.click("Use these results")
  expect tab.texts(css(".summary h2")) == ["Made-up lab example: 83.1%"]
  tab
}

test "Undo brings back a measurement that the example replaced" {
  tab = example_over_a_measurement()
  expect tab.is_visible("The earlier results, with 300 of 400 won, were replaced.")
  tab.click("Undo")
  expect shows(tab, 300) and not tab.is_visible(others_stay)
  reload(tab)
  expect shows(tab, 300)
}

test "Undo leaves results that another tab has pasted since, and says so" {
  tab = example_over_a_measurement()
  other = open_tab("/")
  paste(other, even_silences)
  tab.click("Undo")
  expect shows(tab, 240) and shows(other, 240) and tab.is_visible(others_stay)
  reload(tab)
  expect shows(tab, 240)
}

test "a first paste or a refused one offers no Undo" {
  tab = open_tab("/")
  for text in [telling_silences, "T T r pink"] {
    paste(tab, text)
    expect shows(tab, 300) and tab.count(role(:button, "Undo")) == 0
  }
}
