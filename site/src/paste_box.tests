// The box that results are pasted into: when it's emptied, and what a second press does.
import test_tabs { css, open_tab, role }
import ./app
import ./host {
  even_silences, example_over_a_measurement, paste, paste_box, reload_lab, shows_lab_wins,
  telling_silences, use_example,
}

with test_tabs

test "pressing the button twice is one paste, with one Undo" {
  tab = open_tab("/")
  paste(tab, telling_silences)
  paste(tab, even_silences)
  tab.click("Use these results")
  tab.click("Undo")
  expect shows_lab_wins(tab, 300) and tab.count(role(:button, "Undo")) == 0
}

test "results that are pasted after the example hold none of its trials" {
  tab = open_tab("/")
  use_example(tab)
  tab.click(paste_box)
  tab.paste(paste_box, "\nT,T,red,red,25\nT,H,red,red,25\nH,T,red,red,25\nH,H,red,red,25")
  for _ in 0..2 {
    tab.click("Use these results")
    expect tab.has_text(css(".summary"), "It won 75 of 100 trials.")
    expect tab.value(paste_box) == "" and tab.count(role(:alert)) == 0
  }

  tab.click("Undo")
  expect tab.texts(css(".summary h2")) == ["Made-up lab example: 83.1%"]
  expect tab.count(role(:button, "Undo")) == 0
}

test "a double click's second press does no harm, though the page has moved under it" {
  set_time_limit(120s)
  for (width, height) in [(1280, 720), (360, 740)] {
    tab = open_tab("/", browser: "{width} wide")
    tab.resize(width, height)
    tab.click("Lab results")
    for undos, (text, won) in [(telling_silences, 300), (even_silences[..], 240)] {
      tab.type(paste_box, text)
      expect tab.bounding_box("Use these results").width > 0.0  // This needs a real layout.
      tab.double_click("Use these results")
      expect shows_lab_wins(tab, won) and tab.value(paste_box) == ""
      expect tab.count(role(:alert)) == 0 and tab.count(role(:button, "Undo")) == undos
    }
  }
}

type Afterward = removes | undoes | pastes_elsewhere | types_and_deletes | reloads

test "an empty box is refused, and changes nothing, unless the press repeats the one before" {
  tab = example_over_a_measurement()
  match Afterward.all[each(0..Afterward.all.size)] {
    :removes => tab.click("Remove these results")
    :undoes => tab.click("Undo")
    :pastes_elsewhere => paste(open_tab("/"), even_silences)
    :types_and_deletes => for text in ["T", ""] { tab.type(paste_box, text) }
    :reloads => reload_lab(tab)
  }

  saved = tab.stored(:local, "lab")
  tab.click("Use these results")
  expect tab.texts(role(:alert)) == ["There are no trials here yet."]
  expect saved is not none and tab.stored(:local, "lab") == saved
}

test "a paste that couldn't be saved is saved by pressing again, once there's room" {
  tab = open_tab("/")
  tab.set_storage_full(true)
  paste(tab, telling_silences)
  tab.set_storage_full(false)
  tab.click("Use these results")
  reload_lab(tab)
  expect shows_lab_wins(tab, 300)
}

test "a look at another screen drops a refusal, but keeps the text and the second press" {
  tab = open_tab("/")
  paste(tab, "T,T,r,pink")
  expect tab.has_text(role(:alert), "“pink” isn't an answer.")
  for screen in ["Today", "Lab results"] { tab.click(screen) }
  expect tab.value(paste_box) == "T,T,r,pink" and tab.count(role(:alert)) == 0
  paste(tab, "T,T,r,r,25\nT,H,r,r,25\nH,T,r,r,25\nH,H,r,r,25")
  for button in ["Today", "Lab results", "Use these results"] { tab.click(button) }
  expect tab.texts(css(".summary h2")) == ["The lab's light: 75%"]
  expect tab.count(role(:alert)) == 0 and tab.count(role(:button, "Undo")) == 0
}

test "a refusal goes once the box is changed, by typing or by the example" {
  tab = open_tab("/")
  paste(tab, "")
  expect tab.count(role(:alert)) == 1
  if each(true, false) { tab.type(paste_box, "T") } else { tab.click("Fill in an example") }
  expect tab.value(paste_box) != "" and tab.count(role(:alert)) == 0
}
