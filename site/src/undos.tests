// Taking back a paste or a removal of the lab's results.
import random
import test_tabs { BrowserTab, css, open_tab, role }
import ./app
import ./host { even_silences, paste, telling_silences, use_example }

with test_tabs

const box = "Lab results to read"
const others_stay = "Other results have been pasted since, so those stay."

fn shows(tab: BrowserTab, won: Int) -> Bool {
  tab.has_text(css(".summary h2"), "The lab's light")
    and tab.has_text(css(".summary"), "It won {won} of 400 trials.")
}

fn reload(tab: BrowserTab) {
  tab.reload()
  tab.click("Lab results")
}

fn example_over_a_measurement() -> BrowserTab {
  tab = open_tab("/")
  paste(tab, telling_silences)
  reload(tab)
  use_example(tab)
  expect tab.texts(css(".summary h2")) == ["Made-up lab example: 83.1%"]
  tab
}

test "Undo brings back a measurement that the example replaced" {
  tab = example_over_a_measurement()
  expect tab.is_visible("The earlier results, with 300 of 400 won, were replaced.")
  tab.click("Undo")
  expect shows(tab, 300) and not tab.is_visible(others_stay)
  reload(tab)
  expect shows(tab, 300)
}

test "Undo leaves results that another tab has pasted since, and says so" {
  tab = example_over_a_measurement()
  other = open_tab("/")
  paste(other, even_silences)
  tab.click("Undo")
  expect shows(tab, 240) and shows(other, 240) and tab.is_visible(others_stay)
  reload(tab)
  expect shows(tab, 240)
}

test "a first paste or a refused one offers no Undo" {
  tab = open_tab("/")
  for text in [telling_silences, "T T r pink"] {
    paste(tab, text)
    expect shows(tab, 300) and tab.count(role(:button, "Undo")) == 0
  }
}

test "pressing the button twice is one paste, with one Undo" {
  tab = open_tab("/")
  paste(tab, telling_silences)
  paste(tab, even_silences)
  tab.click("Use these results")
  tab.click("Undo")
  expect shows(tab, 300) and tab.count(role(:button, "Undo")) == 0
}

test "results that are pasted after the example hold none of its trials" {
  tab = open_tab("/")
  use_example(tab)
  tab.click(box)
  tab.paste(box, "\nT,T,red,red,25\nT,H,red,red,25\nH,T,red,red,25\nH,H,red,red,25")
  for _ in 0..2 {
    tab.click("Use these results")
    expect tab.has_text(css(".summary"), "It won 75 of 100 trials.")
    expect tab.value(box) == "" and tab.count(role(:alert)) == 0
  }

  tab.click("Undo")
  expect tab.texts(css(".summary h2")) == ["Made-up lab example: 83.1%"]
  expect tab.count(role(:button, "Undo")) == 0
}

test "a double click's second press does no harm, though the page has moved under it" {
  set_time_limit(120s)
  for (width, height) in [(1280, 720), (360, 740)] {
    tab = open_tab("/", browser: "{width} wide")
    tab.resize(width, height)
    tab.click("Lab results")
    for undos, (text, won) in [(telling_silences, 300), (even_silences[..], 240)] {
      tab.type(box, text)
      expect tab.bounding_box("Use these results").width > 0.0  // This needs a real layout.
      tab.double_click("Use these results")
      expect shows(tab, won) and tab.value(box) == ""
      expect tab.count(role(:alert)) == 0 and tab.count(role(:button, "Undo")) == undos
    }
  }
}

type Afterward = removes | undoes | pastes_elsewhere | types_and_deletes | reloads

test "an empty box is refused, and changes nothing, unless the press repeats the one before" {
  tab = example_over_a_measurement()
  match Afterward.all[each(0..Afterward.all.size)] {
    :removes => tab.click("Remove these results")
    :undoes => tab.click("Undo")
    :pastes_elsewhere => paste(open_tab("/"), even_silences)
    :types_and_deletes => for text in ["T", ""] { tab.type(box, text) }
    :reloads => reload(tab)
  }

  saved = tab.stored(:local, "lab")
  tab.click("Use these results")
  expect tab.texts(role(:alert)) == ["There are no trials here yet."]
  expect saved is not none and tab.stored(:local, "lab") == saved
}

test "Undo leaves another tab's paste, even one with the same counts" {
  tab = open_tab("/")
  paste(tab, telling_silences)
  paste(tab, even_silences)
  paste(open_tab("/"), even_silences)
  tab.click("Undo")
  expect shows(tab, 240) and tab.is_visible(others_stay)
}

test "Undo works from another screen, and with storage full" {
  tab = open_tab("/")
  paste(tab, telling_silences)
  tab.set_storage_full(each(false, true))
  paste(tab, even_silences)
  expect shows(tab, 240)
  tab.click("Today")
  tab.click("Undo")
  tab.click("Lab results")
  expect shows(tab, 300)
}

test "undoing a paste that couldn't be saved doesn't erase what another tab has saved since" {
  tab = open_tab("/")
  paste(tab, telling_silences)
  tab.set_storage_full(true)
  paste(tab, "T T r r\nT H r r\nH T r r\nH H r r")
  tab.set_storage_full(false)
  other = open_tab("/")
  paste(other, even_silences)
  tab.click("Undo")
  expect shows(tab, 240) and tab.is_visible(others_stay)
  for either in [tab, other] {
    reload(either)
    expect shows(either, 240)
  }
}

test "a paste that couldn't be saved is saved by pressing again, once there's room" {
  tab = open_tab("/")
  tab.set_storage_full(true)
  paste(tab, telling_silences)
  tab.set_storage_full(false)
  tab.click("Use these results")
  reload(tab)
  expect shows(tab, 300)
}

test "results that were saved with no id still open, and Undo brings them back" {
  tab = open_tab("/")
  side = `{"coin":"tails","answer":"red"}`
  batch = `{"round":{"left":SIDE,"right":SIDE},"count":400}`.replace("SIDE", side)
  tab.store(:local, "lab", `{"results":{"batches":[BATCH]}}`.replace("BATCH", batch))
  reload(tab)
  expect shows(tab, 400)
  paste(tab, even_silences)
  tab.click("Undo")
  expect shows(tab, 400)
}

// One paste, as it's kept on paper. It wins `wins` of 100.
data Pasted { step: Int, wins: Int }

// An Undo that's on offer, for the step that put `added` in place of `lost`.
data Offer { lost: Pasted, added: Pasted? }

fn Offer.notice(self) -> Text {
  if @added is none { return "The lab's results were removed." }
  "The earlier results, with {@lost.wins} of 100 won, were replaced."
}

test "in two tabs, whatever is removed or pasted over can be undone, and Undo erases no other paste" {
  set_time_limit(120s)
  var rng = random.new(each(1, 2, 3)), shown: Pasted? = none
  var offers: List<List<Offer>> = [[], []], latest: List<Pasted?> = [none, none]
  tabs = [open_tab("/"), open_tab("/")]
  for tab in tabs { tab.click("Lab results") }
  for step in 0..50 {
    which = rng.below(2)
    tab = tabs[which]
    move = rng.below(6)
    if move < 3 and not offers[which].is_empty() {
      index = rng.below(offers[which].size)
      offer = offers[which].remove(index)
      tab.click(css("[data-kind]:nth-child({index + 1}) button", showing: "Undo"))
      is_refused = shown is not none and shown != offer.added
      expect tab.is_visible(others_stay) == is_refused
      if is_refused { tab.click(css("[data-kind='warning'] button")) } else { shown = offer.lost }
    } else if move == 3 and shown is some(lost) {
      tab.click("Remove these results")
      offers[which].insert(0, Offer { lost, added: none })
      shown = none
    } else {
      // With so few scores, the same counts are often pasted again.
      added = Pasted { step, wins: 10 + rng.below(3) }

      // As a host's paste does, this adds to whatever is in the box.
      tab.paste(box, "T T r r {added.wins}\nT H r b 1\nH T r b 1\nH H r r {98 - added.wins}\n")
      for _ in 0..=step % 2 { tab.click("Use these results") }
      expect tab.count(css("form [role='alert']")) == 0
      if shown != latest[which] or shown?.wins != some(added.wins) {
        if shown is some(lost) { offers[which].insert(0, Offer { lost, added }) }
        (shown, latest[which]) = (some(added), some(added))
      }
    }

    for i, either in tabs {
      expect either.texts(css(".summary h2")).first()
        == shown.map(it => "The lab's light: {it.wins}%")
      expect either.texts(css("[data-kind]")).map(toast => "{toast.cut_text(" Undo").0}")
        == offers[i].map(offer => offer.notice())
      expect either.value(box) == ""
    }
  }
}
