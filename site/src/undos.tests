// Taking back a paste or a removal of the lab's results.
import random
import test_tabs { css, open_tab, role }
import ./app
import ./host {
  even_silences, example_over_a_measurement, paste, paste_box, reload_lab, shows_lab_wins,
  telling_silences,
}

with test_tabs

const others_stay = "Other results have been pasted since, so those stay."

test "Undo brings back a measurement that the example replaced" {
  tab = example_over_a_measurement()
  expect tab.is_visible("The earlier results, with 300 of 400 won, were replaced.")
  tab.click("Undo")
  expect shows_lab_wins(tab, 300) and not tab.is_visible(others_stay)
  reload_lab(tab)
  expect shows_lab_wins(tab, 300)
}

test "Undo leaves results that another tab has pasted since, and says so" {
  tab = example_over_a_measurement()
  other = open_tab("/")
  paste(other, even_silences)
  tab.click("Undo")
  expect shows_lab_wins(tab, 240) and shows_lab_wins(other, 240) and tab.is_visible(others_stay)
  reload_lab(tab)
  expect shows_lab_wins(tab, 240)
}

test "a first paste or a refused one offers no Undo" {
  tab = open_tab("/")
  for text in [telling_silences, "T T r pink"] {
    paste(tab, text)
    expect shows_lab_wins(tab, 300) and tab.count(role(:button, "Undo")) == 0
  }
}

test "Undo leaves another tab's paste, even one with the same counts" {
  tab = open_tab("/")
  paste(tab, telling_silences)
  paste(tab, even_silences)
  paste(open_tab("/"), even_silences)
  tab.click("Undo")
  expect shows_lab_wins(tab, 240) and tab.is_visible(others_stay)
}

test "Undo works from another screen, and with storage full" {
  tab = open_tab("/")
  paste(tab, telling_silences)
  tab.set_storage_full(each(false, true))
  paste(tab, even_silences)
  expect shows_lab_wins(tab, 240)
  tab.click("Today")
  tab.click("Undo")
  tab.click("Lab results")
  expect shows_lab_wins(tab, 300)
}

test "undoing a paste that couldn't be saved doesn't erase what another tab has saved since" {
  tab = open_tab("/")
  paste(tab, telling_silences)
  tab.set_storage_full(true)
  paste(tab, "T T r r\nT H r r\nH T r r\nH H r r")
  tab.set_storage_full(false)
  other = open_tab("/")
  paste(other, even_silences)
  tab.click("Undo")
  expect shows_lab_wins(tab, 240) and tab.is_visible(others_stay)
  for either in [tab, other] {
    reload_lab(either)
    expect shows_lab_wins(either, 240)
  }
}

test "results that were saved with no id still open, and Undo brings them back" {
  tab = open_tab("/")
  side = `{"coin":"tails","answer":"red"}`
  batch = `{"round":{"left":SIDE,"right":SIDE},"count":400}`.replace("SIDE", side)
  tab.store(:local, "lab", `{"results":{"batches":[BATCH]}}`.replace("BATCH", batch))
  reload_lab(tab)
  expect shows_lab_wins(tab, 400)
  paste(tab, even_silences)
  tab.click("Undo")
  expect shows_lab_wins(tab, 400)
}

// One paste, as it's kept on paper. It wins `wins` of 100.
data Pasted { step: Int, wins: Int }

// An Undo that's on offer, for the step that put `added` in place of `lost`.
data Offer { lost: Pasted, added: Pasted? }

fn Offer.notice(self) -> Text {
  if @added is none { return "The lab's results were removed." }
  "The earlier results, with {@lost.wins} of 100 won, were replaced."
}

test "in two tabs, whatever is removed or pasted over can be undone, and Undo erases no other paste" {
  set_time_limit(120s)
  var rng = random.new(each(1, 2, 3)), shown: Pasted? = none
  var offers: List<List<Offer>> = [[], []], latest: List<Pasted?> = [none, none]
  tabs = [open_tab("/"), open_tab("/")]
  for tab in tabs { tab.click("Lab results") }
  for step in 0..50 {
    which = rng.below(2)
    tab = tabs[which]
    move = rng.below(6)
    if move < 3 and not offers[which].is_empty() {
      index = rng.below(offers[which].size)
      offer = offers[which].remove(index)
      tab.click(css("[data-kind]:nth-child({index + 1}) button", showing: "Undo"))
      is_refused = shown is not none and shown != offer.added
      expect tab.is_visible(others_stay) == is_refused
      if is_refused { tab.click(css("[data-kind='warning'] button")) } else { shown = offer.lost }
    } else if move == 3 and shown is some(lost) {
      tab.click("Remove these results")
      offers[which].insert(0, Offer { lost, added: none })
      shown = none
    } else {
      // With so few scores, the same counts are often pasted again.
      added = Pasted { step, wins: 10 + rng.below(3) }

      // As a host's paste does, this adds to whatever is in the box.
      tab.paste(
        paste_box,
        "T T r r {added.wins}\nT H r b 1\nH T r b 1\nH H r r {98 - added.wins}\n",
      )
      for _ in 0..=step % 2 { tab.click("Use these results") }
      expect tab.count(css("form [role='alert']")) == 0
      if shown != latest[which] or shown?.wins != some(added.wins) {
        if shown is some(lost) { offers[which].insert(0, Offer { lost, added }) }
        (shown, latest[which]) = (some(added), some(added))
      }
    }

    for i, either in tabs {
      expect either.texts(css(".summary h2")).first()
        == shown.map(it => "The lab's light: {it.wins}%")
      expect either.texts(css("[data-kind]")).map(toast => "{toast.cut_text(" Undo").0}")
        == offers[i].map(offer => offer.notice())
      expect either.value(paste_box) == ""
    }
  }
}

test "undoing a removal doesn't replace results that were pasted since" {
  tab = open_tab("/")
  paste(tab, "T T r r\nT H r r\nH T r r\nH H r r")
  tab.click("Remove these results")
  paste(tab, even_silences)
  tab.click("Undo")
  expect tab.texts(css(".summary h2")) == ["The lab's light: 60%"]
  expect tab.is_visible(others_stay)
}
