import json
import test_tabs { BrowserTab, wait }
import ./helpers { chop, letter_counts, open_shop, saved_week, spell, verdict_of, week_on }
import ./rules/days { replay, sausage_for }
import ./rules/week { Round, Week }
import ./rules/words { everyday }

with test_tabs

test "undo takes back a sweep and then each cut, with the storks' meals and the orders" {
  tab = open_shop()
  expect tab.is_disabled("Undo")
  chop(tab, "orange brave here")
  tab.click("Close shop")
  tab.click("Sweep up")
  expect letter_counts(tab) == [0, 15, 5, 20]
  tab.click("Undo")
  expect letter_counts(tab) == [12, 15, 5, 8]
  tab.double_click("Undo")
  expect letter_counts(tab) == [32, 6, 2, 0]
  expect verdict_of(tab) == "Spell a word of 3, 4 or 5 letters, from left to right."
}

test "there are three hints, which undo doesn't refund, and seeing one again is free" {
  tab = open_shop()
  tab.click("Hint (3)")
  expect verdict_of(tab) == "Chef Amara will pay 21 for ORANGE."
  tab.click("Put back")
  for label in ["Hint (2)", "Hint (2)", "Hint (1)"] {
    tab.click(label)
    tab.press("enter")
  }

  expect tab.is_disabled("Hint (0)")
  tab.click("Undo")
  expect tab.is_enabled("Hint (0)")
}

test "a hint that finds nothing isn't spent" {
  tab = open_shop()

  // This leaves D I L L. Pip would buy ILL, but it isn't one of the everyday words.
  chop(tab, "orange tile")
  tab.click("Hint (3)")
  expect verdict_of(tab) == "No hint comes to mind, though there's still a word to be found."
  expect tab.is_enabled("Hint (3)")
}

test "a different cut that ends at the same link doesn't earn a fourth hint" {
  set_time_limit(120s)
  tab = open_shop()

  // These are ORANGE, BRAVE and MEAL.
  for label in ["Hint (3)", "Hint (2)", "Hint (1)"] {
    tab.click(label)
    tab.press("enter")
  }

  for _ in 0..3 { tab.click("Undo") }

  // The hint here would be VAN.
  chop(tab, "range")
  expect tab.is_disabled("Hint (0)")
}

test "once the hints are spent, no other first or second cut brings a new one" {
  set_time_limit(180s)
  tab = open_shop()
  shown = ["Hint (3)", "Hint (2)", "Hint (1)"].map(label => {
    tab.click(label)
    verdict = verdict_of(tab)
    tab.press("enter")
    verdict
  })

  var week = json.decode<Week>(saved_week(tab))
  kept = week.round().moves[..each(0, 1)].list()
  game = replay(:monday, sausage_for(:monday, 1).letters, kept)
  for cut in everyday.filter(word => game.can_sell(word)).filter_map(word => game.find(word)) {
    week.round().moves = kept + [:cut(cut)]
    tab.store(:local, "week", json.encode(week))
    if tab.is_disabled("Hint (0)") { continue }
    tab.click("Hint (0)")
    expect shown.has(verdict_of(tab))
  }
}

// BED is the last word that Monday's customers will buy.
fn open_at_last_cut(is_still: Bool) -> BrowserTab {
  round = Round { moves: sausage_for(:monday, 1).solution[..5] }
  tab = open_shop(saved: week_on(:monday, round: round))
  tab.set_reduced_motion(is_still)
  spell(tab, "bed")
  tab
}

test "however the last cut is made and shown, it ends the day, and another Enter changes nothing" {
  set_time_limit(120s)
  tab = open_at_last_cut(each(true, false))
  if each(true, false) { tab.press("enter") } else { tab.click("Chop") }
  ended = saved_week(tab)
  for pause in [0s, 140ms, 1s, 5s] {
    wait(pause)
    tab.press("enter")
    expect letter_counts(tab) == [0, 27, 8, 5] and saved_week(tab) == ended
  }
}

test "the last cut can be undone and made again at once" {
  set_time_limit(120s)
  tab = open_at_last_cut(each(true, false))
  tab.press("enter")
  tab.click("Undo")
  expect letter_counts(tab) == [7, 24, 4, 5]
  chop(tab, "bed")
  expect letter_counts(tab) == [0, 27, 8, 5]
}
