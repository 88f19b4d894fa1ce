import json
import test_tabs { css, wait }
import ./helpers { chop, letter_counts, open_shop, open_still, saved_week, spell, verdict_of }
import ./rules/days { Day, sausage_for }
import ./rules/week { Round, Week }

with test_tabs

test "a half-cut sausage is only replaced after asking" {
  tab = open_shop()
  first = tab.texts(css("#counter p"))
  chop(tab, "orange")
  tab.click("New sausage")
  tab.click("Cancel")
  expect letter_counts(tab) == [32, 6, 2, 0]
  tab.click("New sausage")
  tab.click("Start over")
  expect letter_counts(tab) == [40, 0, 0, 0] and tab.texts(css("#counter p")) != first
}

test "New sausage asks after closing and before a cut, and offers the way back to the first" {
  set_time_limit(120s)
  tab = open_still()
  chop(tab, "orange van brave hammer hair bed")
  won = saved_week(tab)
  tab.click("New sausage")
  expect tab.texts(css("dialog button")) == ["Cancel", "Start over"]
  tab.click("Cancel")
  expect saved_week(tab) == won and verdict_of(tab) == "You beat the storks, 79 to 10!"
  tab.click("New sausage")
  tab.click("Start over")
  expect not tab.has_text(css("#counter p"), "A O R A N H G E")
  tab.click("Hint (3)")
  tab.click("New sausage")
  tab.click("Back to the first sausage")
  expect letter_counts(tab) == [40, 0, 0, 0]
  expect tab.texts(css("#counter p"))[0].starts_with("A O R A N H G E")
  expect tab.is_enabled("Hint (3)") and tab.is_visible("Monday, 3 stars")
}

test "at any stage of any sausage, a slip on New sausage loses nothing, and the first isn't lost" {
  set_time_limit(180s)
  (day, seed) = each((Day.monday, 1), (Day.monday, 2), (Day.friday, 1), (Day.friday, 0))
  solution = sausage_for(day, seed).solution
  tab = open_shop()
  for made in [0, 1, solution.size - 1, solution.size] {
    var week = Week { today: day, rounds: [Round { seed: 7, best: 1 }; 5] }
    week.round() = Round { seed, moves: solution[..made], hints: [60], best: 2 }
    tab.store(:local, "week", json.encode(week))

    // The second Enter lands on the question.
    tab.press_in("New sausage", "enter")
    expect tab.is_visible("Back to the first sausage") == (seed != 1)
    tab.press("enter")
    expect saved_week(tab) == json.encode(week)
    if seed == 1 { continue }
    tab.click("New sausage")
    tab.click("Back to the first sausage")
    week.round() = Round { seed: 1, best: 2 }
    expect saved_week(tab) == json.encode(week)
  }
}

test "a second press on the last Chop loses nothing, since Stuff another asks first" {
  set_time_limit(120s)
  tab = open_shop()
  tab.set_reduced_motion(each(false, true))
  chop(tab, "meal")
  spell(tab, "bed")
  box = tab.bounding_box(css(".buttons .primary"))
  tab.point_at(css(".buttons .primary"), box.width / 2.0, box.height / 2.0)
  for _ in 0..2 {
    tab.pointer_down()
    tab.pointer_up()
    wait(700ms)
  }

  expect verdict_of(tab) == "You lost to the storks, 16 to 48."
  ended = saved_week(tab)
  expect tab.is_visible("Start on a new sausage?")
  tab.click("Cancel")
  tab.click("Stuff another")
  expect tab.texts(css("dialog button")) == ["Cancel", "Start over"]
  tab.click("Cancel")
  expect saved_week(tab) == ended
  tab.click("Undo")
  expect tab.texts(css(".total")) == ["Your takings: 10", "Their score: 28"]
  tab.click("Hint (3)")
  tab.press("escape")
  chop(tab, "bed")
  tab.click("Stuff another")
  tab.click("Start over")
  expect letter_counts(tab) == [40, 0, 0, 0] and tab.is_enabled("Hint (3)")
  expect not tab.has_text(css("#counter p"), "A O R A N H G E")
}

test "at any stage of a day, no one press in the bar replaces a sausage" {
  set_time_limit(180s)
  day = each(Day.monday, Day.friday)
  solution = sausage_for(day, 7).solution
  tab = open_shop()
  for moves in [[], solution[..1].list(), [:sweep], solution] {
    var week = Week { today: day, rounds: [Round { seed: 7 }; 5] }
    week.round().moves = moves
    tab.store(:local, "week", json.encode(week))
    for label in tab.texts(css(".buttons button:enabled")) {
      tab.store(:local, "week", json.encode(week))
      tab.reload()
      tab.click(label)
      expect json.decode<Week>(saved_week(tab)).rounds.all(round => round.seed == 7)
      tab.press("escape")
    }
  }
}
