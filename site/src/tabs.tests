// A tab that's frozen, or in the browser's history, can miss what another one saves.
import json
import test_tabs { BrowserTab, css }
import ./helpers { chop, letter_counts, open_shop, rescues_of, saved_week, spell, verdict_of }
import ./rules/days { sausage_for }
import ./rules/week { Change, Week }

with test_tabs

// WATCH has been cut on Friday, and ORANGE on Monday, which is showing.
fn open_two_days() -> BrowserTab {
  open_shop(
    saved: `{"today":"monday","rounds":[{"moves":[{"cut":[1,2,3,4,6,7]}]},{},{},{},{"moves":[{"cut":[1,3,4,6,7]}]}]}`
  )
}

test "a tab that missed a change of day doesn't act on the day that it isn't showing" {
  tab = open_two_days()
  spell(tab, "brave")
  elsewhere = saved_week(tab).replace("monday", "friday")
  tab.store(:local, "week", elsewhere, is_heard: false)
  tab.click(each("Chop", "Undo", "Hint (3)"))
  expect saved_week(tab) == elsewhere
  expect tab.texts(css("#parcels li")) == ["WATCH 15"]
  expect verdict_of(tab) == "The game had moved on in another tab."
}

test "a tab that missed an undo doesn't make a cut that it never previewed" {
  tab = open_shop()
  chop(tab, "orange")
  undone = saved_week(tab)
  chop(tab, "van")
  spell(tab, "brave")
  tab.store(:local, "week", undone, is_heard: false)
  tab.click("Chop")
  expect letter_counts(tab) == [32, 6, 2, 0]
  chop(tab, "brave")
  expect letter_counts(tab) == [21, 11, 8, 0]
}

test "two tabs can't both rescue the same scrap" {
  set_time_limit(120s)
  tab = open_shop()
  chop(tab, "orange van")
  var elsewhere = json.decode<Week>(saved_week(tab))
  bear = elsewhere.game().find_rescue("BEAR", 2) else panic("there's an A on the pavement")
  expect elsewhere.apply(:make(bear), copy elsewhere)
  spell(tab, "ha↓ir")
  is_heard = each(true, false)
  tab.store(:local, "week", json.encode(elsewhere), is_heard: is_heard)
  if not is_heard { tab.click("Chop") }
  expect saved_week(tab) == json.encode(elsewhere) and rescues_of(tab) == "2 rescues left"
  expect tab.is_visible("Close shop")
}

test "agreeing to replace one day's sausage doesn't replace another's" {
  tab = open_two_days()
  tab.click("New sausage")
  elsewhere = saved_week(tab).replace("monday", "friday")
  tab.store(:local, "week", elsewhere)
  tab.click("Start over")
  expect saved_week(tab) == elsewhere
}

test "a cut that's refused because the day has ended elsewhere isn't blamed for the loss" {
  tab = open_shop()
  spell(tab, "orange")
  tab.store(:local, "week", `{"rounds":[{"moves":["sweep"]},{},{},{},{}]}`, is_heard: false)
  tab.press("enter")
  expect verdict_of(tab) == "The game had moved on in another tab. You lost to the storks, 0 to 62."
}

test "a refusal is explained at every stage that the other tab may have reached" {
  set_time_limit(120s)
  tab = open_two_days()
  solution = sausage_for(:monday, 1).solution
  for made in reverse 0..=solution.size {
    var elsewhere = Week {}
    elsewhere.round().moves = solution[..made]
    tab.store(:local, "week", json.encode(elsewhere), is_heard: false)
    tab.click("Undo")
    expect verdict_of(tab).starts_with("The game had moved on in another tab.")
    expect saved_week(tab) == json.encode(elsewhere)
  }
}

test "agreeing to lose one cut doesn't lose those that another tab has made since" {
  set_time_limit(120s)
  tab = open_two_days()
  tab.click("New sausage")
  chop(open_shop(), "van brave")
  tab.click("Start over")
  expect tab.texts(css("#parcels li")) == ["ORANGE 21", "VAN 6", "BRAVE 15"]
}

test "whatever another tab does while the question is up, starting over is refused and says so" {
  set_time_limit(120s)
  tab = open_two_days()
  tab.click("New sausage")
  seen = json.decode<Week>(saved_week(tab))
  var elsewhere = copy seen
  changes: List<Change> = [:make(:cut([8, 9, 11])), :make(:sweep), :undo, :restart(1), :restart(2)]
  if changes.get(each(0..6)) is some(change) {
    expect elsewhere.apply(change, seen)
  } else {
    elsewhere.today = :friday
  }

  tab.store(:local, "week", json.encode(elsewhere))
  tab.click("Start over")
  expect saved_week(tab) == json.encode(elsewhere)
  expect verdict_of(tab).starts_with("The game had moved on in another tab.")
}

test "going back to the first sausage doesn't lose a cut that another tab has made since" {
  tab = open_shop(saved: `{"rounds":[{"seed":2},{},{},{},{}]}`)
  tab.click("New sausage")
  var elsewhere = Week {}
  expect elsewhere.apply(:restart(2), copy elsewhere)
  expect elsewhere.apply(:make(sausage_for(:monday, 2).solution[0]), copy elsewhere)
  tab.store(:local, "week", json.encode(elsewhere))
  tab.click("Back to the first sausage")
  expect saved_week(tab) == json.encode(elsewhere)
  expect verdict_of(tab) == "The game had moved on in another tab."
}

test "a reload keeps the day, and a move in another tab drops this one's picks" {
  set_time_limit(120s)
  tab = open_shop()
  chop(tab, "orange")
  tab.reload()
  expect letter_counts(tab) == [32, 6, 2, 0]
  spell(tab, "ham")
  chop(open_shop(), "brave")
  expect letter_counts(tab) == [21, 11, 8, 0] and tab.is_disabled("Chop")
}
