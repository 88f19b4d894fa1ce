// The champion's margin, and the rosette for matching it.
import test_tabs { BrowserTab, css }
import ./helpers { chop, open_shop, outlook_of, saved_week, verdict_of }

with test_tabs

fn open_still(saved: Str? = none) -> BrowserTab {
  tab = open_shop(saved: saved)
  tab.set_reduced_motion(true)
  tab
}

test "the champion's margin is shown with the stars' goals" {
  tab = open_shop(saved: `{"today":"tuesday"}`)
  expect outlook_of(tab).ends_with("Win by 30 for two stars, 59 for three, 88 for a rosette.")
}

test "matching the champion earns a rosette, which outlasts Undo, a new sausage and a reload" {
  set_time_limit(120s)
  tab = open_still()
  chop(tab, "orange van brave hammer hair bed")
  tab.click("Sweep up")
  expect verdict_of(tab) == "You beat the storks, 79 to 10!"
  expect outlook_of(tab) == "That's three stars. Win by the champion's 81 for a rosette."
  expect tab.is_visible("Monday, 3 stars") and tab.count(css(".rosette")) == 0
  tab.click("Try again")
  chop(tab, "orange van bea↓r hammer p↓earl bed h↓ill")
  expect verdict_of(tab) == "You beat the storks, 89 to 8!"
  expect outlook_of(tab) == "That's three stars and a rosette. The champion wins by 81."
  tab.click("Undo")
  tab.click("New sausage")
  tab.click("Start over")
  tab.reload()
  expect tab.is_visible("Monday, 3 stars and a rosette") and tab.count(css(".rosette")) == 1
}

test "a day that was saved with the lead but no rosette earns it when its last move is made again" {
  set_time_limit(120s)
  tab = open_still()
  chop(tab, "orange van bea↓r hammer p↓earl bed h↓ill")
  tab.store(:local, "week", saved_week(tab).replace(`,"has_rosette":true`, ""))
  expect tab.is_visible("Monday, 3 stars") and outlook_of(tab).ends_with("81 for a rosette.")
  tab.click("Undo")
  chop(tab, "h↓ill")
  expect tab.is_visible("Monday, 3 stars and a rosette")
}
