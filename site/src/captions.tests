import test_tabs { css }
import ./helpers { chop, open_still, outlook_of, spell, verdict_of, week_on }

with test_tabs

test "the caption says how to pick until there's a move to preview, such as closing" {
  tab = open_still(after: "orange")
  expect outlook_of(tab) == "Pick or type its letters. Any that you skip will fall to the storks."

  // A scrap by itself takes nothing off the counter.
  spell(tab, "a↓")
  expect verdict_of(tab).starts_with("A…") and outlook_of(tab).starts_with("Pick or type")
  tab.press("escape")
  chop(tab, "brave")
  tab.click("Close shop")
  expect verdict_of(tab) == "Closing sweeps the rest of the sausage onto the pavement."
  expect outlook_of(tab) == "21 scraps fall, and the storks eat MEATBALL, VERMIN and DRIP for 36."
}

test "a cut that drops nothing says so, and gives the storks nothing" {
  tab = open_still(saved: week_on(:thursday), after: "clock")
  spell(tab, "shoe")
  expect outlook_of(tab) == "Nothing falls, so the storks go hungry."
  tab.press("enter")
  expect tab.texts(css(".total")) == ["Your takings: 25", "Their score: 24"]
}
