// Someone with only a keyboard can make every cut that someone with a mouse can.
import test_tabs
import ./helpers { chop, open_shop, spell, verdict_of }

with test_tabs

test "the old butcher's Friday can be cut with the keys alone" {
  set_time_limit(120s)
  tab = open_shop(saved: `{"today":"friday"}`)
  chop(tab, "watch window pig frost jungle")

  // LETTUCE is followed by a second E, and that's the one that he takes.
  spell(tab, "lettuce")
  tab.press("right")
  tab.press("enter")
  chop(tab, "tulip")
  expect verdict_of(tab) == "You beat the storks, 121 to 70!"
}
