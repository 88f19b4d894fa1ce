// Someone with only a keyboard can make every cut that someone with a mouse can.
import test_tabs { BrowserTab }
import ./helpers { chop, open_shop, outlook_of, spell, verdict_of }
import ./rules/days { Day, sausage_for }

with test_tabs

test "the old butcher's Friday can be cut with the keys alone" {
  set_time_limit(120s)
  tab = open_shop(saved: `{"today":"friday"}`)
  chop(tab, "watch window pig frost jungle")

  // LETTUCE is followed by a second E, and that's the one that he takes.
  spell(tab, "lettuce")
  tab.press("right")
  tab.press("enter")
  chop(tab, "tulip")
  expect verdict_of(tab) == "You beat the storks, 121 to 70!"
}

fn scraps_falling(tab: BrowserTab) -> Int? {
  outlook = outlook_of(tab)
  if outlook.starts_with("Nothing falls") { 0 } else { outlook.cut(' ').0.to_int() }
}

// The number of scraps that would fall tells which link was picked last.
test "the keys can pick any links" (day: Day, drawn: [u8; 3]) {
  set_time_limit(120s)
  letters = sausage_for(day, 1).letters
  positions = List
    .filled_by(day.links, at => at)
    .filter(at => drawn.any(number => Int(number) % day.links == at))
  tab = open_shop(saved: "\{\"today\":\"{day.name}\"}")
  var start = 0
  for picked, position in positions {
    tab.press("{Char(letters[position])}".lower_ascii())
    for skipped in letters[start..position] {
      if skipped == letters[position] { tab.press("right") }
    }

    expect scraps_falling(tab) == position - picked
    start = position + 1
  }
}
