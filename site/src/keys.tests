// Someone with only a keyboard can make every cut that someone with a mouse can.
import random
import test_tabs { BrowserTab }
import ./helpers { chop, open_shop, outlook_of, spell, verdict_of }
import ./rules/days { Day, sausage_for }

with test_tabs

test "the old butcher's Friday can be cut with the keys alone" {
  set_time_limit(120s)
  tab = open_shop(saved: `{"today":"friday"}`)

  // LETTUCE is followed by a second E, and that's the one that he takes.
  chop(tab, "watch window pig frost jungle lettuce→ tulip")
  expect verdict_of(tab) == "You beat the storks, 121 to 70!" and tab.is_visible("Friday, 3 stars")
}

fn scraps_falling(tab: BrowserTab) -> Int? {
  outlook = outlook_of(tab)
  if outlook.starts_with("Nothing falls") { 0 } else { outlook.cut(' ').0.to_int() }
}

// The number of scraps that would fall tells which link was picked last.
test "the keys can pick any links" {
  set_time_limit(120s)
  day = Day.all[each(0..5)]
  letters = sausage_for(day, 1).letters
  tab = open_shop(saved: "\{\"today\":\"{day.name}\"}")
  var rng = random.new(Int(day))
  for _ in 0..3 {
    var skipped = List<u8>(), scraps = 0
    for letter in letters {
      if rng.below(10) > 0 {
        skipped.push(letter)
        continue
      }

      tab.press("{Char(letter)}".lower_ascii())
      for _ in 0..skipped.count(other => other == letter) { tab.press("right") }
      scraps += skipped.size
      skipped.clear()
      expect scraps_falling(tab) == scraps
    }

    tab.press("escape")
  }
}

test "a letter slides no further than its last link, or back past the letter before" {
  tab = open_shop()

  // The V is link 8, and the A's are links 0, 3, 9, 16, 21 and 29.
  spell(tab, "va")
  falling = ["left", "right", "right", "right", "right", "left"].map(key => {
    tab.press(key)
    scraps_falling(tab) else panic("no scraps are counted")
  })

  expect falling == [8, 15, 20, 28, 28, 20] and verdict_of(tab).starts_with("VA…")
}
