// Rescuing scraps with the keys. ORANGE and VAN leave A, H and P on the pavement.
import test_tabs { css }
import ./helpers {
  chop, letter_counts, open_shop, open_still, outlook_of, pavement_of, rescues_of, spell,
  verdict_of,
}

with test_tabs

test "a rescue starves the storks, is spent by the chop, and is given back by Undo" {
  set_time_limit(120s)
  tab = open_still(after: "orange van")
  expect pavement_of(tab) == "A H P"
  spell(tab, "bear")
  expect outlook_of(tab) == "11 scraps fall, and the storks eat LARVA for 10."
  tab.press("escape")
  spell(tab, "bea↓r")
  expect verdict_of(tab) == "Aunt Rose will pay 10 for BEAR."
  expect outlook_of(tab) == "5 scraps fall, but the storks can't spell anything yet."
  expect rescues_of(tab) == "3 rescues left"
  tab.press("enter")
  expect tab.texts(css(".total")) == ["Your takings: 37", "Their score: 0"]
  expect pavement_of(tab) == "A H L L P R V" and letter_counts(tab) == [20, 13, 7, 0]
  expect rescues_of(tab) == "2 rescues left"
  tab.click("Undo")
  expect pavement_of(tab) == "A H P" and rescues_of(tab) == "3 rescues left"
}

test "the shop stays open for a word that needs a rescue, which no hint gives away" {
  set_time_limit(120s)
  tab = open_still(after: "orange van bea↓r hammer")
  spell(tab, "p")
  expect verdict_of(tab).ends_with("Press ↓ to rescue one.")
  spell(tab, "↓earl")
  expect outlook_of(tab) == "3 scraps fall, and the storks eat TAIL for 8."
  tab.press("enter")
  chop(tab, "bed")
  expect tab.texts(css("#counter p")) == ["I L L"]
  expect verdict_of(tab) == "Spell a word of 4, 6 or 7 letters, from left to right."
  tab.click("Hint (3)")
  expect verdict_of(tab) == "No hint comes to mind, though there's still a word to be found."
  chop(tab, "h↓ill")
  for _ in 0..2 {
    expect verdict_of(tab) == "You beat the storks, 89 to 8!"
    expect letter_counts(tab) == [0, 31, 5, 4] and pavement_of(tab) == "H L R V Y"
    expect tab.is_visible("Monday, 3 stars and a rosette")
    tab.reload()
  }
}

test "with no rescue left, the same counter is swept up" {
  set_time_limit(120s)
  tab = open_still(after: "orange va↓n bea↓r hammer p↓earl bed")
  expect verdict_of(tab) == "You beat the storks, 79 to 8!"
  expect pavement_of(tab) == "H H I L L L R V Y"
}

test "a letter that's only about to fall can't be rescued" {
  set_time_limit(120s)
  tab = open_shop()
  spell(tab, "orangea")
  falling = outlook_of(tab)
  tab.press("down")
  expect verdict_of(tab) == "There's no A on the pavement. The word is still ORANGEA."
  expect outlook_of(tab) == falling
  spell(tab, "p")
  expect verdict_of(tab).starts_with("ORANGEAP…")
}

test "the stop's notice offers ↓ only when it would work, and a refusal leaves the word stopped" {
  set_time_limit(120s)
  tab = open_still(after: "orange van")
  stop = "There's no P further along the sausage."
  spell(tab, "hamp")
  expect verdict_of(tab) == "{stop} Press ↓ to rescue one."
  expect tab.is_disabled("Chop")
  spell(tab, "↓er")
  expect verdict_of(tab).starts_with("HAMPER…")
  tab.press("escape")
  spell(tab, "ha↓mp")
  expect verdict_of(tab) == stop
  spell(tab, "↓e")
  expect verdict_of(tab) == "{stop} A word takes one scrap."
  expect tab.is_disabled("Chop")
  tab.press("backspace")
  expect verdict_of(tab) == "HAM… The orders are for 4, 5 or 7 letters."
  tab.press("escape")
  spell(tab, "é↓")
  expect verdict_of(tab) == "There's no É further along the sausage. There's no É on the pavement."
}

test "a fourth rescue is refused, and trying again brings back all three" {
  set_time_limit(120s)
  tab = open_still(after: "orange va↓n bea↓r h↓ammer")
  expect rescues_of(tab) == "0 rescues left"
  spell(tab, "p")
  expect verdict_of(tab) == "There's no P further along the sausage."
  tab.press("escape")
  spell(tab, "bed↓")
  expect verdict_of(tab) == "You have no rescues left. The word is still BED."
  tab.press("enter")
  expect tab.texts(css("#parcels li")).last() == "BED 6"
  tab.click("Try again")
  expect rescues_of(tab) == "3 rescues left"
}

test "Backspace puts back the last letter, whether it's a link or a scrap" {
  set_time_limit(120s)
  tab = open_still(after: "orange van")
  spell(tab, "bea↓r")
  for word in ["BEA", "BE", "B"] {
    tab.press("backspace")
    expect verdict_of(tab).contains(word) and not verdict_of(tab).contains("BEAR")
  }

  spell(tab, "ear")
  expect outlook_of(tab).starts_with("11 scraps fall")
}

test "the arrows move a link that follows the scrap, and leave the scrap where it is" {
  set_time_limit(120s)
  tab = open_still(after: "orange van")
  spell(tab, "bea↓")
  tab.press("right")
  expect verdict_of(tab) == "BEA… The orders are for 4, 5 or 7 letters."
  expect outlook_of(tab).starts_with("5 scraps fall")
  spell(tab, "r")
  for (key, falling) in [("left", 5), ("right", 12), ("left", 5)] {
    tab.press(key)
    expect verdict_of(tab) == "Aunt Rose will pay 10 for BEAR."
    expect outlook_of(tab).starts_with("{falling} scraps fall")
  }
}

test "whatever puts back all the picks puts back the scrap too" {
  set_time_limit(120s)
  tab = open_still(after: "orange van")
  for way in ["escape", "Put back", "Monday, 0 stars", "Hint (3)", "Undo"] {
    spell(tab, "h↓")
    expect verdict_of(tab).starts_with("H…")
    if way == "escape" { tab.press(way) } else { tab.click(way) }
    if way == "Hint (3)" {
      expect verdict_of(tab) == "PC Okello will pay 15 for BRAVE."
      tab.press("escape")
    }

    expect verdict_of(tab).starts_with("Spell a word")
  }
}
