// How a day ends: its stars, and the buttons that follow.
import test_tabs { css, wait }
import ./helpers {
  chop, letter_counts, open_shop, open_still, outlook_of, pavement_of, spell, verdict_of, week_on,
}

with test_tabs

test "a perfect day earns three stars, which a worse one doesn't take away" {
  tab = open_shop()
  expect outlook_of(tab).starts_with("Try ORANGE.")
  chop(tab, "orange van brave hammer hair")
  spell(tab, "bed")

  // Neither the second click nor a stray Enter goes on to Tuesday.
  tab.double_click("Chop")
  tab.press("enter")
  wait(4s)
  expect verdict_of(tab) == "You beat the storks, 79 to 10!"
  expect letter_counts(tab) == [0, 27, 8, 5]
  tab.click("Try again")
  expect letter_counts(tab) == [40, 0, 0, 0]
  tab.click("Close shop")
  tab.click("Sweep up")
  expect verdict_of(tab).starts_with("You lost to the storks, 0 to ")
  expect tab.is_visible("Stuff another")
  tab.reload()
  expect tab.is_visible("Monday, 3 stars")
}

test "a narrow win earns one star, and leads on to the next day" {
  tab = open_shop()
  chop(tab, "orange brave here")
  tab.click("Close shop")
  tab.press("enter")
  expect tab.is_visible("Monday, 1 star")
  expect outlook_of(tab) == "Win by 35 for two stars, 69 for three, 81 for a rosette."
  tab.click("How the old butcher cut it")
  expect tab.texts(css(".old-butcher li")) == ["ORANGE", "VAN", "BRAVE", "HAMMER", "HAIR", "BED"]
  expect tab.has_text(css(".old-butcher p"), " 79 to 10.")
  tab.click("On to Tuesday")
  expect tab.count(css(".old-butcher")) == 0
  expect letter_counts(tab) == [50, 0, 0, 0] and outlook_of(tab).contains("They score 3 a letter.")
}

test "a draw earns no star, and offers another sausage" {
  tab = open_still(after: "orange brave")
  for label in ["Close shop", "Sweep up"] { tab.click(label) }
  expect verdict_of(tab).starts_with("It's a draw, 36 to 36.") and tab.is_visible("Monday, 0 stars")
  expect tab.texts(css(".buttons button")) == ["Undo", "Try again", "Stuff another"]
}

test "half of the old butcher's margin earns two stars, and a point less earns one" {
  set_time_limit(120s)
  tab = open_still(after: "orange brave meal bed")
  expect verdict_of(tab) == "You beat the storks, 52 to 18!" and tab.is_visible("Monday, 1 star")
  tab.click("Tuesday, 0 stars")
  chop(tab, "tide wig nature library comb")
  for label in ["Close shop", "Sweep up"] { tab.click(label) }
  expect verdict_of(tab) == "You beat the storks, 75 to 45!" and tab.is_visible("Tuesday, 2 stars")
}

test "starving the storks earns three stars, but no rosette without the champion's margin" {
  set_time_limit(120s)
  tab = open_still(after: "orange van brave hammer hat bea↓d")
  expect verdict_of(tab) == "You beat the storks, 79 to 0!"
  expect pavement_of(tab) == "E H I I L L L L L P R R Y"
  expect tab.is_visible("Monday, 3 stars") and tab.count(css(".rosette")) == 0
}

test "Friday has no next day, so even three stars lead on to another sausage" {
  set_time_limit(120s)
  tab = open_still(saved: week_on(:friday), after: "watch window pig frost jungle lettuce→ tulip")
  expect tab.is_visible("Friday, 3 stars")
  expect tab.texts(css(".buttons button")) == ["Undo", "Try again", "Stuff another"]
}
