// How a day ends: its stars, and the buttons that follow.
import test_tabs { css, wait }
import ./helpers { chop, letter_counts, open_shop, outlook_of, spell, verdict_of }

with test_tabs

test "a perfect day earns three stars, which a worse one doesn't take away" {
  tab = open_shop()
  expect outlook_of(tab).starts_with("Try ORANGE.")
  chop(tab, "orange van brave hammer hair")
  spell(tab, "bed")

  // Neither the second click nor a stray Enter goes on to Tuesday.
  tab.double_click("Chop")
  tab.press("enter")
  wait(4s)
  expect verdict_of(tab) == "You beat the storks, 79 to 10!"
  expect letter_counts(tab) == [0, 27, 8, 5]
  tab.click("Try again")
  expect letter_counts(tab) == [40, 0, 0, 0]
  tab.click("Close shop")
  tab.click("Sweep up")
  expect verdict_of(tab).starts_with("You lost to the storks, 0 to ")
  expect tab.is_visible("Stuff another")
  tab.reload()
  expect tab.is_visible("Monday, 3 stars")
}

test "a narrow win earns one star, and leads on to the next day" {
  tab = open_shop()
  chop(tab, "orange brave here")
  tab.click("Close shop")
  tab.press("enter")
  expect tab.is_visible("Monday, 1 star")
  expect outlook_of(tab) == "Win by 35 for two stars, 69 for three, 81 for a rosette."
  tab.click("How the old butcher cut it")
  expect tab.texts(css(".old-butcher li")) == ["ORANGE", "VAN", "BRAVE", "HAMMER", "HAIR", "BED"]
  expect tab.has_text(css(".old-butcher p"), " 79 to 10.")
  tab.click("On to Tuesday")
  expect tab.count(css(".old-butcher")) == 0
  expect letter_counts(tab) == [50, 0, 0, 0] and outlook_of(tab).contains("They score 3 a letter.")
}
