// Picking a word, previewing it and chopping it, on the whole page.
import test_tabs { css }
import ./helpers {
  chop, click_links, click_scene, letter_counts, open_shop, outlook_of, spell, verdict_of,
}
import ./scene/layout { tall, wide }

with test_tabs

test "a typed word is priced, chopped and accounted for" {
  tab = open_shop()
  expect verdict_of(tab) == "Spell a word of 4, 5 or 6 letters, from left to right."
  spell(tab, "orange")
  expect verdict_of(tab) == "Chef Amara will pay 21 for ORANGE."
  expect outlook_of(tab) == "2 scraps fall, but the storks can't spell anything yet."
  expect letter_counts(tab) == [40, 0, 0, 0]
  tab.click("Chop")
  expect letter_counts(tab) == [32, 6, 2, 0]
  expect tab.texts(css("#parcels li")) == ["ORANGE 21"]
  expect tab.texts(css("#pavement p")) == ["A H"]
  expect verdict_of(tab) == "Spell a word of 3, 4 or 5 letters, from left to right."
}

test "the storks eat the meal that was previewed" {
  tab = open_shop()
  chop(tab, "orange brave")
  spell(tab, "hammer")
  expect outlook_of(tab) == "2 scraps fall, and the storks eat LARVA for 10."
  tab.press("escape")
  spell(tab, "here")
  expect outlook_of(tab) == "5 scraps fall, and the storks eat LARVA and HAM for 16."
  tab.press("enter")
  expect tab.texts(css("#storks li")) == ["LARVA 10", "HAM 6"]
  expect tab.texts(css("#pavement p")) == ["L M N P Y"]
  expect tab.texts(css("#counter p")) == ["H A T I R L B E D I L L"]
  expect tab.texts(css(".total")) == ["Your takings: 46", "Their score: 16"]
  expect letter_counts(tab) == [12, 15, 5, 8]
}

test "links are picked by clicking in any order, and a second click puts one back" {
  tab = open_shop()
  click_links(tab, [7, 2, 5, 6, 3, 5])
  expect verdict_of(tab) == "Aunt Rose will pay 10 for RAGE."
  tab.press("enter")

  // Nothing is picked where a link used to be, or on a bare part of the pavement.
  click_links(tab, [0])
  click_scene(tab, wide.scraps.at(0.9, 0.5))
  expect verdict_of(tab) == "Spell a word of 3, 5 or 6 letters, from left to right."
}

test "on a phone, the sausage has ten links to a row" {
  tab = open_shop()
  tab.resize(400, 850)
  click_links(tab, [10, 14], layout: tall)
  expect verdict_of(tab) == "PB… The orders are for 4, 5 or 6 letters."
}

test "a mistake is explained, and can't be chopped" {
  tab = open_shop()
  chop(tab, "ran")
  expect verdict_of(tab) == "RAN… The orders are for 4, 5 or 6 letters."
  chop(tab, "h")
  expect verdict_of(tab) == "RANH isn't a word that the customers know." and tab.is_disabled("Chop")
  spell(tab, "z")
  expect verdict_of(tab) == "There's no Z further along the sausage."
  expect letter_counts(tab) == [40, 0, 0, 0]
  for key in ["backspace", "backspace", "ctrl+a", "7", "shift+g"] { tab.press(key) }
  expect verdict_of(tab) == "Aunt Rose will pay 10 for RANG."
}

test "pressing Enter twice chops once" {
  tab = open_shop()
  chop(tab, "orange")
  tab.press("enter")
  expect letter_counts(tab) == [32, 6, 2, 0]
}

test "closing early is previewed, and can be called off" {
  tab = open_shop()
  chop(tab, "orange brave here")
  tab.click("Close shop")
  expect outlook_of(tab) == "12 scraps fall, and the storks eat BELLY, DIRT and HAM for 24."
  tab.click("Stay open")
  tab.press("enter")
  expect letter_counts(tab) == [12, 15, 5, 8]
  tab.click("Close shop")
  tab.click("Sweep up")
  expect verdict_of(tab) == "You beat the storks, 46 to 40!"
}

test "random clicks and keys don't break the page" {
  set_time_limit(120s)
  tab = open_shop()
  chop(tab, "orange")
  tab.run_random_steps(40)
}
