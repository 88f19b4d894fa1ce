// The page goes on when its save is damaged, or can't be written.
import test_tabs { css }
import ./helpers { chop, letter_counts, open_shop, spell, verdict_of }

with test_tabs

test "the game goes on when storage is damaged or full" {
  tab = open_shop()
  tab.store(:local, "week", "\{\"today\":")
  tab.reload()
  tab.set_storage_full(true)
  chop(tab, "orange brave")
  expect letter_counts(tab) == [21, 11, 8, 0]
}

test "a save that can't be read doesn't take the player's stars without a word" {
  tab = open_shop(saved: `{"rounds":[{"best":4},{"best":3},{},{},{}]}`)
  expect tab.is_visible("Tuesday, 0 stars")
  expect verdict_of(tab) == "Your saved week couldn't be read, so this is a new one."
  spell(tab, "orange")
  expect verdict_of(tab) == "Chef Amara will pay 21 for ORANGE."
  tab.press("enter")
  tab.store(:local, "week", "[]")
  expect verdict_of(tab).starts_with("Your saved week couldn't be read")
}

test "a saved move that the rules refuse doesn't block the next" {
  tab = open_shop()
  chop(tab, "orange van")
  saved = tab.stored(:local, "week") else panic("nothing was saved")
  tab.store(:local, "week", saved.replace("[8,9,11]", "[8,10,11]"))
  expect tab.texts(css("#parcels li")) == ["ORANGE 21"]
  chop(tab, "brave")
  expect tab.texts(css("#parcels li")) == ["ORANGE 21", "BRAVE 15"]
}
