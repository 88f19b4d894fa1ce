// Enter chops the word that was typed, or nothing.
import test_tabs { css }
import ./helpers { chop, letter_counts, open_shop, verdict_of }

with test_tabs

test "a letter that isn't there stops the word, until it's taken back" {
  tab = open_shop()
  chop(tab, "chair")
  expect verdict_of(tab) == "There's no C further along the sausage."
  expect letter_counts(tab) == [40, 0, 0, 0] and tab.is_visible("Close shop")
  tab.press("escape")
  chop(tab, "oranges")
  expect verdict_of(tab) == "There's no S further along the sausage."
  expect letter_counts(tab) == [40, 0, 0, 0] and tab.is_visible("Put back")
  expect tab.is_disabled("Chop")
  tab.press("backspace")
  tab.press("enter")
  expect tab.texts(css("#parcels li")) == ["ORANGE 21"]
  expect tab.texts(css("#pavement p")) == ["A H"]
}
