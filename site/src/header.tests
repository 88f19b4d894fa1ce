import test_tabs
import ./helpers { chop, letter_counts, open_shop }

with test_tabs

test "looking at another day loses nothing" {
  tab = open_shop()
  chop(tab, "orange")
  tab.click("Friday, 0 stars")
  expect letter_counts(tab) == [60, 0, 0, 0]
  tab.click("Monday, 0 stars")
  expect letter_counts(tab) == [32, 6, 2, 0]
}

test "muting is remembered" {
  tab = open_shop()
  tab.click("Mute")
  tab.reload()
  expect tab.is_visible("Unmute")
}
