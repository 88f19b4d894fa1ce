import test_tabs { css }
import ./helpers { chop, open_shop, verdict_of }

with test_tabs

test "the help lists the storks' words, and keys don't reach the counter behind it" {
  tab = open_shop()
  chop(tab, "ora")
  tab.click("How to play")
  tab.click("The 303 words that the storks know")
  expect tab.texts(css("details p")).last() == "10 letters: undertaker"
  tab.press("n")
  tab.press("escape")
  expect tab.count(css("dialog")) == 0 and verdict_of(tab).starts_with("ORA…")
}

test "the help explains rescues and the champion" {
  tab = open_shop()
  tab.click("How to play")
  for words in [
    "three rescues",
    "swaps it for a scrap",
    "earns a rosette",
    "the champion's words",
  ] {
    expect tab.has_text(css("dialog"), words)
  }
}

test "the help opens at its top on a phone that's on its side" {
  tab = open_shop()
  tab.resize(640, 360)
  tab.click("How to play")
  expect tab.bounding_box(css("dialog h2")).y >= tab.bounding_box(css("dialog")).y
}
