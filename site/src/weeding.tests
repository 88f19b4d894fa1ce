// Customers refuse slurs and abbreviations, but a day that was saved with one keeps it.
import test_tabs { css }
import ./helpers { chop, letter_counts, open_shop, verdict_of }

with test_tabs

test "a slur or an abbreviation is refused like any unknown word, and BIOME sells" {
  set_time_limit(120s)
  tab = open_shop()
  for (day, word) in [("Wednesday", "PAPIST"), ("Thursday", "MDSE")] {
    tab.click("{day}, 0 stars")
    chop(tab, word.lower_ascii())
    expect verdict_of(tab) == "{word} isn't a word that the customers know."
    expect letter_counts(tab) == [60, 0, 0, 0]
  }

  tab.click("Wednesday, 0 stars")
  chop(tab, "biome")
  expect tab.texts(css("#parcels li")) == ["BIOME 15"]
  expect tab.texts(css("#storks li"))
    == ["CARTILAGE 27", "ENTRAILS 24", "SKELETON 24", "MARROW 18", "PEEL 12"]
  expect tab.texts(css(".total")) == ["Your takings: 15", "Their score: 105"]
}
