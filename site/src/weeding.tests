// Customers refuse slurs and abbreviations, but a day that was saved with one keeps it.
import test_tabs { css }
import ./helpers { chop, letter_counts, open_shop, rescues_of, verdict_of }

with test_tabs

test "a slur or an abbreviation is refused like any unknown word, and BIOME sells" {
  set_time_limit(120s)
  tab = open_shop()
  for (day, word) in [("Wednesday", "PAPIST"), ("Thursday", "MDSE")] {
    tab.click("{day}, 0 stars")
    chop(tab, word.lower_ascii())
    expect verdict_of(tab) == "{word} isn't a word that the customers know."
    expect letter_counts(tab) == [60, 0, 0, 0]
  }

  tab.click("Wednesday, 0 stars")
  chop(tab, "biome")
  expect tab.texts(css("#parcels li")) == ["BIOME 15"]
  expect tab.texts(css("#storks li"))
    == ["CARTILAGE 27", "ENTRAILS 24", "SKELETON 24", "MARROW 18", "PEEL 12"]
  expect tab.texts(css(".total")) == ["Your takings: 15", "Their score: 105"]
}

// The page wrote this before the dictionary was weeded.
const week_with_papist = """
  \{"today":"wednesday","rounds":[
    \{"seed":1,"moves":[],"hinted_at":[],"best":0},
    \{"seed":1,"moves":[],"hinted_at":[],"best":0},
    \{"seed":1,"moves":[\{"cut":[9,14,31,32,36,37]}],"hinted_at":[],"best":0},
    \{"seed":1,"moves":[],"hinted_at":[],"best":0},
    \{"seed":1,"moves":[],"hinted_at":[],"best":0}
  ]}
  """

test "a day that was saved with PAPIST keeps it and can be played on, but can't sell it again" {
  set_time_limit(120s)
  tab = open_shop(saved: week_with_papist)
  expect tab.texts(css(".total")) == ["Your takings: 21", "Their score: 69"]
  expect tab.texts(css("#storks li")) == ["CARTILAGE 27", "MORSEL 18", "BREW 12", "PEEL 12"]
  expect tab.texts(css("#pavement p")) == ["B B B D E E H K N"]
  expect letter_counts(tab) == [22, 6, 9, 23]
  expect rescues_of(tab) == "3 rescues left" and tab.count(css(".rosette")) == 0
  chop(tab, "mode")
  tab.reload()
  expect tab.texts(css("#parcels li")) == ["PAPIST 21", "MODE 10"]
  expect tab.texts(css("#parcels .total")) == ["Your takings: 31"]
  tab.click("Undo")
  tab.click("Undo")
  chop(tab, "papist")
  expect verdict_of(tab) == "PAPIST isn't a word that the customers know."
  expect letter_counts(tab) == [60, 0, 0, 0]
}
