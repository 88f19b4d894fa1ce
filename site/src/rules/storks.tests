import ./links { links_of, text_of }

// Gives the words that are eaten, and then the letters that are left.
fn feed(scraps: Str, menu: [Text]) -> (List<Text>, Text) {
  meal = meal_from(links_of(scraps), menu)
  (meal.words.map(word => word.text), text_of(meal.leftovers))
}

test "the storks rearrange the scraps into the longest word" {
  expect feed("EXNOB", ["BOX", "BONE", "BONES"]) == (["BONE"], "X")
}

test "a tie goes to the word that's first in the alphabet, wherever it is on the menu" {
  expect feed("TMAE", ["TEAM", "MATE", "MEAT"]) == (["MATE"], "")
}

test "they take the longest word even when two short ones would feed them better" {
  expect feed("RATGUM", ["RAT", "GUM", "TRAM"]) == (["TRAM"], "GU")
}

test "a double letter needs two scraps" {
  expect feed("OFAL", ["OFFAL"]) == ([], "OFAL")
  expect feed("FOFAL", ["OFFAL"]) == (["OFFAL"], "")
}

test "they keep eating until they can spell nothing, and don't mind the same word twice" {
  expect feed("RATBONETARZ", ["RAT", "BONE"]) == (["BONE", "RAT", "RAT"], "Z")
}

test "a bare pavement feeds nobody" { expect feed("", ["RAT"]) == ([], "") }
