import ./days { Day, sausage_for }
import ./links { links_of }

test "a hint passes over a dearer word that would feed the storks" {
  expect hint_for(Game("LAMBSTEAM", 1)) == [4, 5, 6, 7, 8]
  expect hint_for(Game("LIMBESTEAM", 5)) == [0, 1, 2, 4]
}

test "there's no hint for a word that nobody has ordered" {
  expect hint_for(Game("HAT", 2)) is none
}

test "the storks crave each letter that would finish a word, with the longest first" {
  cravings = cravings_for(links_of("JWL")).map(craving => "{Char(craving.letter)} {craving.word}")
  expect cravings == ["O JOWL", "A JAW"]
  expect cravings_for([]).is_empty()
}

test "a hint can always be chopped, and is an everyday word" {
  day = Day.all[each(0..5)]
  var game = Game(sausage_for(day, each(1..4)).letters, day.storks)
  while hint_for(game) is some(positions) { game.play(:cut(positions)) }
  expect not game.parcels.is_empty() and game.parcels.all(word => everyday.has(word.text))
}
