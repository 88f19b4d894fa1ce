import ./helpers { game_after, move_for }
import ./links { text_of }

test "a turn has the shop's own sweep only if its cut leaves links and no order to cut" {
  (cuts, last, is_swept, left) = each(
    ("", "ORANGE", false, 32),
    ("HAIR", "BED", true, 0),
    ("ORANGE VAN BEA↓R HAMMER P↓EARL BED", "H↓ILL", false, 0),
  )
  game = game_after(:monday, cuts)
  turn = turn_for(game, move_for(game, last)) else panic("{last} was refused")
  expect (turn.own_sweep is not none) == is_swept and turn.end().counter.size == left
}

test "a forecast has what falls and what's eaten in both the cut and the sweep" {
  game = game_after(:monday, "ORANGE VAN BRAVE")
  forecast = turn_for(game, move_for(game, "HALL"))?.forecast() else panic("HALL was refused")
  expect text_of(forecast.falling) == "RMMEYREHATIRBEDIL" and forecast.uncut.is_empty()
  expect forecast.meal.words.map(word => word.text) == ["MEATBALL", "DRIP", "EEL"]
}

test "a word that nobody has ordered has no turn" {
  game = game_after(:monday, "")
  expect turn_for(game, move_for(game, "RAN")) is none
}
