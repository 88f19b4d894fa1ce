import ../rules/days { Day, sausage_for, stars_for }
import ../rules/helpers { game_after }

test "the sign's headline goes by the stars that the day has earned" {
  (day, cuts, expected) = each(
    (Day.monday, "ORANGE BRAVE", "The storks stay put"),
    (Day.monday, "ORANGE BRAVE MEAL BED", "A narrow escape"),
    (Day.tuesday, "TIDE WIG NATURE LIBRARY COMB", "A good day's trade"),
    (Day.monday, "ORANGE VAN BRAVE HAMMER HAT BEA↓D", "Master butcher!"),
  )
  var game = game_after(day, cuts)
  game.play(:sweep)
  expect headline(stars_for(game.lead(), sausage_for(day, 1).old_butchers_margin)) == expected
}
