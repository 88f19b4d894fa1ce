test "the old butcher wins with every sausage, and uses all of it" (day: Day, seed: Int) {
  sausage = sausage_for(day, seed)
  var game = Game(sausage.letters, day.storks)
  for move in sausage.solution { game.play(move) }
  expect sausage.letters.size == day.links
  expect game.is_over()
    and game.lead() == sausage.old_butchers_margin
    and sausage.old_butchers_margin > 0
}

test "a seed always gives the same sausage, and another seed gives another" {
  expect sausage_for(:monday, 1).letters.utf8_lossy() == "AORANHGEVAPNLLBRAVERHAMMEYREHATIRLBEDILL"
  expect sausage_for(:monday, 2).letters != sausage_for(:monday, 1).letters
}

test "a replay stops at a move that's refused" {
  game = replay(:monday, "LAMBSTEAK", [:cut([0, 1, 2, 3]), :cut([0, 1, 2, 3]), :sweep])
  expect game.parcels.size == 1 and game.counter.size == 5
}

test "a draw earns no star" {
  expect [-3, 0, 1, 20, 21, 40, 41, 60].map(lead => stars_for(lead, 41)) == [0, 0, 1, 1, 2, 2, 3, 3]
}

// This reads the sausage as text, with none of the code that it checks.
fn offenses_in(day: Day, seed: Int) -> List<Text> {
  letters = sausage_for(day, seed).letters.utf8_lossy()
  offensive.filter(word => letters.cut_text(word).1 is not none)
}

test "of 200 draws for each day, just those that spell something on the list are passed over" {
  set_time_limit(120s)
  day = Day.all[each(0..5)]
  for draw in 0..200 {
    seed = seed_to_deal(day, draw)
    expect offenses_in(day, seed) == [] and (seed == draw) == offenses_in(day, draw).is_empty()
  }
}

// Going back to one of these deals it whatever it spells.
test "the first five sausages spell nothing on the list" {
  expect Day.all.flat_map(day => offenses_in(day, 1)) == []
}
