import ./days { sausage_for }
import ./words { everyday }

// A change here moves the goals that people are playing for.
test "the first five champions win by what they did" {
  margins = Day.all.map(day => champion_for(day, sausage_for(day, 1)).margin())
  expect margins == [81, 88, 71, 73, 71]
}

test "the champion uses everyday words, and beats the old butcher on three sausages in four" {
  set_time_limit(240s)
  day = Day.all[each(0..5)]
  var ahead = 0
  for seed in 0..40 {
    sausage = sausage_for(day, seed)
    champion = champion_for(day, sausage)
    expect champion.end.parcels.map(parcel => parcel.text) == champion.steps.map(step => step.word)
    expect champion.steps.all(step => everyday.has(step.word))
    expect champion.margin() >= sausage.old_butchers_margin
    ahead += Int(champion.margin() > sausage.old_butchers_margin)
  }

  expect ahead >= 30
}

test "where the planner falls short, the champion cuts as the old butcher does" {
  (day, seed) = each((Day.monday, 2915), (Day.tuesday, 2988), (Day.friday, 1917))
  sausage = sausage_for(day, seed)
  start = Game(sausage.letters, day.storks)
  expect follow(start, plan_for(sausage.letters, day.storks).steps) is some(planned)
    and planned.lead() < sausage.old_butchers_margin
  expect champion_for(day, sausage).margin() == sausage.old_butchers_margin
}
