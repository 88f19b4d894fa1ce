import ./days { replay, sausage_for }
import ./words { everyday }

// A change here moves the goals that people are playing for.
test "the first five champions win by what they did" {
  margins = Day.all.map(day => champion_for(day, sausage_for(day, 1)).margin())
  expect margins == [81, 88, 71, 73, 71]
}

test "the champion uses everyday words, and beats the old butcher on three sausages in four" {
  set_time_limit(240s)
  day = Day.all[each(0..5)]
  var ahead = 0
  for seed in 0..40 {
    sausage = sausage_for(day, seed)
    (champion, par) = (champion_for(day, sausage), sausage.par)
    expect champion.game.parcels.map(parcel => parcel.text) == champion.steps.map(step => step.word)
    expect champion.steps.all(step => everyday.has(step.word)) and champion.margin() >= par
    ahead += Int(champion.margin() > par)
  }

  expect ahead >= 30
}

test "where the planner falls short, the champion cuts as the old butcher does" {
  (day, seed) = each((Day.monday, 2915), (Day.tuesday, 2988), (Day.friday, 1917))
  sausage = sausage_for(day, seed)
  start = Game(sausage.letters, day.storks)
  expect follow(start, plan_for(sausage.letters, day.storks).steps) is some(planned)
    and planned.lead() < sausage.par
  expect champion_for(day, sausage).margin() == sausage.par
}

test "the old butcher's words are the ones that he cut, and give both of his scores" {
  set_time_limit(120s)
  day = Day.all[each(0..5)]
  for seed in 0..200 {
    sausage = sausage_for(day, seed)
    (his, cut) = (old_butcher_for(day, sausage), replay(day, sausage.letters, sausage.solution))
    end = follow(Game(sausage.letters, day.storks), his.steps) else panic("a step was refused")
    expect his.steps.map(step => step.word) == cut.parcels.map(word => word.text)
    expect (end.takings(), end.stork_score()) == (cut.takings(), cut.stork_score())
  }
}
