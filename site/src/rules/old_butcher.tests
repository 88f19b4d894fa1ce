import ./days { replay, sausage_for }
import ./steps { follow }

test "the old butcher's words are the ones that he cut, and give both of his scores" {
  set_time_limit(120s)
  day = Day.all[each(0..5)]
  for seed in 0..200 {
    sausage = sausage_for(day, seed)
    (his, cut) = (old_butcher_for(day, sausage), replay(day, sausage.letters, sausage.solution))
    end = follow(Game(sausage.letters, day.storks), his.steps) else panic("a step was refused")
    expect his.steps.map(step => step.word) == cut.parcels.map(word => word.text)
    expect (end.takings(), end.stork_score()) == (cut.takings(), cut.stork_score())
  }
}
