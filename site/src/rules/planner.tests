import ./days { Day, sausage_for }
import ./game { Game }
import ./steps { follow }

test "the real rules accept each plan, and score it as the planner did" {
  set_time_limit(120s)
  day = Day.all[each(0..5)]
  letters = sausage_for(day, each(1..9)).letters
  plan = plan_for(letters, day.storks)
  expect follow(Game(letters, day.storks), plan.steps)?.lead() == plan.lead
  expect plan.steps.all(step => everyday.has(step.word))
}

test "a plan uses a rescue where it pays" {
  expect plan_for("HLAMBAT", 5).steps
    == [Step { word: "LAMB" }, Step { word: "HAT", twist: :rescue(0) }]
}

test "with nothing to sell, the plan is to sweep up" {
  plan = plan_for("XAWQ", 2)
  expect plan.steps.is_empty() and plan.lead == -6
}
