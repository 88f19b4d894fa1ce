// The champion's way to win, whose margin earns a rosette.
import ./days { Day, Sausage }
import ./game { Game }
import ./old_butcher { old_butcher_for }
import ./planner { plan_for }
import ./steps { follow }
import ./walkthrough { Walkthrough, winning_by }

pub fn champion_for(day: Day, sausage: Sausage) -> Walkthrough {
  // Every rosette can be won, by following the steps that are shown.
  claim identical(follow(Game(sausage.letters, day.storks), result.steps), some(result.end))
  claim result.end.counter.is_empty() and result.margin() >= sausage.old_butchers_margin

  start = Game(sausage.letters, day.storks)
  planned = plan_for(sausage.letters, day.storks).steps
  if winning_by(sausage.old_butchers_margin, start, planned) is some(champion) { return champion }

  // The planner falls short of the old butcher on about one sausage in 4,000.
  old_butcher_for(day, sausage)
}
