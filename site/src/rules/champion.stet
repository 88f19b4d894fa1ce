// The old butcher's way to win, and the champion's, whose lead earns a rosette.
import ./days { Day, Sausage }
import ./game { Game }
import ./planner { plan_for }
import ./steps { Step, follow, steps_for }

// The words that someone cuts from `start`, as they're listed for the player. `game` has the score
// that's given for them.
pub type Walkthrough {
  pub readonly start: Game,
  pub readonly steps: List<Step>,
  pub readonly game: Game,
}
  // Cutting them as listed ends the day in just that game.
  claim identical(follow(@start, @steps), some(@game))

pub fn Walkthrough.margin(self) -> Int { @game.lead() }

pub fn old_butcher_for(day: Day, sausage: Sausage) -> Walkthrough {
  start = Game(sausage.letters, day.storks)
  his = steps_for(start, sausage.solution) else panic("one of the old butcher's cuts was refused")
  winning_by(sausage.par, start, his) else panic("the old butcher's steps fall short of his cuts")
}

pub fn champion_for(day: Day, sausage: Sausage) -> Walkthrough {
  // Every rosette can be won, by following the steps that are shown.
  claim identical(follow(Game(sausage.letters, day.storks), result.steps), some(result.game))
  claim result.game.counter.is_empty() and result.margin() >= sausage.par

  start = Game(sausage.letters, day.storks)
  planned = plan_for(sausage.letters, day.storks).steps
  if winning_by(sausage.par, start, planned) is some(champion) { return champion }

  // The planner falls short of the old butcher on about one sausage in 4,000.
  old_butcher_for(day, sausage)
}

fn winning_by(least: Int, start: Game, steps: [Step]) -> Walkthrough? {
  game = try follow(start, steps)
  if game.lead() >= least { Walkthrough { start, steps, game } } else { none }
}
