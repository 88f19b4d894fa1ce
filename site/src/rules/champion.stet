// The lead that earns a rosette, and a way to win by it.
import ./days { Day, Sausage }
import ./game { Game }
import ./planner { plan_for }
import ./steps { Step, follow, steps_for }

// `game` is how the day ends, once the steps have been followed.
pub data Champion { steps: List<Step>, game: Game }

pub fn Champion.margin(self) -> Int { @game.lead() }

pub fn champion_for(day: Day, sausage: Sausage) -> Champion {
  // Every rosette can be won, by following the steps that are shown.
  claim identical(follow(Game(sausage.letters, day.storks), result.steps), some(result.game))
  claim result.game.counter.is_empty() and result.margin() >= sausage.par

  start = Game(sausage.letters, day.storks)
  planned = plan_for(sausage.letters, day.storks).steps
  if winning_by(sausage.par, start, planned) is some(champion) { return champion }

  // The planner falls short of the old butcher on about one sausage in 4,000.
  his = steps_for(start, sausage.solution) else panic("one of the old butcher's cuts was refused")
  winning_by(sausage.par, start, his) else panic("the old butcher's steps fall short of his cuts")
}

fn winning_by(least: Int, start: Game, steps: [Step]) -> Champion? {
  game = try follow(start, steps)
  if game.lead() >= least { Champion { steps, game } } else { none }
}
