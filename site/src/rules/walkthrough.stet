// A whole day's words, and the score that they end with.
import ./game { Game }
import ./steps { Step, follow }

// The words that someone cuts from `start`, as they're listed for the player. `end` has the score
// that's given for them.
pub type Walkthrough {
  pub readonly start: Game,
  pub readonly steps: List<Step>,
  pub readonly end: Game,
}
  // Cutting them as listed ends the day in just that game.
  claim identical(follow(@start, @steps), some(@end))

pub fn Walkthrough.margin(self) -> Int { @end.lead() }

// Follows the steps, or returns none if one is refused or they win by less than `least`.
pub fn winning_by(least: Int, start: Game, steps: [Step]) -> Walkthrough? {
  end = try follow(start, steps)
  if end.lead() >= least { Walkthrough { start, steps, end } } else { none }
}
