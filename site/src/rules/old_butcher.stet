// The old butcher's way to win, whose margin earns three stars.
import ./days { Day, Sausage }
import ./game { Game }
import ./steps { steps_for }
import ./walkthrough { Walkthrough, winning_by }

pub fn old_butcher_for(day: Day, sausage: Sausage) -> Walkthrough {
  start = Game(sausage.letters, day.storks)
  his = steps_for(start, sausage.solution) else panic("one of the old butcher's cuts was refused")
  winning_by(sausage.old_butchers_margin, start, his)
    else panic("the old butcher's steps fall short of his cuts")
}
