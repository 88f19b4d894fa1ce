// The saved week, and all that follows from it about the day that's showing.
import storage
import ./picking
import ./rules/advice { hint_for }
import ./rules/champion { champion_for }
import ./rules/days { Day, sausage_for, stars_for }
import ./rules/week { Change, Week }

// Picks only make sense in the game that they were made in, so another tab's change puts them back.
live saved = storage.slot("week", Week {}, on.outside_change: picking.put_back())

pub live week = @saved.value
pub live is_unreadable = @saved.is_unreadable
pub live day = @week.today
pub live seed = @week.round().seed
pub live sausage = sausage_for(@day, @seed)
pub live champion = champion_for(@day, @sausage)
pub live game = @week.game()
pub live stars = stars_for(@game.lead(), @sausage.old_butchers_margin)

// A day that ended before there were rosettes may have the lead for one, and not have been given
// it.
pub live wins_rosette = @week.round().has_rosette and @game.lead() >= @champion.margin()

// Whether any order can still be cut.
pub live can_cut = @game.has_a_cut()
pub live can_undo = @game.moves_made > 0
pub live hints_left = @week.round().hints_left()

pub live can_hint = if @hints_left > 0 {
  @can_cut
} else {
  hint_for(@game) is some(positions) and @week.round().has_shown(positions)
}

pub fn best_on(other: Day) -> Int { @week.rounds[Int(other)].best }

pub fn has_rosette_on(other: Day) -> Bool { @week.rounds[Int(other)].has_rosette }

// Returns false if another tab has changed the round since it was `seen`.
pub fn save_change(change: Change, seen: Week) -> Bool {
  @saved.change(it => it.apply(change, seen))
}

pub fn save_day(other: Day) { @saved.change(it => it.today = other) }
