// The presses that change the week. Each puts back the picks, which were made in the game before.
import ./acting
import ./picking
import ./rules/advice { hint_for }
import ./rules/days { Day }
import ./rules/draft { Picks }
import ./rules/week { Change, Week }
import ./today

// A playback hides the forecast, so no move can be made until it ends.
pub live is_ready = acting.playback is none and picking.turn is not none

task report_lost_week {
  run while today.is_unreadable

  picking.notify(:lost_week)
}

// `seen` is what was showing when the player asked for the change. If another tab has changed the
// round since, this returns false and shows the newer one.
pub fn apply(change: Change, take seen: Week) -> Bool {
  is_made = today.save_change(change, seen)
  picking.put_back()
  if not is_made { picking.notify(:moved_on) }
  is_made
}

pub fn make_move() {
  if not @is_ready { return }
  turn = copy picking.turn else panic("a move that's ready has a turn")
  if apply(:make(turn.choice.move), today.week) { acting.start(turn) }
}

pub fn undo() { _ = apply(:undo, today.week) }

pub fn hint() {
  if not today.can_hint { return }
  positions = hint_for(today.game) else {
    picking.put_back()
    picking.notify(:no_hint)
    return
  }

  if apply(:hint(positions), today.week) { picking.line_up(:spelling(Picks(positions))) }
}

pub fn try_again() { _ = apply(:restart(today.seed), today.week) }

pub fn go_to(other: Day) {
  today.save_day(other)
  picking.put_back()
}
