// The move that the player is lining up, and the presses that change the week.
import ./acting
import ./rules/advice { Craving, cravings_for, hint_for }
import ./rules/days { Day }
import ./rules/game { Move, Rescue }
import ./rules/links { Link, text_of }
import ./rules/turn { Turn, forecast_of, turn_for }
import ./rules/week { Change, Week }
import ./today

// The positions of the picked links, in order.
var picks: List<Int> = []

// The scrap that's in the word, if one is.
var rescue: Rescue? = none
pub var is_closing = false

// A letter that was typed after the picks, and isn't further along. It stops the word, which then
// can't grow or be sold, or it would have that letter left out.
var missing: Char? = none
live is_stopped = @missing is not none

// Why the last thing that the player tried did nothing.
pub var notice: Text? = none

pub live move: Move = if @is_closing or not today.can_cut {
  :sweep
} else if @rescue is some(rescue) {
  :rescue(@picks, rescue)
} else {
  :cut(@picks)
}

// There's none until the word can be chopped.
live turn: Turn? = if @is_stopped { none } else { turn_for(today.game, @move) }
pub live forecast = @turn?.forecast() else forecast_of(today.game.preview(@move))

// Whether the shop would sweep up by itself after this cut.
pub live will_sweep = @turn is some(turn) and turn.own_sweep is not none

live ends_in_scrap = @rescue is some(rescue) and @picks.all(pick => pick <= rescue.after)

// The spot of the customer who'd buy the word.
pub live buyer: Int? = if @turn is none {
  none
} else {
  today.game.line.spot_for(@forecast.chosen.size)
}

// A playback hides the preview, so no move can be made until it ends.
pub live is_ready = acting.playback is none and @turn is not none

// Once a meal is coming, another letter could change all of it, so the preview takes over from
// these. Nor can another letter fall once the shop has swept up.
pub live cravings: List<Craving> = if @forecast.meal.words.is_empty() and not @will_sweep {
  cravings_for(@forecast.meal.leftovers)
} else {
  []
}

task report_lost_week {
  run while today.is_unreadable

  @notice = "Your saved week couldn't be read, so this is a new one."
}

pub fn is_pickable(position: Int) -> Bool {
  today.can_cut and today.game.counter.any(link => link.position == position)
}

pub fn toggle(position: Int) {
  if not is_pickable(position) { return }
  others = @picks.filter(pick => pick != position)
  set_picks(if @picks.has(position) { others } else { others + [position] })
}

// Adds a scrap after the links picked so far, or puts it back.
pub fn toggle_scrap(scrap: Link) {
  if @forecast.rescued == scrap {
    @rescue = none
    set_picks(@picks)
  } else if not refuses_rescue(Char(scrap.letter)) and today.can_cut {
    add_scrap(scrap)
  }
}

// Picks the next link that has this letter, or else stops the word. Either calls off closing.
pub fn pick_letter(letter: Char) {
  if not today.can_cut or @is_stopped { return }
  last = @picks.last() else -1
  if today.game.counter.first_where(link => link.position > last and Char(link.letter) == letter)
      is some(link) {
    end_word(@picks, link.position)
  } else {
    set_picks(@picks)
    @missing = letter
    @notice = if why_not_rescue(letter) is none {
      "{stop_text(letter)} Press ↓ to rescue one."
    } else {
      stop_text(letter)
    }
  }
}

fn stop_text(letter: Char) -> Text { "There's no {letter} further along the sausage." }

// Makes a link the word's last letter, which puts it after any scrap too.
fn end_word(others: [Int], position: Int) {
  if edit @rescue is some(rescue) { rescue.after = min(rescue.after, position - 1) }
  set_picks(others + [position])
}

// Whether any letter has been picked or typed, even one that's missing.
pub live has_letters = @is_stopped or not @forecast.chosen.is_empty()

// Takes the word's last letter from the pavement instead, or the one that has stopped the word.
pub fn rescue_last() {
  letter = @missing else Char((@forecast.chosen.last() else return).letter)
  if refuses_rescue(letter) { return }
  scrap = scrap_with(letter) else panic("a letter that isn't on the pavement is refused")
  unpick_last()
  add_scrap(scrap)
}

fn scrap_with(letter: Char) -> Link? {
  today.game.pavement.first_where(scrap => Char(scrap.letter) == letter)
}

fn add_scrap(scrap: Link) {
  @rescue = Rescue { scrap: scrap.position, after: @picks.last() else -1 }
  set_picks(@picks)
}

fn why_not_rescue(letter: Char) -> Text? {
  if @rescue is not none { return "A word takes one scrap." }
  if today.game.rescues_left() == 0 { return "You have no rescues left." }
  if scrap_with(letter) is none { "There's no {letter} on the pavement." } else { none }
}

// If it does, this says why, and that the word is as it was. Like any letter, it calls off closing.
fn refuses_rescue(letter: Char) -> Bool {
  reason = why_not_rescue(letter) else return false
  @is_closing = false
  @notice = if @missing is some(missing) {
    "{stop_text(missing)} {reason}"
  } else if @has_letters {
    "{reason} The word is still {text_of(@forecast.chosen)}."
  } else {
    reason
  }

  true
}

// Swaps the last pick for the next link with the same letter, further along or further back. It
// stays after the other picks, so the word doesn't change.
pub fn slide_last(is_forward: Bool) {
  if @ends_in_scrap { return }
  last = @forecast.chosen.last() else return
  others = @picks.filter(pick => pick != last.position)
  twins = today.game.counter
    .filter(link => link.letter == last.letter and others.all(pick => pick < link.position))
    .map(link => link.position)
  twin = if is_forward {
    twins.first_where(position => position > last.position)
  } else {
    twins.last_where(position => position < last.position)
  }

  if twin is some(position) { end_word(others, position) }
}

// If a letter has stopped the word, that's the one that's taken back.
pub fn unpick_last() {
  if not @is_stopped {
    if @ends_in_scrap { @rescue = none } else { _ = @picks.pop() }
  }

  set_picks(@picks)
}

pub fn put_back() {
  @rescue = none
  set_picks([])
}

fn set_picks(take positions: List<Int>) {
  @picks = positions.sorted()
  @is_closing = false
  @missing = none
  @notice = none
  acting.stop()
}

// This only previews the sweep, which the player then has to confirm.
pub fn offer_to_close() {
  put_back()
  @is_closing = true
}

// Saves a change, and puts back any picks. `seen` is what was showing when the player asked for it.
// If another tab has changed the round since, this returns false and shows the newer one.
pub fn apply(change: Change, take seen: Week) -> Bool {
  is_made = today.save_change(change, seen)
  put_back()
  if not is_made { @notice = "The game had moved on in another tab." }
  is_made
}

pub fn make_move() {
  if not @is_ready { return }
  made = copy @turn else return
  if apply(:make(made.choice.move), today.week) { acting.start(made) }
}

pub fn undo() { _ = apply(:undo, today.week) }

pub fn hint() {
  if not today.can_hint { return }
  positions = hint_for(today.game) else {
    put_back()
    @notice = "No hint comes to mind, though there's still a word to be found."
    return
  }

  if apply(:hint(positions), today.week) { set_picks(positions) }
}

pub fn go_to(other: Day) {
  today.save_day(other)
  put_back()
}

pub fn try_again() { _ = apply(:restart(today.seed), today.week) }
