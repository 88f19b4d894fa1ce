// The move that's being lined up, what it would do, and the clicks and keys that change it.
import ./acting
import ./rules/advice { Craving, cravings_for }
import ./rules/draft { Draft, Obstacle, Picks, scrap_with }
import ./rules/game { Move }
import ./rules/links { Link }
import ./rules/turn { Turn, forecast_of, turn_for }
import ./today

// Why the last thing that the player tried did nothing. captions.stet has the words for each.
pub type Notice = no_rescue(Obstacle) | no_hint | moved_on | lost_week

var draft: Draft = :spelling(Picks([]))
pub var notice: Notice? = none

pub live picks = @draft.picks()
pub live is_closing = @draft is :closing

// The letter that has stopped the word, if one has.
pub live missing: Char? = if @draft is :stopped(_, letter) { letter } else { none }

pub live move: Move = if @is_closing or not today.can_cut { :sweep } else { @picks.move() }

// There's none until the move can be made.
pub live turn: Turn? = if @missing is none { turn_for(today.game, @move) } else { none }
pub live forecast = @turn?.forecast() else forecast_of(today.game.preview(@move))

// Whether the shop would sweep up by itself after this cut.
pub live will_sweep = @turn is some(turn) and turn.own_sweep is not none

// The spot of the customer who'd buy the word.
pub live buyer: Int? = if @turn is none {
  none
} else {
  today.game.line.spot_for(@forecast.chosen.size)
}

// Whether any letter has been picked or typed, even one that's missing.
pub live has_letters = @missing is not none or not @forecast.chosen.is_empty()

// Once a meal is coming, another letter could change all of it, so the forecast takes over from
// these. Nor can another letter fall once the shop has swept up.
pub live cravings: List<Craving> = if @forecast.meal.words.is_empty() and not @will_sweep {
  cravings_for(@forecast.meal.leftovers)
} else {
  []
}

// A notice is about the draft that it came with, and a playback would hide the new one's forecast,
// so both go.
pub fn line_up(take draft: Draft) {
  @draft = draft
  @notice = none
  acting.stop()
}

pub fn put_back() { line_up(:spelling(Picks([]))) }

pub fn offer_to_close() { line_up(:closing) }

pub fn notify(notice: Notice) { @notice = notice }

pub fn is_pickable(position: Int) -> Bool {
  today.can_cut and today.game.counter.any(link => link.position == position)
}

pub fn toggle(position: Int) {
  if is_pickable(position) { line_up(:spelling(@picks.toggled(position))) }
}

pub fn pick_letter(letter: Char) {
  if today.can_cut and @missing is none { line_up(@picks.typed(today.game, letter)) }
}

pub fn slide_last(is_forward: Bool) {
  if @picks.slid(today.game, is_forward) is some(slid) { line_up(:spelling(slid)) }
}

pub fn unpick_last() { line_up(:spelling(@draft.without_last())) }

// Adds a scrap to the word, or puts it back.
pub fn toggle_scrap(scrap: Link) {
  if @forecast.rescued == scrap {
    line_up(:spelling(@picks.without_scrap()))
  } else if @picks.why_not_rescue(today.game, Char(scrap.letter)) is some(obstacle) {
    refuse_rescue(obstacle)
  } else if today.can_cut {
    line_up(:spelling(@picks.with_scrap(scrap)))
  }
}

// Takes the word's last letter from the pavement instead, or the one that has stopped the word.
pub fn rescue_last() {
  letter = @missing else Char((@forecast.chosen.last() else return).letter)
  if @picks.why_not_rescue(today.game, letter) is some(obstacle) { return refuse_rescue(obstacle) }
  scrap =
    scrap_with(letter, today.game) else panic("a letter that isn't on the pavement is refused")
  line_up(:spelling(@draft.without_last().with_scrap(scrap)))
}

// The word stays as it was, and so does a stop. But like any letter, this calls off closing.
fn refuse_rescue(obstacle: Obstacle) {
  if @is_closing { @draft = :spelling(Picks([])) }
  notify(:no_rescue(obstacle))
}
