// The day that's being played, and the move that the player is lining up.
import json { Json }
import storage
import ./rules/advice { Craving, cravings_for }
import ./rules/days { Day, replay, sausage_for }
import ./rules/game { Move, Sale }
import ./scene/playback { Playback }

// Only the moves are saved, and the rules work out the rest. So nothing in storage can put a letter
// in two places. Everyone's first sausage is the same gentle one.
data Round { day: Day = :monday, seed: Int = 1, moves: List<Move> = [] }
Round is Json

live round = storage.slot("round", Round {}, on.outside_change: put_back())

// The positions of the picked links, in order.
var picks: List<Int> = []
pub var is_closing = false

// A letter that was just typed, but isn't there to pick.
pub var missing_letter: u8? = none

// The latest move, for as long as it's being acted out.
pub var playback: Playback? = none

pub live day = @round.value.day
live seed = @round.value.seed
pub live sausage = sausage_for(@day, @seed)
pub live game = replay(@day, @sausage.letters, @round.value.moves)
pub live can_pick = @game.has_a_cut()
pub live move: Move = if @is_closing or not @can_pick { :sweep } else { :cut(@picks) }
pub live preview = @game.preview(@move)
pub live sale: Sale? = some(@game.sale_of(@preview.chosen)) catch _ { none }
pub live is_ready = not @game.is_over() and (@move is :sweep or @sale is not none)

// Once a meal is coming, another letter could change all of it, so the preview takes over from
// these.
pub live cravings: List<Craving> = if @preview.meal.words.is_empty() {
  cravings_for(@preview.meal.leftovers)
} else {
  []
}

pub fn is_pickable(position: Int) -> Bool {
  @can_pick and @game.counter.any(link => link.position == position)
}

pub fn toggle(position: Int) {
  if not is_pickable(position) { return }
  others = @picks.filter(pick => pick != position)
  set_picks(if @picks.has(position) { others } else { others + [position] })
}

// Picks the next link that has this letter.
pub fn pick_letter(letter: u8) {
  if not @can_pick { return }
  last = @picks.last() else -1
  if @game.counter.first_where(link => link.position > last and link.letter == letter)
      is some(link) {
    toggle(link.position)
  } else {
    @missing_letter = letter
  }
}

pub fn unpick_last() {
  set_picks(@picks.first_items(max(@picks.size - 1, 0)).list())
}

pub fn put_back() { set_picks([]) }

fn set_picks(take positions: List<Int>) {
  @picks = positions.sorted()
  @is_closing = false
  @missing_letter = none
  @playback = none
}

// This only previews the sweep, which the player then has to confirm.
pub fn offer_to_close() {
  put_back()
  @is_closing = true
}

pub fn make_move() {
  if not @is_ready { return }
  made = copy @move
  acting = Playback { before: @game, preview: @preview, buyer: @sale?.spot }
  @round.change(it => it.moves.push(made))
  put_back()
  if not wants_stillness() { @playback = acting }
}

pub fn wants_stillness() -> Bool { Window.matches_media("(prefers-reduced-motion: reduce)") }

pub fn advance(seconds: F64) {
  if edit @playback is some(playback) {
    playback.elapsed += seconds
    if playback.is_done() { @playback = none }
  }
}
