// Acts out the latest turn, with its noises.
import ./rules/turn { Turn }
import ./scene/playback { Playback }
import ./sound
import ./today

// The turn's move and any sweep that followed it, each until it has been acted out.
var playbacks: List<Playback> = []
pub live playback: Playback? = @playbacks.first()

// A proof can't follow live values, so each page test checks after each event that a move has led
// to the game that its playback shows.
tested claim every i, playback in @playbacks {
  playback.after == (@playbacks.get(i + 1)?.before else today.game)
    and playback.after.counter == playback.preview.uncut
    and playback.after.pavement == playback.preview.meal.leftovers
    and playback.after.eaten == playback.before.eaten + playback.preview.meal.words
    and playback.after.parcels.flat_map(parcel => parcel.links)
      == playback.before.parcels.flat_map(parcel => parcel.links) + playback.preview.chosen
}

pub fn wants_stillness() -> Bool { Window.matches_media("(prefers-reduced-motion: reduce)") }

pub fn start(turn: Turn) {
  if wants_stillness() { return sound.make(:chop) }
  @playbacks = [Playback(turn.choice)]
  if turn.own_sweep is some(sweep) { @playbacks.push(Playback(sweep)) }
}

pub fn stop() { @playbacks = [] }

pub fn advance(seconds: F64) {
  // A hidden tab gets no frames, and shouldn't catch up on its noises when it's shown again.
  if seconds < 0.5 {
    for cue in @playback?.cues_within(seconds) else [] { sound.make(cue) }
  }

  if @playbacks.is_empty() { return }
  @playbacks[0].elapsed += seconds
  if @playbacks[0].is_done() { _ = @playbacks.remove(0) }
}
