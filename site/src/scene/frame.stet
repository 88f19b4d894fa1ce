import ../rules/advice { Craving }
import ../rules/game { Game }
import ../rules/turn { Forecast }
import ./layout { Layout }
import ./playback { Playback }

// All that one picture is drawn from.
pub data Frame {
  layout: Layout,
  // During a playback, this is the game that its move leads to.
  game: read Game,
  forecast: read Forecast,
  cravings: [Craving],
  // The spot of the customer who'd buy the picked word.
  buyer: Int?,
  playback: read Playback? = none,
  // What the day has earned, once it's over.
  stars: Int = 0,
  has_rosette: Bool = false,
  // In seconds. It only drives the fidgeting.
  time: F64,
}
