// Works out where each letter is drawn, and how it looks.
import ../rules/game { Game }
import ../rules/links { Link }
import ../rules/storks { Meal }
import ../rules/turn { Forecast }
import ./geometry { Point, jitter }
import ./layout { Layout }

// A link is `doomed` if it's part of the storks' next meal, and `rescued` if it's a scrap that's in
// the word.
pub table Look | skin: Str | shade: Str | letter: Str {
  fresh        | "#c8503f" | "#96332b"  | "#fff7e6"
  picked       | "#ffd75e" | "#b9801a"  | "#2b2024"
  rescued      | "#ffd75e" | "#17794a"  | "#2b2024"
  scrap        | "#ecd6cc" | "#a3857c"  | "#5c4540"
  doomed       | "#434a66" | "#22263a"  | "#ffffff"
}

pub data Piece { link: Link, at: Point, size: F64, look: Look, angle: F64 = 0.0 }

pub fn on_counter(layout: Layout, link: Link, count: Int, look: Look) -> Piece {
  piece = Piece { link, at: layout.link_at(link.position, count), size: layout.link_size, look }
  match look {
    :fresh => piece
    :picked | :rescued => Piece { ..piece, at: piece.at.moved(0.0, -piece.size * 0.08) }
    :scrap | :doomed => Piece { ..piece, size: piece.size * 0.84, angle: tilt_of(link) }
  }
}

// Scraps lie in alphabetical order, which makes them easier to take stock of.
pub fn on_pavement(layout: Layout, link: Link, scraps: [Link], look: Look) -> Piece {
  index = scraps.count(other => (other.letter, other.position) < (link.letter, link.position))
  size = layout.scrap_size(scraps.size) * 0.94
  angle = if look == :rescued { 0.0 } else { tilt_of(link) }
  Piece { link, at: layout.scrap_at(index, scraps.size), size, look, angle }
}

pub fn in_thought(layout: Layout, word: [Link], index: Int, look: Look) -> Piece {
  size = min(layout.link_size * 0.92, layout.thought.width * 0.94 / F64(word.size))
  across = F64(index) - F64(word.size - 1) / 2.0
  Piece {
    link: word[index],
    at: layout.thought.at(0.5, 0.49).moved(across * size, 0.0),
    size,
    look,
  }
}

fn tilt_of(link: Link) -> F64 { jitter(link.position) * 0.24 }

// The counter and the pavement, marked to show what the turn would do.
pub fn pieces_at_rest(layout: Layout, game: Game, forecast: Forecast) -> List<Piece> {
  count = game.sausage.size
  scraps = game.pavement.map(link => {
    look = if forecast.rescued == link { Look.rescued } else { fate_of(link, forecast.meal) }
    on_pavement(layout, link, game.pavement, look)
  })

  scraps
    + forecast.uncut.map(link => on_counter(layout, link, count, :fresh))
    + forecast.falling.map(link => on_counter(layout, link, count, fate_of(link, forecast.meal)))
    + forecast.chosen
      .filter(link => forecast.rescued != link)
      .map(link => on_counter(layout, link, count, :picked))
}

pub fn fate_of(scrap: Link, meal: Meal) -> Look {
  if meal.leftovers.has(scrap) { :scrap } else { :doomed }
}

// Each piece reaches a little past its edge, so that a tap between two of them finds one.
pub fn piece_under(point: Point, pieces: [Piece]) -> Piece? {
  pieces
    .filter(piece => point.gap_to(piece.at) <= piece.size * 0.55)
    .min_by(piece => point.gap_to(piece.at))
}
