// Draws one frame, from back to front.
import ../rules/game { Game, Preview }
import ./layout { Layout }
import ./pen { Pen }
import ./pieces { pieces_at_rest }
import ./sausage { draw_piece, draw_twine }
import ./shop { draw_counter, draw_street, draw_wall }

pub fn draw_picture(pen: Pen, layout: Layout, game: Game, preview: Preview) {
  draw_wall(pen, layout)
  draw_street(pen, layout)
  draw_counter(pen, layout)
  draw_twine(pen, layout, preview.uncut, game.sausage.size)
  for piece in pieces_at_rest(layout, game, preview) { draw_piece(pen, piece) }
}
