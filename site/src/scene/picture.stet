// Draws one frame, from back to front.
import ./frame { Frame }
import ./pen { Pen }
import ./people { draw_chalkboard, draw_customer, draw_order }
import ./pieces { pieces_at_rest }
import ./sausage { draw_piece, draw_twine }
import ./shop { draw_counter, draw_street, draw_wall }

pub fn draw_picture(pen: Pen, frame: Frame) {
  (layout, game) = (frame.layout, frame.game)
  draw_wall(pen, layout)
  draw_chalkboard(pen, layout, game)
  draw_customers(pen, frame)
  draw_street(pen, layout)
  draw_counter(pen, layout)
  draw_twine(pen, layout, frame.preview.uncut, game.sausage.size)
  for piece in pieces_at_rest(layout, game, frame.preview) { draw_piece(pen, piece) }
}

fn draw_customers(pen: Pen, frame: Frame) {
  layout = frame.layout
  for spot, customer in frame.game.line.at_counter() {
    is_buying = frame.buyer == spot
    pen.place(
      layout.customer_at(spot),
      scale: layout.customer_scale,
      () => draw_customer(pen, customer, is_buying, frame.time),
    )
    if not frame.game.is_over() { draw_order(pen, layout.order_at(spot), customer, is_buying) }
  }
}
