// Draws one frame, from back to front.
import ./birds { Pose, draw_stork }
import ./frame { Frame }
import ./pen { Pen }
import ./people { draw_chalkboard, draw_customer, draw_order }
import ./pieces { pieces_at_rest }
import ./sausage { draw_feather, draw_piece, draw_twine }
import ./shop { draw_counter, draw_street, draw_wall }
import ./thought { draw_thought, thought_in }

pub fn draw_picture(pen: Pen, frame: Frame) {
  (layout, game) = (frame.layout, frame.game)
  draw_wall(pen, layout)
  draw_chalkboard(pen, layout, game)
  draw_customers(pen, frame)
  draw_street(pen, layout)
  draw_counter(pen, layout)
  draw_thought(pen, layout, thought_in(frame))
  draw_storks(pen, frame)
  draw_twine(pen, layout, frame.preview.uncut, game.sausage.size)
  for piece in pieces_at_rest(layout, game, frame.preview) { draw_piece(pen, piece) }
  draw_feathers(pen, frame)
}

fn draw_storks(pen: Pen, frame: Frame) {
  (layout, game) = (frame.layout, frame.game)
  letters_eaten = game.eaten.sum(word => word.links.size)
  indexes = List.filled_by(game.storks, index => index)
  for index in indexes.sorted_by(index => layout.stork_at(index, game.storks).y) {
    own_time = frame.time + F64(index) * 2.3
    pose = if frame.preview.meal.words.is_empty() {
      Pose { tilt: -0.2 }
    } else {
      clattering(own_time)
    }

    pen.place(layout.stork_at(index, game.storks), scale: layout.stork_scale, () => {
      draw_stork(pen, pose, letters_eaten, own_time)
    })
  }
}

fn clattering(time: F64) -> Pose { Pose { gape: 0.16 + (time * 13.0).sin() * 0.09, tilt: 0.1 } }

fn draw_feathers(pen: Pen, frame: Frame) {
  for link in frame.preview.uncut {
    if not frame.cravings.any(craving => craving.letter == link.letter) { continue }
    at = frame.layout.link_at(link.position, frame.game.sausage.size)
    draw_feather(pen, at, frame.layout.link_size)
  }
}

fn draw_customers(pen: Pen, frame: Frame) {
  layout = frame.layout
  for spot, customer in frame.game.line.at_counter() {
    is_buying = frame.buyer == spot
    pen.place(
      layout.customer_at(spot),
      scale: layout.customer_scale,
      () => draw_customer(pen, customer, is_buying, frame.time),
    )
    if not frame.game.is_over() { draw_order(pen, layout.order_at(spot), customer, is_buying) }
  }
}
