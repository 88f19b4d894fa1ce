// Draws one frame, from back to front.
import ../rules/customers { Customer }
import ../rules/links { text_of }
import ./birds { Pose, draw_stork }
import ./chalkboard { draw_chalkboard }
import ./frame { Frame }
import ./geometry { eased }
import ./pen { Pen }
import ./people { draw_customer, draw_order }
import ./pieces { pieces_at_rest }
import ./playback { Playback, landed_at }
import ./props { draw_cleaver, draw_parcel }
import ./result { draw_result }
import ./sausage { draw_feather, draw_piece, draw_twine }
import ./shop { draw_counter, draw_rescues, draw_street, draw_wall }
import ./thought { draw_thought, thought_in }

pub fn draw_picture(pen: Pen, frame: Frame) {
  (layout, game) = (frame.layout, frame.game)
  draw_wall(pen, layout)
  draw_chalkboard(pen, layout, game)
  draw_customers(pen, frame)
  draw_street(pen, layout)
  draw_counter(pen, layout)
  draw_rescues(pen, layout, game)
  draw_thought(pen, layout, thought_in(frame))
  draw_storks(pen, frame)
  if frame.playback is some(playback) {
    draw_twine(pen, layout, game.counter, game.sausage.size)
    for piece in playback.pieces(layout) { draw_piece(pen, piece) }
    draw_cleaver(pen, layout, playback)
  } else {
    draw_twine(pen, layout, frame.forecast.uncut, game.sausage.size)
    for piece in pieces_at_rest(layout, game, frame.forecast) { draw_piece(pen, piece) }
    draw_feathers(pen, frame)
    if game.is_over() { draw_result(pen, layout, frame.stars, frame.has_rosette) }
  }
}

fn draw_customers(pen: Pen, frame: Frame) {
  layout = frame.layout
  for spot, customer in frame.game.line.at_counter() {
    if frame.playback is some(playback) and playback.buyer == spot {
      draw_handover(pen, frame, playback, spot, customer)
      continue
    }

    is_buying = frame.buyer == spot
    pen.place(layout.customer_at(spot), scale: layout.customer_scale, () => {
      draw_customer(pen, customer, is_buying, frame.time)
    })

    if not frame.game.is_over() { draw_order(pen, layout.order_at(spot), customer, is_buying) }
  }
}

// The buyer takes the parcel and ducks away behind the counter, and the next customer comes up.
fn draw_handover(pen: Pen, frame: Frame, playback: Playback, spot: Int, next: Customer) {
  layout = frame.layout
  is_buyer = playback.is_buyer_there()
  customer = if is_buyer { playback.before.line.at_counter()[spot] } else { next }
  at = layout.customer_at(spot).moved(0.0, playback.ducking() * 155.0 * layout.customer_scale)
  pen.place(at, scale: layout.customer_scale, () => {
    draw_customer(pen, customer, is_buyer, frame.time)
    if is_buyer and playback.elapsed >= landed_at {
      draw_parcel(pen, text_of(playback.preview.chosen))
    }
  })

  if is_buyer or not frame.game.is_over() {
    draw_order(pen, layout.order_at(spot), customer, is_buyer)
  }
}

fn draw_storks(pen: Pen, frame: Frame) {
  (layout, game) = (frame.layout, frame.game)
  letters_eaten = game.eaten.sum(word => word.links.size)
  indexes = List.filled_by(game.storks, index => index)
  for index in indexes.sorted_by(index => layout.stork_at(index, game.storks).y) {
    own_time = frame.time + F64(index) * 2.3
    pen.place(layout.stork_at(index, game.storks), scale: layout.stork_scale, () => {
      draw_stork(pen, pose_of(frame, index, own_time), letters_eaten, own_time)
    })
  }
}

// A stork eyes the pavement, clatters its bill when a meal is coming, and gapes to swallow.
fn pose_of(frame: Frame, index: Int, time: F64) -> Pose {
  watching = Pose { tilt: -0.2 }
  if frame.playback is some(playback) {
    course = playback.course() else return watching
    if playback.diner(course) != index { return watching }
    open = eased(playback.in_course(course, 0.35, 0.55) - playback.in_course(course, 0.92, 1.0))
    return Pose { gape: open * 0.65, tilt: watching.tilt + open * 0.8 }
  }

  if frame.forecast.meal.words.is_empty() { return watching }
  Pose { gape: 0.16 + (time * 13.0).sin() * 0.09, tilt: 0.1 }
}

fn draw_feathers(pen: Pen, frame: Frame) {
  for link in frame.forecast.uncut {
    if not frame.cravings.any(craving => craving.letter == link.letter) { continue }
    at = frame.layout.link_at(link.position, frame.game.sausage.size)
    draw_feather(pen, at, frame.layout.link_size)
  }
}
