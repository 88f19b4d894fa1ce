// The canvas, which keeps the picture up to date and turns clicks into picks.
import browser
import ./acting
import ./picking
import ./play
import ./rules/links { Link }
import ./scene/frame { Frame }
import ./scene/geometry { Point }
import ./scene/layout { Layout, layout_for }
import ./scene/pen { Pen }
import ./scene/picture { draw_picture }
import ./scene/pieces { piece_under, pieces_at_rest }
import ./today

pub view Stage() {
  var is_over_link = false

  // The captions and the ledger say in words all that a player needs from the picture.
  <div
    id="stage"
    tabindex="0"
    role="application"
    aria-label="The butcher's counter. Type a word, and press Enter to chop it."
    on.keydown.enter={if not event.repeat { play.make_move() }}
  >
    <canvas
      role="presentation"
      class.pointing={@is_over_link}
      on.mount={await animate(element)}
      on.pointermove={
        @is_over_link =
          link_under(event) is not none or (today.can_cut and scrap_under(event) is not none)
      }
      on.click={
        if link_under(event) is some(position) { picking.toggle(position) }
        if scrap_under(event) is some(scrap) { picking.toggle_scrap(scrap) }
      }
    ></canvas>
  </div>
}

fn in_scene(event: PointerEvent) -> (Layout, Point) {
  layout = layout_for(event.width, event.height)
  scale = layout.width / event.width
  (layout, Point(event.x * scale, event.y * scale))
}

fn link_under(event: PointerEvent) -> Int? {
  (layout, point) = in_scene(event)
  position = try layout.position_under(point, today.game.sausage.size)
  if picking.is_pickable(position) { position } else { none }
}

// Scraps shift about during a playback, so this goes by where they're drawn.
fn scrap_under(event: PointerEvent) -> Link? {
  (layout, point) = in_scene(event)
  if point.y < layout.ground or today.game.is_over() { return none }
  pieces = acting.playback?.pieces(layout) else pieces_at_rest(layout, today.game, picking.forecast)
  link = try piece_under(point, pieces)?.link
  if today.game.pavement.has(link) { link } else { none }
}

fn animate(canvas: HTMLCanvasElement) {
  pen = Pen { context: canvas.get_context("2d") else return }
  var last_frame = await Window.next_frame()
  loop {
    paint(canvas, pen, if acting.wants_stillness() { 0.0 } else { last_frame / 1000.0 })
    now = await Window.next_frame()
    acting.advance((now - last_frame) / 1000.0)
    last_frame = now
  }
}

fn paint(canvas: HTMLCanvasElement, pen: Pen, time: F64) {
  match_screen(canvas)
  layout = layout_for(F64(canvas.width), F64(canvas.height))
  frame = Frame {
    layout,
    game: acting.playback?.after else today.game,
    forecast: picking.forecast,
    cravings: picking.cravings,
    buyer: picking.buyer,
    playback: acting.playback,
    stars: today.stars,
    has_rosette: today.wins_rosette,
    time,
  }

  scale = F64(canvas.width) / layout.width
  pen.place(Point(0.0, 0.0), scale: scale, () => draw_picture(pen, frame))
}

// Gives the canvas a pixel for each of the screen's, so that the letters are sharp.
fn match_screen(canvas: HTMLCanvasElement) {
  width = screen_pixels(canvas.client_width)
  height = screen_pixels(canvas.client_height)
  if canvas.width != width { canvas.width = width }
  if canvas.height != height { canvas.height = height }
}

fn screen_pixels(length: Int) -> Int {
  (F64(length) * window.device_pixel_ratio).round().to_int_clamped(1, 8192)
}
