// The things that only appear while a move is acted out.
import math { pi }
import ./geometry { Area, Point }
import ./layout { Layout }
import ./pen { Pen, cream, ink }
import ./playback { Playback, chopped_at, strokes }

// The cleaver's strokes are spread along the cut, and the last comes at its end.
pub fn draw_cleaver(pen: Pen, layout: Layout, playback: Playback) {
  if playback.elapsed >= chopped_at { return }
  counter = playback.before.counter
  progress = playback.between(0.0, chopped_at) * F64(strokes)
  stroke = progress.floor().to_int_clamped(0, strokes - 1) + 1
  link = counter[(counter.size - playback.preview.uncut.size - 1) * stroke / strokes]
  raised = (progress * pi).cos().abs()
  size = layout.link_size
  edge = layout.link_at(link.position, playback.before.sausage.size)
    .moved(size / 2.0, size * (0.4 - raised * 0.8))
  pen.place(edge, scale: size / 56.0, angle: raised * 0.45, () => {
    pen.line("M40 -52 H98", "#5a3420", 17.0)
    pen.box(Area(-46.0, -62.0, 92.0, 62.0), "#8b96a3", radius: 6.0)
    pen.box(Area(-46.0, -13.0, 92.0, 13.0), "#eef3f7", radius: 3.0)
    pen.dot(-32.0, -48.0, 5.0, ink)
    for x in [62.0, 86.0] { pen.dot(x, -52.0, 2.5, cream) }
  })
}

// The origin is the customer's.
pub fn draw_parcel(pen: Pen, word: Str) {
  pen.place(Point(0.0, -24.0), angle: -0.07, () => {
    paper = Area(-56.0, -20.0, 112.0, 40.0)
    pen.box(paper.grown(2.0), "#8a6236", radius: 9.0)
    pen.box(paper, "#c99d63", radius: 7.0)
    pen.line("M-56 0 H56 M0 20 V-20 c-20 -18 -24 2 0 0 c24 2 20 -18 0 0", cream, 2.0)
    pen.box(Area(-46.0, -11.0, 92.0, 22.0), cream, radius: 3.0)
    pen.write(word, Point(0.0, 0.0), 15.0, ink)
  })
}
