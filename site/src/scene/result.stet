// The sign that goes up on the bare counter at the end of the day.
import math { tau }
import ./geometry { Area, Point }
import ./layout { Layout }
import ./pen { Pen, cream, gold, ink, red, slate }

const star = "M0 -24 L7.5 -9 L24 -7 L12 5 L15 21 L0 13 L-15 21 L-12 5 L-24 -7 L-7.5 -9Z"

table headline(stars: Int) -> Str {
  0    => "The storks stay put"
  1    => "A narrow escape"
  2    => "A good day's trade"
  else => "Master butcher!"
}

pub fn draw_result(pen: Pen, layout: Layout, stars: Int, has_rosette: Bool) {
  pen.place(layout.counter.at(0.5, 0.48), angle: -0.02, () => {
    card = Area(-170.0, -72.0, 340.0, 144.0)
    pen.box(Area { ..card.grown(6.0), y: card.y }, "#0002", radius: 16.0)
    pen.box(card.grown(6.0), if stars > 0 { red } else { slate }, radius: 16.0)
    pen.box(card, cream, radius: 11.0)
    pen.write("CLOSED FOR THE DAY", Point(0.0, -50.0), 14.0, red)
    pen.write(headline(stars), Point(0.0, -17.0), 27.0, ink)
    for i in 0..3 {
      pen.place(Point(F64(i - 1) * 62.0, 36.0), () => {
        pen.line(star, if i < stars { "#b9801a" } else { "#d9ccb4" }, 4.0)
        pen.shape(star, if i < stars { gold } else { cream })
      })
    }

    if has_rosette {
      pen.place(Point(132.0, 34.0), angle: 0.15, () => draw_rosette(pen))
    }
  })
}

fn draw_rosette(pen: Pen) {
  pen.shape("M-16 8 L-24 52 L-13 45 L-5 55 L0 20 L5 55 L13 45 L24 52 L16 8Z", "#24509b")
  for i in 0..12 {
    pen.place(Point(0.0, 0.0), angle: F64(i) * tau / 12.0, () => pen.dot(21.0, 0.0, 7.5, "#3f7fe0"))
  }

  pen.dot(0.0, 0.0, 18.0, cream)
  pen.dot(0.0, 0.0, 15.5, gold)
  pen.write("1st", Point(0.0, 0.0), 14.0, ink)
}
