// Draws a marabou stork, which faces left and has its feet at the origin.
import ./geometry { Point }
import ./pen { Pen, cream, ink, slate }

const bare_skin = "#e9a193"
const down = "#f4f0e8"

// `gape` and `tilt` are in radians. The first opens the bill, and the second throws back the head.
pub data Pose { gape: F64 = 0.0, tilt: F64 = 0.0 }

pub fn draw_stork(pen: Pen, pose: Pose, letters_eaten: Int, time: F64) {
  pen.oval(8.0, 1.0, 48.0, 7.0, "#0002")
  draw_leg(pen, 16.0, "#c9c4bb")
  draw_leg(pen, -4.0, "#ece8df")
  pen.place(Point(0.0, (time * 1.1).sin() * 1.6), () => {
    draw_body(pen)
    draw_pouch(pen, letters_eaten, time)
    pen.line("M-16 -190 Q-13 -204 -26 -216", bare_skin, 18.0)
    pen.shape(
      "M-36 -186 l7 12 l6 -7 l6 10 l6 -9 l8 7 l3 -10 l10 2 l-3 -12 l7 -5 l-14 -6 Q-12 -184 -36 -186Z",
      down,
    )
    pen.place(Point(-28.0, -220.0), angle: pose.tilt + (time * 0.7).sin() * 0.05, () => {
      draw_head(pen, pose.gape, time)
    })
  })
}

fn draw_leg(pen: Pen, x: F64, color: Str) {
  leg = "M{x} -100 l6 48 l-5 51 m-20 2 l20 -2 l10 2 m-10 -2 l-12 6"
  pen.line(leg, "#0004", 6.5)
  pen.line(leg, color, 4.5)
  pen.dot(x + 6.0, -52.0, 4.6, color)
}

fn draw_body(pen: Pen) {
  pen.shape("M-28 -182 C-48 -150 -34 -104 -6 -92 L44 -78 L30 -170Z", down)
  pen.dot(9.0, -197.0, 10.0, "#d9483b")
  pen.shape(
    "M-16 -186 C12 -208 44 -186 54 -140 C60 -112 66 -86 72 -62 L57 -73 L54 -62 L40 -78 C2 -92 -28 -138 -16 -186Z",
    "#262b3b",
  )
  pen.shape("M-12 -183 C12 -202 40 -182 48 -146 C30 -122 -14 -138 -12 -183Z", slate)
  pen.line(
    "M6 -130 Q20 -104 40 -88 M22 -128 Q34 -100 53 -76 M38 -131 Q48 -104 62 -82",
    "#9aa3b8",
    1.6,
  )
  pen.line("M0 -164 q7 9 14 0 q7 9 14 0 M9 -150 q7 9 14 0 q7 9 14 0", "#565f7a", 1.6)
}

// The pouch under the throat hangs lower as the storks fill up.
fn draw_pouch(pen: Pen, letters_eaten: Int, time: F64) {
  fullness = 0.85 + F64(min(letters_eaten, 30)) / 40.0
  pen.place(Point(-30.0, -208.0), scale: fullness, angle: 0.2 + (time * 1.6).sin() * 0.05, () => {
    pen.shape("M-7 0 C-6 20 -15 40 -11 52 C-7 64 9 64 11 51 C13 38 6 20 8 0Z", "#e08a80")
    pen.line("M-3 32 Q-7 44 -4 52", "#f3bdb0", 2.5)
  })
}

fn draw_head(pen: Pen, gape: F64, time: F64) {
  pen.line("M2 -13 q0 -8 5 -11 M8 -11 q3 -7 9 -7 M13 -6 q5 -4 10 -2", down, 1.2)
  pen.oval(0.0, 0.0, 18.0, 15.0, bare_skin)
  pen.place(
    Point(-6.0, 4.0),
    angle: -gape,
    () => pen.shape("M0 -1 L-80 15 Q-36 17 0 10Z", "#bfae85"),
  )
  pen.shape("M-12 -12 Q-50 -3 -89 19 L-5 5Z", "#e2d3ac")
  pen.shape("M-6 -14 Q-16 -13 -25 -8 L-17 -4 L-20 1 L-9 3Z", "#5b4242")
  for (x, y) in [(7.0, -8.0), (12.0, 0.0), (6.0, 6.0), (-32.0, 0.0), (-41.0, 4.0)] {
    pen.dot(x, y, 1.4, "#8d5f56")
  }

  if (time * 0.9).sin() < 0.996 {
    pen.dot(-3.0, -4.0, 5.0, cream)
    pen.dot(-4.5, -3.5, 2.6, ink)
  }

  pen.line("M-10 -7 L3 -9", ink, 2.4)
}
