// The scenery: the shop's wall and awning, its counter, and the street outside.
import ../phrases { rescues_text }
import ../rules/game { Game }
import ./geometry { Area, Point, jitter }
import ./layout { Layout }
import ./pen { Pen, cream, ink, red, slate }
import ./pieces { Look }

pub fn draw_wall(pen: Pen, layout: Layout) {
  wall = Area(0.0, 0.0, layout.width, layout.counter.y)
  draw_tiles(pen, wall, layout.link_size, layout.link_size / 2.0, "#f1e8d3", "#e0d3b6")
  draw_awning(pen, layout.width, if layout.is_tall() { 25.0 } else { 48.0 })
}

fn draw_awning(pen: Pen, width: F64, stripe: F64) {
  for i in 0..count_across(width, stripe) {
    flap = Area(F64(i) * stripe, -stripe, stripe, stripe * 1.7)
    pen.box(Area { ..flap, y: flap.y + stripe / 8.0 }, "#0002", radius: stripe / 2.0)
    pen.box(flap, if i % 2 == 0 { red } else { cream }, radius: stripe / 2.0)
  }
}

pub fn draw_street(pen: Pen, layout: Layout) {
  top = layout.counter.bottom()
  front = Area(0.0, top, layout.width, layout.ground - top)
  draw_tiles(pen, front, layout.link_size, front.height / 5.0, "#2f6b5c", "#275a4e")
  pavement = Area(0.0, layout.ground, layout.width, layout.height - layout.ground)
  draw_tiles(pen, pavement, layout.link_size * 2.6, pavement.height / 3.0, "#b3ab9f", "#a1988b")
  pen.box(Area(0.0, layout.ground - 8.0, layout.width, 8.0), "#1d453c")
  pen.box(Area(0.0, layout.ground, layout.width, 7.0), "#0002")
  pen.box(Area(0.0, top, layout.width, 9.0), "#0004")
  if not layout.is_tall() {
    pen.place(front.at(0.095, 0.5), () => draw_sign(pen), angle: -0.05)
  }
}

fn draw_sign(pen: Pen) {
  plate = Area(-78.0, -38.0, 156.0, 76.0)
  pen.box(plate.grown(5.0), cream, radius: 9.0)
  pen.box(plate.grown(2.0), red, radius: 6.0)
  pen.box(plate, cream, radius: 5.0)
  pen.write("PLEASE", Point(0.0, -22.0), 13.0, ink)
  pen.write("DO NOT FEED", Point(0.0, 0.0), 18.0, red)
  pen.write("THE STORKS", Point(0.0, 22.0), 13.0, ink)
}

// It stands over the scraps, and turns gray once no more can be rescued.
pub fn draw_rescues(pen: Pen, layout: Layout, game: Game) {
  claim before Pen.write(text: line) { line == rescues_text(game) }

  plate = layout.rescues
  pen.box(plate, cream, radius: 7.0)
  pen.box(
    plate.grown(-2.0),
    if game.rescues_left() > 0 { Look.rescued.shade } else { slate },
    radius: 5.0,
  )
  pen.write(rescues_text(game), plate.at(0.5, 0.5), plate.height * 0.66, cream)
}

pub fn draw_counter(pen: Pen, layout: Layout) {
  counter = layout.counter
  draw_tiles(pen, counter, 340.0, counter.height / 6.0, "#e3bc85", "#d8ad72")
  for i in 0..36 {
    scar = counter.at(0.5 + jitter(i) * 0.48, 0.1 + F64(i) / 48.0)
    pen.line("M{scar.x} {scar.y} l{jitter(i + 40) * 9.0} 11", "#cfa165", 1.2)
  }

  pen.box(Area { ..counter, height: 4.0 }, "#b9884f")
  pen.box(Area { ..counter, y: counter.bottom() - 7.0, height: 8.0 }, "#96642f")
}

// Lays tiles as bricks are laid, with every other row shifted by a half.
fn draw_tiles(pen: Pen, area: Area, width: F64, height: F64, color: Str, grout: Str) {
  var joints = ""
  for row in 0..count_across(area.height, height) {
    y = area.y + F64(row) * height
    joints.add("M0 {y} H{area.width}")
    for column in 0..count_across(area.width, width) {
      joints.add(
        "M{(F64(column) + F64(row % 2) / 2.0) * width} {y} V{min(y + height, area.bottom())}"
      )
    }
  }

  pen.box(area, color)
  pen.line(joints, grout, 1.5)
}

fn count_across(length: F64, step: F64) -> Int { (length / step).ceil().to_int_clamped(0, 100) }
