// Draws the links, and the twine that joins them.
import ../rules/links { Link }
import ./geometry { Area, Point }
import ./layout { Layout }
import ./pen { Pen, cream, slate }
import ./pieces { Piece }

// A link is drawn this wide, and then scaled.
const full_size = 56.0

pub fn draw_piece(pen: Pen, piece: Piece) {
  look = piece.look
  pen.place(piece.at, scale: piece.size / full_size, angle: piece.angle, () => {
    pen.oval(0.0, 21.0, 23.0, 5.0, "#0002")
    if look == :rescued {
      pen.box(Area(-30.0, -26.5, 60.0, 54.0), look.shade, radius: 24.0)
    }

    pen.shape("M-29 -5 L-20 0 L-29 5Z M29 -5 L20 0 L29 5Z", look.shade)
    pen.box(Area(-26.0, -21.0, 52.0, 43.0), look.shade, radius: 19.0)
    pen.box(Area(-24.5, -19.5, 49.0, 37.0), look.skin, radius: 17.5)
    pen.line("M-19 -7 Q-17 -14 -10 -15", "#fff6", 3.0)
    pen.write("{Char(piece.link.letter)}", Point(0.0, -0.5), 27.0, look.letter)
  })
}

// A feather on a link warns that the storks would eat at once if it fell.
pub fn draw_feather(pen: Pen, at: Point, link_size: F64) {
  pen.place(at, scale: link_size / full_size, () => {
    vane = "M13 -12 C10 -23 19 -28 28 -28 C28 -18 23 -11 13 -12Z"
    pen.line(vane, cream, 3.0)
    pen.shape(vane, slate)
    pen.line("M12 -11 L23 -23", cream, 1.2)
  })
}

// The twine loops back from the end of each row, to show that it's all one sausage.
pub fn draw_twine(pen: Pen, layout: Layout, links: [Link], count: Int) {
  bend = layout.link_size * 0.22
  drop = layout.row_height() / 2.0
  for link in links {
    next = link.position + 1
    if next % layout.links_per_row != 0 or next == count { continue }
    from = layout.link_at(link.position, count).moved(layout.link_size / 2.0, 0.0)
    to = layout.link_at(next, count).moved(-layout.link_size / 2.0, 0.0)
    turn_back = "c{bend} 0 {bend} {drop} 0 {drop}"
    turn_in = "c{-bend} 0 {-bend} {drop} 0 {drop}"
    pen.line("M{from.x} {from.y} {turn_back} H{to.x} {turn_in}", "#fff7e6c0", 1.6)
  }
}
