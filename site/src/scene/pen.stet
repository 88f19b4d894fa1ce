// The few strokes that the whole scene is drawn with.
import browser
import math { tau }
import ./geometry { Area, Point }

pub const ink = "#2b2024"
pub const cream = "#fff7e6"
pub const red = "#b5322e"
pub const gold = "#ffcd4d"
pub const slate = "#343a4e"

pub data Pen { context: CanvasRenderingContext2D }

// Draws with the origin moved to `at`.
pub fn Pen.place(self, at: Point, draw: fn(), scale: F64 = 1.0, angle: F64 = 0.0) {
  context = @context
  context.save()
  context.translate(at.x, at.y)
  context.rotate(angle)
  context.scale(scale, scale)
  draw()
  context.restore()
}

// A path is written as in SVG.
pub fn Pen.shape(self, path: Str, color: Str) {
  @context.fill_style = color
  @context.fill(Path2D(path))
}

pub fn Pen.line(self, path: Str, color: Str, width: F64) {
  @context.stroke_style = color
  @context.line_width = width
  @context.line_cap = :round
  @context.line_join = :round
  @context.stroke(Path2D(path))
}

pub fn Pen.oval(self, x: F64, y: F64, radius_x: F64, radius_y: F64, color: Str) {
  @context.fill_style = color
  @context.begin_path()
  @context.ellipse(x, y, radius_x, radius_y, 0, 0, tau)
  @context.fill()
}

pub fn Pen.dot(self, x: F64, y: F64, radius: F64, color: Str) { @oval(x, y, radius, radius, color) }

pub fn Pen.box(self, area: Area, color: Str, radius: F64 = 0.0) {
  @context.fill_style = color
  @context.begin_path()
  @context.round_rect(area.x, area.y, area.width, area.height, radius)
  @context.fill()
}

// The text is centered on `at`.
pub fn Pen.write(self, text: Str, at: Point, size: F64, color: Str) {
  @context.font = "bold {size}px Rockwell, 'Roboto Slab', 'DejaVu Serif', Georgia, serif"
  @context.fill_style = color
  @context.text_align = :center

  // Fonts disagree about their middles, but their capitals are all about this high.
  @context.fill_text(text, at.x, at.y + size * 0.36)
}
