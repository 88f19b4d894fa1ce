pub data Point { x: F64, y: F64 }

pub fn Point.new(x: F64, y: F64) -> Point { Point { x, y } }

pub fn Point.moved(self, dx: F64, dy: F64) -> Point { Point(@x + dx, @y + dy) }

// How far apart they are, across or down, whichever is more.
pub fn Point.gap_to(self, other: Point) -> F64 { max((@x - other.x).abs(), (@y - other.y).abs()) }

pub data Area { x: F64, y: F64, width: F64, height: F64 }

pub fn Area.new(x: F64, y: F64, width: F64, height: F64) -> Area { Area { x, y, width, height } }

pub fn Area.bottom(self) -> F64 { @y + @height }

// The point that's these fractions of the way across and down.
pub fn Area.at(self, across: F64, down: F64) -> Point {
  Point(@x + @width * across, @y + @height * down)
}

pub fn Area.grown(self, margin: F64) -> Area {
  Area(@x - margin, @y - margin, @width + 2.0 * margin, @height + 2.0 * margin)
}

// A number from -1 to 1 that looks random, but is the same in every frame.
pub fn jitter(seed: Int) -> F64 { (F64(seed * seed + 1) * 12.9898).sin() }

pub fn mix(from: F64, to: F64, fraction: F64) -> F64 { from + (to - from) * fraction }

// Starts and ends a movement gently.
pub fn eased(fraction: F64) -> F64 { fraction * fraction * (3.0 - 2.0 * fraction) }

// Rises from 0 to 1 at the halfway point, and falls back.
pub fn hump(fraction: F64) -> F64 { 4.0 * fraction * (1.0 - fraction) }
