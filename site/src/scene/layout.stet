// Where everything stands, in the scene's own units. The drawing and the pointer both go by this.
import ./geometry { Area, Point }

pub data Layout {
  width: F64,
  height: F64,
  chalkboard: Area,
  first_order: Area,
  // How far each customer stands from the next.
  spot_width: F64,
  customer_scale: F64,
  counter: Area,
  links_per_row: Int,
  link_size: F64,
  // Where the shop's front meets the pavement.
  ground: F64,
  scraps: Area,
  // How far apart scraps lie, while there's room.
  largest_scrap: F64,
  // The sign that counts the rescues.
  rescues: Area,
  thought: Area,
  // The storks' feet are in here.
  queue: Area,
  stork_scale: F64,
}

// style.css gives the canvas one of these two shapes.
pub const wide = Layout {
  width: 1200.0,
  height: 660.0,
  chalkboard: Area(944.0, 58.0, 228.0, 116.0),
  first_order: Area(140.0, 66.0, 156.0, 92.0),
  spot_width: 304.0,
  customer_scale: 1.0,
  counter: Area(0.0, 196.0, 1200.0, 196.0),
  links_per_row: 20,
  link_size: 56.0,
  ground: 530.0,
  scraps: Area(30.0, 542.0, 650.0, 104.0),
  largest_scrap: 49.28,
  rescues: Area(30.0, 511.0, 176.0, 27.0),
  thought: Area(226.0, 407.0, 450.0, 108.0),
  queue: Area(810.0, 634.0, 310.0, 14.0),
  stork_scale: 1.0,
}

pub const tall = Layout {
  width: 400.0,
  height: 600.0,
  chalkboard: Area(10.0, 26.0, 380.0, 28.0),
  first_order: Area(56.0, 66.0, 76.0, 54.0),
  spot_width: 131.0,
  customer_scale: 0.5,
  counter: Area(0.0, 140.0, 400.0, 252.0),
  links_per_row: 10,
  link_size: 38.0,
  ground: 500.0,
  scraps: Area(6.0, 517.0, 260.0, 80.0),
  largest_scrap: 39.0,
  rescues: Area(64.0, 492.0, 144.0, 23.0),
  thought: Area(6.0, 403.0, 244.0, 84.0),
  queue: Area(312.0, 546.0, 66.0, 46.0),
  stork_scale: 0.56,
}

pub fn layout_for(width: F64, height: F64) -> Layout {
  if width < height { tall } else { wide }
}

pub fn Layout.is_tall(self) -> Bool { @width < @height }

pub fn Layout.customer_at(self, spot: Int) -> Point {
  Point(@first_order.x / 2.0 + F64(spot) * @spot_width, @counter.y)
}

pub fn Layout.order_at(self, spot: Int) -> Area {
  Area { ..@first_order, x: @first_order.x + F64(spot) * @spot_width }
}

// Every other stork stands further back, so that each head shows.
pub fn Layout.stork_at(self, index: Int, count: Int) -> Point {
  @queue.at(F64(index) / F64(max(count - 1, 2)), F64(1 - index % 2))
}

pub fn Layout.bill_at(self, index: Int, count: Int) -> Point {
  @stork_at(index, count).moved(-56.0 * @stork_scale, -220.0 * @stork_scale)
}

pub fn Layout.row_height(self) -> F64 { @link_size * 1.04 }

// The middle of a link, in a sausage of `count` links. Every row reads from left to right.
pub fn Layout.link_at(self, position: Int, count: Int) -> Point {
  across = F64(position % @links_per_row) - F64(@links_per_row - 1) / 2.0
  down = F64(position / @links_per_row) - F64(count.ceil_div(@links_per_row) - 1) / 2.0
  @counter.at(0.5, 0.49).moved(across * @link_size, down * @row_height())
}

pub fn Layout.position_under(self, point: Point, count: Int) -> Int? {
  for position in 0..count {
    middle = @link_at(position, count)
    is_in_column = (point.x - middle.x).abs() <= @link_size / 2.0
    if is_in_column and (point.y - middle.y).abs() <= @row_height() / 2.0 { return position }
  }

  none
}

// Scraps shrink as the pavement fills, so that they never hide each other.
pub fn Layout.scrap_size(self, count: Int) -> F64 {
  var size = @largest_scrap
  while (@scraps.width / size).floor() * (@scraps.height / size).floor() < F64(count) {
    size *= 0.95
  }

  size
}

// Scraps fill the pavement in centered rows.
pub fn Layout.scrap_at(self, index: Int, count: Int) -> Point {
  size = @scrap_size(count)
  per_row = (@scraps.width / size).floor().to_int_clamped(1, count)
  row = index / per_row
  across = F64(index % per_row) - F64(min(per_row, count - row * per_row) - 1) / 2.0
  down = F64(row) - F64(count.ceil_div(per_row) - 1) / 2.0
  @scraps.at(0.5, 0.5).moved(across * size, down * size)
}
