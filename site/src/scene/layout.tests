fn holds(area: Area, middle: Point, size: F64) -> Bool {
  inner = area.grown(0.01 - size / 2.0)
  inner.x <= middle.x <= inner.x + inner.width and inner.y <= middle.y <= inner.bottom()
}

fn rounded(points: [Point]) -> List<Text> {
  points.map(point => "{point.x.to_fixed(0)} {point.y.to_fixed(0)}")
}

// The page tests find links and scraps by the layout, so they wouldn't notice if it moved them.
test "links lie twenty to a row, or ten in the tall scene, and scraps in a centered row" {
  expect rounded([0, 1, 19, 20, 39].map(position => wide.link_at(position, 40)))
    == ["68 263", "124 263", "1132 263", "68 321", "1132 321"]
  expect rounded([9, 10, 14].map(position => tall.link_at(position, 40)))
    == ["371 204", "29 244", "181 244"]
  expect rounded([(0, 2), (1, 2), (1, 3), (7, 8)].map(((i, count)) => wide.scrap_at(i, count)))
    == ["330 594", "380 594", "355 594", "527 594"]
}

test "each link lies on the counter, and is found where it's drawn" {
  layout = each(wide, tall)
  count = each(40, 50, 60)
  for position in 0..count {
    middle = layout.link_at(position, count)
    expect holds(layout.counter, middle, layout.link_size)
    expect layout.position_under(middle.moved(15.0, -15.0), count) == position
  }

  expect layout.position_under(layout.scraps.at(0.5, 0.5), count) is none
}

test "a whole sausage of scraps fits on the pavement" {
  layout = each(wide, tall)
  for count in 1..=60 {
    for i in 0..count {
      expect holds(layout.scraps, layout.scrap_at(i, count), layout.scrap_size(count))
    }
  }
}

test "the rescues' sign is in the scene, clear of the scraps and the bubble" {
  layout = each(wide, tall)
  (sign, bubble) = (layout.rescues, layout.thought)
  expect sign.x >= 0.0
    and sign.bottom() <= layout.scraps.y
    and layout.scraps.bottom() <= layout.height
  expect sign.y >= bubble.bottom() or sign.x + sign.width <= bubble.x
}
