import ../rules/lens { lens_at_origin }

test "a wall's edges are straight at rest, and bent at speed" {
  wall = [Vector(-4.0, 8.0), Vector(4.0, 8.0), Vector(4.0, 8.0, 6.0), Vector(-4.0, 8.0, 6.0)]
  expect outline(lens_at_origin(0), wall).size == 4

  // At 60% of light speed the top edge's corners show 123 pixels up, and its middle 128.
  heights = outline(lens_at_origin(12_000), wall).map(dot => 290.0 - dot.y)
  expect heights.max()?.round() == 128.0 and heights.count(height => height.round() == 123.0) == 2
}
