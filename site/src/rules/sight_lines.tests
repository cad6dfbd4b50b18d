expect is_clear_on_the_plan(Vector(0.0, 0.0), Vector(0.0, 168.0))
expect is_clear_on_the_plan(Vector(0.0, 50.0), Vector(20.0, 80.0))
expect not is_clear_on_the_plan(Vector(0.0, 30.0), Vector(20.0, 80.0))
expect not is_clear_on_the_plan(Vector(0.0, 30.0), Vector(44.0, 30.0))

test "a ball is hidden behind a block, unless it peeks over or round it" {
  eye = Vector(0.0, 30.0, 1.7)
  expect is_hidden_by_lowest_walls(eye, Vector(44.0, 30.0, 4.0), 1.0)
  expect not is_hidden_by_lowest_walls(eye, Vector(44.0, 30.0, 40.0), 1.0)
  expect not is_hidden_by_lowest_walls(eye, Vector(12.0, 78.0, 4.0), 1.0)
  expect not is_hidden_by_lowest_walls(eye, Vector(6.0, 40.0, 4.0), 1.0)
}

// Whether a point is clear on the plan, clear of the highest roofs, and worth painting.
fn answers(eye: Vector, point: Vector) -> (Bool, Bool, Bool) {
  (
    is_clear_on_the_plan(eye, point),
    is_clear_of_highest_roofs(eye, point),
    not is_hidden_by_lowest_walls(eye, point, 0.0),
  )
}

test "the three answers differ over a roof, at a corner and above the archway" {
  // These lines meet the wall of a block at 3.7, 11.7 and 21.7 meters up.
  eye = Vector(0.0, 30.0, 1.7)
  expect answers(eye, Vector(12.0, 30.0, 5.7)) == (false, false, false)
  expect answers(eye, Vector(12.0, 30.0, 21.7)) == (false, false, true)
  expect answers(eye, Vector(12.0, 30.0, 41.7)) == (false, true, true)

  // This one cuts the corner at (6, 54) by five centimeters each way.
  expect answers(Vector(0.0, 47.9, 1.7), Vector(12.0, 59.9, 1.7)) == (true, false, false)
  expect answers(Vector(0.0, 104.0, 1.7), Vector(0.0, 124.0, 19.7)) == (true, false, true)
}
