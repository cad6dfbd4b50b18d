import ./eye { eye_at }

test "a change of color reaches her from the near lanterns before the far ones" {
  (near, far) = (Vector(0.0, 4.0, 1.7), Vector(0.0, 20.0, 1.7))

  // They all turn yellow at 6 seconds. The news takes 1 second from one, and 5 from the other.
  for (seconds, expected) in [(6, (0, 0)), (8, (1, 0)), (12, (1, 1)), (14, (2, 1))] {
    eye = eye_at(Vector {}, seconds: seconds)
    expect color_seen(near, eye) == colors[expected.0]
      and color_seen(far, eye) == colors[expected.1]
  }
}

test "light from before the stroll began has a color too" {
  expect color_seen(Vector(0.0, 4.0, 1.7), eye_at(Vector {})) == colors[2]
}
