import ../rules/eye { eye_at }

test "a sight shows only once its light has reached her" {
  begun = Map.of([Errand.ice], errand => (errand, 10.0))

  // The fountain is a little over 40 meters away, which is ten seconds.
  expect all(begun, eye_at(Vector(22.0, 44.0), seconds: 20)).is_empty()
  expect all(begun, eye_at(Vector(22.0, 44.0), seconds: 21)).size == 1
}
