import ../rules/eye { eye_at }

// The seconds that each red hand of a clock points to, for someone who's south of it.
fn second_hands(prop: Prop, clock: Clock) -> List<Int> {
  prop.parts.filter(part => part.paint == scarlet).map(hand => {
    offset = hand.center - clock.hub(south)
    (offset.x.atan2(offset.z) / tau * 60.0).floor_mod(60.0).to_int_clamped(0, 59)
  })
}

test "the tower's second hand shows the moment that its light left" {
  // From 90 meters down the street the light is 22.8 seconds old, and from 30 it's 8.5.
  expect second_hands(tower(eye_at(Vector(0.0, 24.0), seconds: 40)), clocks.tower) == [17]
  expect second_hands(tower(eye_at(Vector(0.0, 84.0), seconds: 40)), clocks.tower) == [31]
  expect second_hands(tower(eye_at(Vector(0.0, 24.0), seconds: 0)), clocks.tower) == [37]
}

test "a clock on a post does too" {
  clock = clocks.on_posts[0]

  // Its face is 39.2 meters away, which is 9.8 seconds.
  expect second_hands(on_post(clock, eye_at(Vector(5.0, 4.0), seconds: 55)), clock) == [45]
}

test "at half a minute past 7:20, the three hands point to 220, 123 and 180 degrees" {
  parts = clock_face(Wall.facing(Vector {}, south), 1.0, Dial(4_830_000_000))
  angles = parts[parts.size - 3..].map(
    hand => hand.center.x.atan2(hand.center.z).to_degrees().floor_mod(360.0).round()
  )
  expect angles == [220.0, 123.0, 180.0]
}
