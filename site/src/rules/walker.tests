// One thing that someone might do with the controls, and for how many ticks.
pub data Move { controls: Controls, ticks: u8 }

pub fn walk(edit walker: Walker, seconds: Int, controls: Controls) {
  for _ in 0..seconds * million / tick { walker.step(controls) }
}

// The pace of 60% of light speed, where the Lorentz factor is 1.25.
pub const three_fifths = 6_931

test "at 60% of light speed she covers 12 meters in 4 seconds, which are 5 in town" {
  var walker = Walker()
  walk(edit walker, 2, Controls { pace: three_fifths })
  before = copy walker
  walk(edit walker, 4, Controls { pace: three_fifths })
  expect (walker.spot().y - before.spot().y).is_near(12.0, 0.01)
  expect walker.watch - before.watch == 4 * million
  expect walker.town_time - before.town_time == 5 * million
}

test "flat out she reaches 99% of light speed" {
  var walker = Walker()
  walk(edit walker, 5, Controls { pace: top_pace })
  expect walker.stride.thousandths_of_light() == 990
}

test "she pulls up smoothly for the wall at the end of the street" {
  var walker = Walker()
  for _ in 0..4_000 {
    before = walker.pace
    walker.step(Controls { pace: top_pace })
    expect before - walker.pace <= Braking.hard.per_tick
  }

  expect walker.pace == 0 and 172.0 < walker.spot().y < 172.5
}

test "she veers along a wall that she would graze, and keeps her speed" {
  var walker = Walker()
  for _ in 0..20 { walker.step(Controls { turn: 1_000 }) }
  walk(edit walker, 5, Controls { pace: 10_000 })
  expect walker.pace == 10_000 and walker.spot().y > 40.0 and walker.spot().x < 4.5
}

test "she can turn away from a wall that has stopped her" {
  var walker = Walker()
  for _ in 0..90 { walker.step(Controls { turn: -1_000 }) }
  walk(edit walker, 5, Controls { pace: 10_000 })
  expect walker.heading == 270_000 and walker.pace == 0
  walk(edit walker, 1, Controls { pace: 10_000, turn: 360 })
  expect walker.pace > 0
}

test "however she walks, light that left the start with her stays ahead" (moves: List<Move>) {
  var walker = Walker()
  start = walker.eye
  walker.step(Controls {})
  for move in moves {
    for _ in 0..move.ticks { walker.step(move.controls) }
    expect spacetime.moment_seen(start, walker.eye, walker.town_time) > 0
  }
}
