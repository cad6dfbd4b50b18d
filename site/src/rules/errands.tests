import ./guide { Guide }
import ./offers { beside_giver }
import ./walker { Controls, Pace, top_pace }

// Heads for a spot until she's there, or the run is over.
fn make_for(edit run: Run, edit visitor: Walker, spot: Vector, pace: Pace) {
  guide = Guide(spot, pace, :pass)
  while run.outcome == :under_way and not is_at(visitor, spot) {
    visitor.step(guide.controls(visitor))
    run.observe(visitor)
  }
}

fn go_on(edit run: Run, edit visitor: Walker, ticks: Int, controls: Controls) {
  for _ in 0..ticks {
    visitor.step(controls)
    run.observe(visitor)
  }
}

test "a run is still on at the very second of its deadline, and lost a tick later" {
  seconds = each(11, 7)
  var visitor = beside_giver(:ice), run = Run(:ice, seconds, visitor)
  go_on(edit run, edit visitor, seconds * 250, Controls {})
  expect run.outcome == :under_way and run.watch_taken() == seconds * 1_000_000
  go_on(edit run, edit visitor, 1, Controls {})
  expect run.outcome == :late_by_watch and run.next_stop() is none
}

test "a sprint is in time, and a brisk walk isn't" {
  (pace, outcome) = each((top_pace, Outcome.arrived), (10_000, Outcome.late_by_watch))
  var visitor = beside_giver(:moonflower), run = Run(:moonflower, 11, visitor)
  make_for(edit run, edit visitor, Vector(0.0, 160.0), pace)
  expect run.outcome == outcome
}

test "a fast detour spares her watch, but is late by the town's clocks" {
  var visitor = beside_giver(:moonflower), run = Run(:moonflower, 11, visitor)
  make_for(edit run, edit visitor, Vector(44.0, 104.0), top_pace)
  make_for(edit run, edit visitor, Vector(44.0, 168.0), top_pace)
  make_for(edit run, edit visitor, Vector(0.0, 160.0), top_pace)
  expect run.outcome == :late_in_town and run.watch_taken() < 11 * million
}

test "her twin's errand isn't done by staying at home" {
  var visitor = beside_giver(:twin), run = Run(:twin, 22, visitor)
  visitor.step(Controls {})
  run.observe(visitor)
  expect run.outcome == :under_way and run.stops_made == 0
  for stop in Errand.twin.stops() { make_for(edit run, edit visitor, stop, top_pace) }
  expect run.outcome == :arrived and run.stops_made == 2
}

test "she's at a place from six and a half meters, in any direction, and not from a hair more" {
  visitor = Walker()  // She stands at (0, 24).
  expect is_at(visitor, Vector(3.9, 29.2)) and not is_at(visitor, Vector(3.9, 29.200001))
  expect is_at(visitor, Vector(-6.5, 24.0)) and not is_at(visitor, Vector(-6.500001, 24.0))
}

test "only a giver who's near can be talked to" {
  expect within_earshot(Walker()) is none
  expect within_earshot(beside_giver(:taper)) == Errand.taper
}
