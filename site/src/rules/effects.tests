import ./eye { eye_at }
import ./outing { Input, Outing, pass }

fn showing(eye: Eye, lag: Int = 0) -> List<Effect> {
  Effect.all.filter(effect => is_showing(effect, Lens(eye, 1000.0, 600.0), lag))
}

const start = Vector(0.0, 24.0)

test "nothing is caught by just arriving" {
  for seconds in 0..60 {
    expect showing(eye_at(start, north: 0, seconds: seconds)).is_empty()
  }
}

test "more is caught as she speeds up" {
  expect showing(eye_at(start, north: 5_000)) == [:blueshift]
  expect showing(eye_at(start, north: 12_000)) == [:blueshift, :crowding]
  expect showing(eye_at(start, north: 28_000)) == [:blueshift, :crowding, :racing_clock, :bending]
  expect showing(eye_at(start, north: 113_000))[4..] == [:seeing_behind, :headlight, :speed_limit]
}

test "looking back catches the opposite effects" {
  expect showing(eye_at(start, north: 16_000, facing: 180_000)) == [:redshift, :crawling_clock]
}

test "her watch counts as slow from ten seconds behind" {
  expect showing(eye_at(start, north: 0), lag: 9_999_999) == [:old_light]
  expect showing(eye_at(start, north: 0), lag: 10_000_000) == [:old_light, :slow_watch]
}

test "each lookout catches its effect before long, on a wide screen or a phone" {
  (width, height) = each((1280.0, 800.0), (390.0, 800.0))
  for effect in Effect.all {
    (spot, target) = effect.lookout() else continue
    var outing = Outing(), is_caught = false
    pass(edit outing, 2, input: Input { throttle: :faster })
    outing.walk_to(spot, ending: :face(target))
    for _ in 0..50 {
      pass(edit outing, 1)
      if is_showing(effect, Lens(outing.eye(), width, height), 1) { is_caught = true }
    }

    expect (effect, is_caught) == (effect, true)
  }
}
