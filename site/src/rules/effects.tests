import ./eye { eye_at }
import ./outing { Outing, pass }
import ./pilot { Input }
import ./spacetime { Stride }
import ./vantages { window_shapes }
import ./walker

fn showing(eye: Eye, lag: Int = 0) -> List<Effect> {
  Effect.all.filter(effect => is_showing(effect, Lens(eye, 1000.0, 600.0), lag))
}

const start = Vector(0.0, 24.0)

test "nothing is caught by just arriving" {
  for seconds in 0..60 {
    expect showing(eye_at(start, north: 0, seconds: seconds)).is_empty()
  }
}

test "more is caught as she speeds up" {
  expect showing(eye_at(start, north: 5_000)) == [:blueshift]
  expect showing(eye_at(start, north: 12_000)) == [:blueshift, :crowding]
  expect showing(eye_at(start, north: 28_000)) == [:blueshift, :crowding, :racing_clock, :bending]
  expect showing(eye_at(start, north: 113_000))[4..] == [:seeing_behind, :headlight, :speed_limit]
}

// The stride for a speed that's given in thousandths of light's.
fn stride_at(thousandths: Int) -> Int {
  (16_000.0 * (F64(thousandths) / 1000.0).atanh().sinh()).to_int_clamped()
}

test "an effect of speed shows from its own speed, and not from just under it" {
  (effect, thousandths, facing) = each(
    (Effect.blueshift, 250, 0),
    (:crowding, 550, 0),
    (:bending, 850, 0),
    (:headlight, 960, 0),
    (:speed_limit, 990, 0),
    (:redshift, 400, 180_000),
  )
  expect showing(eye_at(start, north: stride_at(thousandths + 1), facing: facing)).has(effect)
  expect not showing(eye_at(start, north: stride_at(thousandths - 1), facing: facing)).has(effect)
}

test "flat out is enough for the speed limit, whichever way she's heading" (
  heading: walker.Heading,
) {
  stride = walker.stride_for(heading, walker.top_pace)
  expect showing(Eye(eye.Pose { ..eye_at(start).pose, stride })).has(:speed_limit)
}

test "a clock races or crawls at the speed that its hint gives, and not at much less" {
  expect showing(eye_at(start, north: stride_at(750))).has(:racing_clock)
  expect not showing(eye_at(start, north: stride_at(720))).has(:racing_clock)

  // From here the South End's clock is nearly straight behind her.
  spot = Vector(0.0, 40.0)
  expect showing(eye_at(spot, north: stride_at(650), facing: 180_000)).has(:crawling_clock)
  expect not showing(eye_at(spot, north: stride_at(595), facing: 180_000)).has(:crawling_clock)
}

test "an effect that needs her to stand still isn't caught on the move" {
  for effect in Effect.all {
    (spot, target) = effect.lookout() else continue
    for seconds in 0..40 {
      pose = eye.Pose { ..eye.Pose.standing(spot, target, seconds), stride: Stride { east: 100 } }
      expect showing(Eye(pose), lag: 1).is_empty()
    }
  }
}

test "looking back catches the opposite effects" {
  expect showing(eye_at(start, north: 16_000, facing: 180_000)) == [:redshift, :crawling_clock]
}

test "her watch counts as slow from ten seconds behind" {
  expect showing(eye_at(start, north: 0), lag: 9_999_999) == [:old_light]
  expect showing(eye_at(start, north: 0), lag: 10_000_000) == [:old_light, :slow_watch]
}

test "each lookout catches its effect before long, in any window, whether or not she has walked" {
  set_time_limit(120s)
  seconds_walked = each(0, 2)
  var missed = List<(Effect, F64, F64)>()
  for effect in Effect.all {
    (spot, target) = effect.lookout() else continue
    var outing = Outing(), windows = window_shapes.list()
    pass(edit outing, seconds_walked, input: Input { throttle: :faster })
    outing.walk_to(spot, ending: :face(target))
    for _ in 0..50 {
      pass(edit outing, 1)
      lag = outing.walker.town_time - outing.walker.watch
      windows.retain(
        ((width, height)) => not is_showing(effect, Lens(outing.eye(), width, height), lag)
      )
    }

    for (width, height) in windows { missed.push((effect, width, height)) }
  }

  expect missed == []
}
