import ./beginnings { seen_on }
import ./lens { Lens }
import ./outing { Outing, at_doorstep, offer_to, pass, run_herself }
import ./pilot { Input }
import ./spacetime { million }
import ./walker { Heading, Turn, top_pace }

// Goes on from her arrival until she's left to herself.
fn expect_to_watch(edit outing: Outing, errand: Errand) {
  arrival = copy outing.walker
  onward = Vector.toward(walker.radians(arrival.heading))
  var turned = 0.0, farthest = 0.0, missed = 0
  while outing.destination() is not none {
    before = copy outing.walker
    outing.tick(Input {})
    now = outing.walker
    turned += vector.turn_between(walker.radians(before.heading), walker.radians(now.heading)).abs()

    // She never comes back the way that she went, and only a wall that she has hit stops her dead.
    progress = (now.spot() - arrival.spot()).dot(onward)
    farthest = max(farthest, progress)
    is_blocked = not town.is_open_at(now.spot() + Vector.toward(walker.radians(now.heading)) * 0.12)
    expect progress > farthest - 0.25 and (before.pace - now.pace <= 260 or is_blocked)
    expect turned.to_degrees() < 300.0 and now.watch - arrival.watch < 6 * million

    is_facing_it = outing.eye().forward.dot((errand.sight().on_ground() - now.spot()).unit()) > 0.8
    has_begun = seen_on(outing, errand, false) == arrival.town_time
    if has_begun and (now.pace > 0 or not is_facing_it) { missed += now.watch - before.watch }
  }

  // She's at rest and facing it by the time that its light comes, or within a second of that.
  expect missed < million and outing.walker.pace == 0
  expect outing.eye().forward.dot((errand.sight().on_ground() - outing.walker.spot()).unit())
    > 0.999
}

test "after a run that's as fast as the checked route, she gets to watch the sight" {
  errand = each(Errand.moonflower, :ice, :taper, :twin)
  var outing = at_doorstep(errand)
  route = offer_to(outing, errand).rehearsal()
  run_herself(edit outing, errand)
  expect outing.run == route
  expect_to_watch(edit outing, errand)
}

test "she's left far enough from the balloon to see its top, which is 16.5 meters up" {
  var outing = at_doorstep(:twin)
  run_herself(edit outing, :twin)
  pass(edit outing, 4)
  top = Vector { ..Errand.twin.sight(), z: 16.5 }
  expect Lens(outing.eye(), 1280.0, 720.0).shows(top)
}

test "any control takes over at once while she's being pulled up" {
  var outing = at_doorstep(:moonflower)
  run_herself(edit outing, :moonflower)
  outing.tick(Input {})
  match each(0..3) {
    0 => outing.tick(Input { throttle: :faster })
    1 => outing.tick(Input { turn: 1 })
    else => outing.set_pace(top_pace)
  }

  before = outing.walker.pace
  outing.tick(Input {})
  expect outing.destination() is none and outing.walker.pace >= before > 26_000
}

type Meters = Int where 0 <= it <= 16

// She makes for the last stop by way of a spot near it, and takes the last few meters as she likes.
test "however she arrives, she's brought to rest without doubling back, in time to watch" (
  errand: Errand,
  bearing: Heading,
  detour: Meters,
  last_controls: (Pace, Turn),
) {
  set_time_limit(120s)
  var outing = at_doorstep(errand)
  outing.accept(offer_to(outing, errand), false)
  goal = errand.stops().last() else panic("it has no stops")
  via = town.nearest_clearing(goal + Vector.toward(walker.radians(bearing)) * F64(detour))
  for spot in errand.stops()[..errand.stops().size - 1] + [via, goal] {
    guide = Guide(spot, top_pace, :pass)
    while outing.is_on_errand() and (spot - outing.walker.spot()).length() > 4.0 {
      controls = guide.controls(outing.walker)
      is_nearly_there =
        outing.run?.next_stop() == goal and (goal - outing.walker.spot()).length() < 8.0
      (pace, turn) = if is_nearly_there { last_controls } else { (controls.pace, controls.turn) }
      outing.set_pace(pace)
      outing.tick(Input { turn })
    }
  }

  if outing.sight_earned() is not none { expect_to_watch(edit outing, errand) }
}
