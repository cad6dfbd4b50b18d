import ./logbook { Entry }
import ./outing { Outing }
import ./pilot { Input }

test "on a sprint, effects queue up and are caught two seconds apart on her watch" {
  var stroll = Outing(), spotter = Spotter(), book = Logbook(), catches = List<(Effect, Int)>()
  for _ in 0..7 * 250 {
    stroll.tick(Input { throttle: :faster })
    effect = spotter.look(Lens(stroll.eye(), 1000.0, 600.0), stroll.walker, book) else continue
    book.add(Entry { find: :effect(effect), pose: stroll.eye().pose })
    catches.push((effect, stroll.walker.watch / 1000))
  }

  // Her rapidity grows by 0.0024 a tick, so she passes 25% of light speed in the 107th.
  expect catches
    == [(:blueshift, 428), (:crowding, 2_428), (:racing_clock, 4_428), (:bending, 6_428)]
}
