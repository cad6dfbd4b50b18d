// Why she can't arrive without her watch falling behind: each leg of an errand is so long that even
// light would need more than that leg's share of her watch's deadline.
part of errands

const time_to_cross_reach = reach_in_micrometers / light_speed

spec fn Errand.share_of_deadline(self) -> Int { @watch_deadline * million / @stops().size + 1 }

spec fn Errand.last_place(self, stops_made: Int) -> Point {
  require 0 <= stops_made <= @stops().size

  at_eye_height(if stops_made == 0 { @start() } else { @stops()[stops_made - 1] })
}

// Each leg so far has taken its share of town time, and in what's left of `town_taken`, light could
// have come from the edge of her last place to where she is.
spec fn is_behind_light(errand: Errand, stops_made: Int, eye: Point, town_taken: Int) -> Bool {
  require 0 <= stops_made <= errand.stops().size

  left = town_taken - stops_made * errand.share_of_deadline()
  left >= 0 and light_covers(errand.last_place(stops_made), eye, left + time_to_cross_reach)
}

spec fn is_long(errand: Errand, leg: Int) -> Bool {
  require 0 <= leg < errand.stops().size

  time = errand.share_of_deadline() + 2 * time_to_cross_reach
  not light_covers(errand.last_place(leg), errand.last_place(leg + 1), time)
}

proof fn legs_are_long(errand: Errand, leg: Int) {
  require 0 <= leg < errand.stops().size
  claim is_long(errand, leg)

  // These are all the legs that there are, and the prover works each one out.
  prove is_long(:moonflower, 0)
  prove is_long(:ice, 0)
  prove is_long(:taper, 0)
  prove is_long(:twin, 0)
  prove is_long(:twin, 1)
}

proof fn stays_behind_light(run: Run, visitor: Walker) {
  require run.outcome == :under_way, is_one_step(run.latest, visitor)

  spec taken = visitor.town_time - run.start.town_time
  claim is_behind_light(run.errand, run.stops_made, visitor.eye, taken)
  claim if is_at(visitor, run.errand.stops()[run.stops_made]) {
    is_behind_light(run.errand, run.stops_made + 1, visitor.eye, taken)
  }

  (from, to) = (run.errand.last_place(run.stops_made), run.errand.last_place(run.stops_made + 1))
  step = visitor.town_time - run.latest.town_time
  left = taken - run.stops_made * run.errand.share_of_deadline()
  detour_is_no_quicker(from, run.latest.eye, visitor.eye, left + time_to_cross_reach - step, step)
  if is_at(visitor, run.errand.stops()[run.stops_made]) {
    legs_are_long(run.errand, run.stops_made)
    leg_takes_its_share(from, visitor.eye, to, left, run.errand.share_of_deadline())
  }
}

proof fn leg_takes_its_share(from: Point, eye: Point, to: Point, left: Int, share: Int) {
  require light_covers(from, eye, left + time_to_cross_reach)
  require light_covers(eye, to, time_to_cross_reach)
  require not light_covers(from, to, share + 2 * time_to_cross_reach)
  require share >= 0
  claim left >= share and light_covers(to, eye, left - share + time_to_cross_reach)

  detour_is_no_quicker(from, eye, to, left + time_to_cross_reach, time_to_cross_reach)
  prove left >= share
}
