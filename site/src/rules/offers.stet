// An errand is offered only with a route that has been walked in advance, and found to be in time.
import ./errands { Errand, Run, is_at }
import ./guide { Guide }
import ./spacetime { million }
import ./walker { Controls, Walker, top_pace }

// A route is the controls for each tick, so walking it again gives the very same result.
pub type Offer {
  pub readonly errand: Errand,
  pub readonly watch_deadline: Int,
  pub readonly start: Walker,
  pub readonly route: List<Controls>,
}
  claim is_at(@start, @errand.start()) and 0 < @watch_deadline <= @errand.watch_deadline
  claim rehearse(@errand, @watch_deadline, @start, @route).outcome == :arrived
  claim leads_in_time(Run(@errand, @watch_deadline, @start), @route)

// Whether following `route` from where a run has got to ends it at its last stop, in time.
pub spec fn leads_in_time(run: Run, route: [Controls]) -> Bool {
  if run.outcome != :under_way { return run.outcome == :arrived }
  controls = route.first() else return false
  next = run.after(controls) else return false
  leads_in_time(next, route[1..])
}

// What her watch says when following `route` has ended the run, or the route has run out.
spec fn watch_at_end(run: Run, route: [Controls]) -> Int {
  claim result >= run.latest.watch

  controls = route.first() else return run.latest.watch
  next = run.after(controls) else return run.latest.watch
  watch_at_end(next, route[1..])
}

// A route that's in time takes some time, and meets any other deadline that's at least that long.
proof fn meets_deadline(run: Run, harder: Run, route: [Controls]) {
  require run.outcome == :under_way, harder.outcome == :under_way, leads_in_time(run, route)
  require harder.errand == run.errand, harder.stops_made == run.stops_made
  require harder.start == run.start, harder.latest == run.latest
  claim watch_at_end(run, route) > run.latest.watch
  claim leads_in_time(harder, route)
    == (watch_at_end(run, route) - run.start.watch <= harder.watch_deadline * million)

  if run.after(route[0]) is some(next) and harder.after(route[0]) is some(harder_next) {
    if next.outcome == :under_way and harder_next.outcome == :under_way {
      meets_deadline(next, harder_next, route[1..])
    }
  }
}

// Walks a route with the same steps, and the same judge, as she would get.
pub fn rehearse(errand: Errand, watch_deadline: Int, start: Walker, route: [Controls]) -> Run {
  proved require is_at(start, errand.start()), 0 < watch_deadline <= errand.watch_deadline

  claim result.errand == errand and result.watch_deadline == watch_deadline
  claim result.start == start
  claim (result.outcome == :arrived) == leads_in_time(Run(errand, watch_deadline, start), route)
  claim result.latest.watch == watch_at_end(Run(errand, watch_deadline, start), route)

  var run = Run(errand, watch_deadline, start)
  for done, controls in route {
    invariant leads_in_time(run, route[done..])
      == leads_in_time(Run(errand, watch_deadline, start), route)
    invariant watch_at_end(run, route[done..])
      == watch_at_end(Run(errand, watch_deadline, start), route)

    run = run.after(controls) else break
  }

  run
}

// The guide only proposes a route. Whether it's good enough is for the rehearsal to say.
pub fn Offer.find(errand: Errand, visitor: Walker) -> Offer? {
  claim if result is some(offer) { offer.errand == errand and offer.start == visitor }
  claim if result is some(offer) { offer.watch_deadline == errand.watch_deadline }

  if not is_at(visitor, errand.start()) { return none }
  route = propose(errand, visitor)
  if rehearse(errand, errand.watch_deadline, visitor, route).outcome != :arrived { return none }
  Offer { errand, watch_deadline: errand.watch_deadline, start: visitor, route }
}

// The deadline that beats a time: the greatest whole number of seconds below it.
pub fn seconds_to_beat(best: Int) -> Int {
  claim result * million < best <= (result + 1) * million

  best.ceil_div(million) - 1
}

expect seconds_to_beat(9_000_001) == 9 and seconds_to_beat(9_000_000) == 8

// The same offer with the deadline that beats her best, if its route meets that one too.
pub fn Offer.to_beat(self, best: Int) -> Offer? {
  claim if result is some(harder) {
    harder.errand == @errand
      and harder.start == @start
      and harder.watch_deadline == seconds_to_beat(best)
  }

  // It's withheld only when the route is too slow, or there's no shorter deadline to give.
  claim (result is not none)
    == (@rehearsal().watch_taken() <= seconds_to_beat(best) * million < @watch_deadline * million)

  watch_deadline = seconds_to_beat(best)
  spec usual = Run(@errand, @watch_deadline, @start)
  proof meets_deadline(usual, usual, @route)  // The route takes some time, so it can't meet 0 s.
  if not (0 < watch_deadline < @watch_deadline) { return none }
  proof meets_deadline(usual, Run(@errand, watch_deadline, @start), @route)
  if rehearse(@errand, watch_deadline, @start, @route).outcome != :arrived { return none }
  Offer { ..self, watch_deadline }
}

// How the checked route goes.
pub fn Offer.rehearsal(self) -> Run {
  claim result.latest.watch - @start.watch <= @watch_deadline * million
  claim result.latest.town_time - @start.town_time <= @errand.town_deadline * million
  claim is_at(result.latest, @errand.stops()[@errand.stops().size - 1])

  rehearse(@errand, @watch_deadline, @start, @route)
}

fn propose(errand: Errand, start: Walker) -> List<Controls> {
  var visitor = start, route = List<Controls>()
  most_ticks = errand.watch_deadline * million / spacetime.tick
  for stop in errand.stops() {
    guide = Guide(stop, top_pace, :pass)
    while not is_at(visitor, stop) and route.size < most_ticks {
      controls = guide.controls(visitor)
      route.push(controls)
      visitor.step(controls)
    }
  }

  route
}
