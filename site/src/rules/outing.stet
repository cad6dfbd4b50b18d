// The visitor's walk, a tick at a time: the run that she's on, and what her runs have earned her.
// pilot.stet does the steering, and beginnings.stet says when she sees what she has earned.
import ./arrival { Arrival }
import ./beginnings { Beginning }
import ./errands { Errand, Run, is_at }
import ./eye { Eye, Pose }
import ./guide { Ending, Guide }
import ./offers { Offer, leads_in_time }
import ./pilot { Input, Pilot }
import ./spacetime { light_speed, million, square, squared_distance }
import ./town
import ./vector { Vector }
import ./walker { Pace, Walker, is_one_step }

const guided_pace = 16_000
const half_turn = walker.full_turn / 2

// How far her head turns in a tick.
const glance_step = 1_500

pub type Outing {
  pub readonly walker: Walker = Walker(),
  // She keeps to this pace until it's changed.
  pub readonly pace: Pace = 0,
  pilot: Pilot = :herself,
  pub readonly is_looking_back: Bool = false,
  // How far her head has turned so far.
  glance: Int = 0,
  // The errand that she's on, or has just finished.
  pub readonly run: Run? = none,
  pub readonly is_demonstration: Bool = false,
  // Every beginning of a sight in this visit. She may still be seeing one that isn't the latest.
  pub readonly sights_begun: List<Beginning> = [],
  // The least time on her watch of her own arrivals, for each errand that has had one.
  pub readonly bests: Map<Errand, Int> = Map(),
  // Her best on the run's errand, as it was when she set off.
  earlier_best: Int? = none,
}
  // Nothing but a tick changes her place, her speed or either clock.
  claim every pub method except [tick] { @walker == old @walker }

  // A run that's under way has been judged up to her latest step.
  claim if @run is some(run) and run.outcome == :under_way { run.latest == @walker }
  // Only a tick moves a run on, and only an offer begins one.
  claim every pub method except [tick, accept] { @run is none or @run == old @run }

  // A run that the checked route steers is marked as a demonstration from start to finish.
  claim (@pilot is :route(_, _)) == (@is_demonstration and @run?.outcome == :under_way)
  claim every pub method except [accept] { @is_demonstration == old @is_demonstration }
  // The rest of that route gets her there in time, so it never runs out and is never late.
  claim if @pilot is :route(route, next) and @run is some(run) {
    next < route.size and leads_in_time(run, route[next..])
  }
  claim if @is_demonstration and @run is some(run) { run.outcome is :under_way | :arrived }

  // Only a tick begins a sight.
  claim every pub method except [tick] { identical(@sights_begun, old @sights_begun) }

  // Only a tick sets a best, and nothing loses one or makes it worse.
  claim every pub method except [tick] { identical(@bests, old @bests) }
  claim every pub method {
    every errand, best in old @bests { @bests.get(errand) is some(now) and now <= best }
  }
  // A best was in time, so the deadline that beats it is always shorter than the usual one.
  claim every errand, best in @bests { best <= errand.watch_deadline * million }
  // An arrival is compared with her best on that very errand.
  claim if @run is some(run) and run.outcome == :under_way {
    @earlier_best == @bests.get(run.errand)
  }
  claim every pub method except [accept] { @earlier_best == old @earlier_best }

pub fn Outing.new() -> Outing {
  claim result.bests.is_empty()

  Outing {}
}

pub fn Outing.eye(self) -> Eye {
  // The view is from where she is, at this moment and at her real speed.
  claim result.pose.point == @walker.eye and result.pose.town_time == @walker.town_time
  claim result.pose.stride == @walker.stride

  Eye(Pose.of(@walker, glance: @glance))
}

pub fn Outing.destination(self) -> Vector? { @pilot.destination() }

pub fn Outing.set_pace(edit self, pace: Pace) {
  @hand_to(:herself)
  @pace = pace
}

pub fn Outing.turn_head(edit self) { @is_looking_back = not @is_looking_back }

// Has the guide take her as near to a spot as there's room to stand.
pub fn Outing.walk_to(edit self, spot: Vector, ending: Ending = :stop) {
  @hand_to(:guide(Guide(town.nearest_clearing(spot), guided_pace, ending)))
  @is_looking_back = false
}

// A demonstration ends if it's interrupted, since she'd no longer be on the checked route.
fn Outing.hand_to(edit self, take pilot: Pilot) {
  proved require pilot is not :route(_, _)

  if @pilot is :route(_, _) { @run = none }
  @pilot = pilot
}

// Starts an errand. In a demonstration, she's walked along the checked route.
pub fn Outing.accept(edit self, offer: Offer, is_demonstration: Bool) {
  // A route was only checked from one place, moment and speed, so the offer is good for no other.
  claim if offer.start != old @walker {
    identical(self, old self)
  } else {
    @run == Run(offer.errand, offer.watch_deadline, offer.start)
      and @walker == offer.start
      and @is_demonstration == is_demonstration
  }

  if offer.start != @walker { return }
  @pilot = if is_demonstration { :route(offer.route, 0) } else { :herself }
  @run = Run(offer.errand, offer.watch_deadline, @walker)
  @is_demonstration = is_demonstration
  @earlier_best = @bests.get(offer.errand)
  @is_looking_back = false
}

pub fn Outing.drop_errand(edit self) {
  if @pilot is :route(_, _) { @set_pace(0) }
  @run = none
}

pub fn Outing.is_on_errand(self) -> Bool { @run?.outcome == :under_way }

// The sight that the run which has just ended has earned her, if any.
pub fn Outing.sight_earned(self) -> Errand? {
  claim (result is not none) == (@run?.outcome == :arrived and not @is_demonstration)

  // She was at its last stop within both deadlines, after less time on her watch than in town.
  claim if result is some(errand) {
    @run is some(run)
      and run.errand == errand
      and is_at(run.latest, errand.stops()[errand.stops().size - 1])
      and run.latest.watch - run.start.watch <= run.watch_deadline * million
      and run.latest.town_time - run.start.town_time <= errand.town_deadline * million
      and run.latest.watch - run.start.watch < run.latest.town_time - run.start.town_time
  }

  run = try @run
  if run.outcome == :arrived and not @is_demonstration { run.errand } else { none }
}

// Whether the run which has just ended has bettered an earlier best.
pub fn Outing.is_new_best(self) -> Bool {
  run = @run else return false
  @sight_earned() is not none and @earlier_best is some(best) and run.watch_taken() < best
}

pub fn Outing.tick(edit self, input: Input) {
  claim is_one_step(old @walker, @walker)

  // Whoever is steering, she's slower than light, and her watch doesn't gain.
  claim squared_distance(old @walker.eye, @walker.eye)
    < square(light_speed * (@walker.town_time - old @walker.town_time))
  claim 0 < @walker.watch - old @walker.watch <= @walker.town_time - old @walker.town_time

  // The step is judged. A run is dropped only if she interrupts a demonstration.
  claim match old @run {
    some(_) if old @pilot is :route(_, _) and input != Input {} => @run is none
    some(run) => @run == run.observed(@walker)
    none => @run is none
  }

  // A sight begins in each step that earns it, and in no other. None is ever taken away.
  claim if old @is_on_errand() and @sight_earned() is some(errand) {
    @run?.latest == @walker
      and @sights_begun == old @sights_begun + [Beginning { errand, town_time: @walker.town_time }]
  } else {
    @sights_begun == old @sights_begun
  }

  // A best changes exactly when she arrives in less time than ever, to the time that she took.
  claim every errand: Errand {
    if old @is_on_errand() and @sight_earned() == errand and @run is some(run) {
      taken = @walker.watch - run.start.watch
      @bests.get(errand) == min(taken, (old @bests).get(errand) else taken)
    } else {
      @bests.get(errand) == (old @bests).get(errand)
    }
  }

  // It's called a new best exactly when it has replaced one, so never for a first arrival or a tie.
  claim if old @is_on_errand() {
    @is_new_best() == any errand, best in old @bests { @bests.get(errand) != best }
  }

  turn = if @is_looking_back { glance_step } else { -glance_step }
  @glance = (@glance + turn).clamp(0, half_turn)

  // Any touch of the controls takes them back.
  if input != Input {} { @hand_to(:herself) }
  was_on_errand = @is_on_errand()
  @take_step(input)

  // When a key is let go, or she takes over, she holds the speed that she has reached. If a wall
  // has stopped her, she stays stopped while she turns away from it.
  if input.throttle != :steady or @pilot is not :herself or @walker.pace == 0 {
    @pace = @walker.pace
  }

  if @pilot.is_done(@walker) { @pilot = :herself }
  if was_on_errand and not @is_on_errand() { @end_errand() }
}

fn Outing.take_step(edit self, input: Input) {
  claim is_one_step(old @walker, @walker)
  claim if old @run is some(run) { @run == run.observed(@walker) } else { @run is none }
  claim @is_demonstration == old @is_demonstration and identical(@sights_begun, old @sights_begun)
  claim identical(@bests, old @bests) and @earlier_best == old @earlier_best

  spec before = self
  @walker.step(@pilot.controls(@walker, input, @pace))
  if edit @run is some(run) { run.observe(@walker) }
  prove if before.pilot is :route(route, next) and before.run is some(run) {
    run.after(route[next]) == @run
  }

  if edit @pilot is :route(_, next) { next += 1 }
  if @pilot is :route(_, _) and @run?.outcome != :under_way { @pilot = :herself }
}

fn Outing.end_errand(edit self) {
  proved require not @is_on_errand()

  @pilot = :herself
  @pace = 0
  errand = @sight_earned() else return
  @sights_begun.push(Beginning { errand, town_time: @walker.town_time })
  if @run is some(run) {
    edit best = @bests.get_or_insert(errand, run.watch_taken())
    best = min(best, run.watch_taken())
  }

  @pilot = :arrival(Arrival(errand, @walker, guided_pace))
  @is_looking_back = false
}
