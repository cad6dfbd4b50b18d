// The errands that townspeople need run, and how a run is judged.
import ./spacetime {
  Point, detour_is_no_quicker, light_covers, light_speed, million, square, squared_distance,
}
import ./town
import ./vector { Vector }
import ./walker { Controls, Walker, is_one_step }

part errand_legs

// Both deadlines are in whole seconds from the moment that she sets off.
pub table Errand | watch_deadline: Int | town_deadline: Int {
  moonflower     | 11                  | 32
  ice            | 11                  | 24
  taper          | 15                  | 41
  twin           | 22                  | 58
}

// Her watch always gets much less time than the town's clocks do.
claim every errand: Errand { 0 < 2 * errand.watch_deadline < errand.town_deadline }

// Where the errand's giver stands.
pub table Errand.start(self) -> Vector {
  :moonflower => Vector(3.0, 57.0)
  :ice        => Vector(46.0, 8.0)
  :taper      => Vector(-46.0, 150.0)
  :twin       => Vector(-14.0, 84.0)
}

// A good place to stand, to talk to the giver.
pub table Errand.doorstep(self) -> Vector {
  :moonflower => Vector(0.0, 53.0)
  :ice        => Vector(43.0, 4.0)
  :taper      => Vector(-43.0, 154.0)
  :twin       => Vector(-9.0, 86.0)
}

// Where she has to get to, in order.
pub table Errand.stops(self) -> List<Vector> {
  :moonflower => [Vector(0.0, 160.0)]
  :ice        => [Vector(26.0, 75.0)]
  :taper      => [Vector(44.0, 90.0)]
  :twin       => [Vector(0.0, 2.0), Vector(-14.0, 84.0)]
}

// What there is to see once it's done, and the best place to see it from.
pub table Errand.sight(self) -> Vector {
  :moonflower => Vector(0.0, 172.9, 4.0)
  :ice        => Vector(22.0, 84.0, 3.0)
  :taper      => Vector(72.0, 88.0, 13.0)
  :twin       => Vector(-27.0, 80.0, 8.0)
}

pub table Errand.viewpoint(self) -> Vector {
  :moonflower => Vector(0.0, 159.0)
  :ice        => Vector(13.0, 79.0)
  :taper      => Vector(45.0, 90.0)
  :twin       => Vector(-3.0, 89.0)
}

// She's at a place when she's within this many micrometers of it, which takes in a street's width.
const reach_in_micrometers = 6_500_000
pub const reach = F64(reach_in_micrometers) / F64(million)

pub fn is_at(visitor: Walker, place: Vector) -> Bool {
  spec spot = town.point_at(place)
  claim result
    == (square(visitor.eye.x - spot.x) + square(visitor.eye.y - spot.y) <= square(6_500_000))

  squared_distance(visitor.eye, at_eye_height(place)) <= reach_in_micrometers * reach_in_micrometers
}

fn at_eye_height(place: Vector) -> Point { Point { ..town.point_at(place), z: walker.eye_height } }

// The errand whose giver she's close enough to talk to.
pub fn within_earshot(visitor: Walker) -> Errand? {
  Errand.all.first_where(errand => is_at(visitor, errand.start()))
}

pub type Outcome = under_way | arrived | late_by_watch | late_in_town

// One try at an errand. `latest` is the visitor as she is now, or as she was when it ended.
pub type Run {
  pub readonly errand: Errand,
  // This is the errand's own, unless she has set out to beat her best.
  pub readonly watch_deadline: Int,
  pub readonly start: Walker,
  pub readonly latest: Walker,
  pub readonly stops_made: Size = 0,
  pub readonly outcome: Outcome = :under_way,
}
  claim 0 < @watch_deadline <= @errand.watch_deadline
  claim (@outcome == :arrived) == (@stops_made == @errand.stops().size)
  claim @stops_made <= @errand.stops().size
  // A run is lost exactly when a deadline has passed, even by a microsecond.
  claim (@outcome == :under_way or @outcome == :arrived)
    == (@latest.watch - @start.watch <= @watch_deadline * million
      and @latest.town_time - @start.town_time <= @errand.town_deadline * million)
  claim if @outcome == :arrived { is_at(@latest, @errand.stops()[@stops_made - 1]) }
  // She's told that her watch ran out exactly when it did. If the town's time ran out in the same
  // step, that wasn't sooner, since her watch's deadline falls on the very start of a step.
  claim (@outcome == :late_by_watch) == (@latest.watch - @start.watch > @watch_deadline * million)
  // She can only arrive after less time on her watch than on the town's. By the town's clocks
  // she'd even have missed her watch's deadline.
  claim if @outcome == :arrived {
    @latest.watch - @start.watch
      <= @errand.watch_deadline * million
      < @latest.town_time - @start.town_time
  }
  claim is_behind_light(@errand, @stops_made, @latest.eye, @latest.town_time - @start.town_time)

pub fn Run.new(errand: Errand, watch_deadline: Int, visitor: Walker) -> Run {
  proved require is_at(visitor, errand.start()), 0 < watch_deadline <= errand.watch_deadline

  claim result.errand == errand and result.start == visitor and result.latest == visitor
  claim result.outcome == :under_way and result.stops_made == 0
  claim result.watch_deadline == watch_deadline

  Run { errand, watch_deadline, start: visitor, latest: visitor }
}

pub fn Run.watch_taken(self) -> Int { @latest.watch - @start.watch }
pub fn Run.town_taken(self) -> Int { @latest.town_time - @start.town_time }

pub fn Run.next_stop(self) -> Vector? {
  if @outcome == :under_way { @errand.stops().get(@stops_made) } else { none }
}

// Judges the run after one of her steps.
pub fn Run.observe(edit self, visitor: Walker) {
  // No step can be left out, so no stop is missed and no deadline is noticed late.
  proved require if @outcome == :under_way { is_one_step(@latest, visitor) }

  claim @errand == old @errand and @watch_deadline == old @watch_deadline and @start == old @start
  claim if old @outcome == :under_way { @latest == visitor } else { identical(self, old self) }

  // The next stop counts exactly when she's at it, and within both deadlines.
  claim if old @outcome == :under_way {
    is_made = is_at(visitor, @errand.stops()[old @stops_made])
      and visitor.watch - @start.watch <= @watch_deadline * million
      and visitor.town_time - @start.town_time <= @errand.town_deadline * million
    @stops_made == old @stops_made + if is_made { 1 } else { 0 }
  }

  stop = @next_stop() else return
  proof stays_behind_light(self, visitor)
  @latest = visitor
  if visitor.watch - @start.watch > @watch_deadline * million {
    @outcome = :late_by_watch
  } else if visitor.town_time - @start.town_time > @errand.town_deadline * million {
    @outcome = :late_in_town
  } else if is_at(visitor, stop) {
    @stops_made += 1
    if @stops_made == @errand.stops().size { @outcome = :arrived }
  }
}

// The run once she has taken one more step, or none if it's already over.
pub fn Run.after(self, controls: Controls) -> Run? {
  if @outcome != :under_way { return none }
  var visitor = @latest, run = self
  visitor.step(controls)
  run.observe(visitor)
  run
}

// The run as it stands once that step has been judged.
pub spec fn Run.observed(self, visitor: Walker) -> Run {
  require @outcome != :under_way or is_one_step(@latest, visitor)

  var run = self
  run.observe(visitor)
  run
}
