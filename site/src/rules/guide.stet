// Finds a way through the streets, and works the controls to follow it.
import ./town
import ./vector { Vector, turn_between }
import ./walker { Controls, Pace, Turn, Walker, turn_by }

// `to_go` is the length of the shortest way from here to the destination.
data Waypoint { spot: Vector, to_go: F64 }

// What she does at the destination: go by at full pace, stop, or stop and turn to look at a spot.
pub type Ending = pass | stop | face(Vector)

pub type Guide {
  pub readonly destination: Vector,
  cruise: Pace,
  ending: Ending,
  waypoints: List<Waypoint>,
}

// A way keeps this many meters from the walls where it can. From a spot that's closer, it makes do
// with all the room that she has.
pub const wide_berth = 2.6
const narrow_berth = 1.499

const corner_pace = 12_000

pub fn Guide.new(destination: Vector, cruise: Pace, ending: Ending) -> Guide {
  Guide { destination, cruise, ending, waypoints: survey(destination) }
}

// A shortest way only turns at corners, so this is Dijkstra's search over those.
fn survey(destination: Vector) -> List<Waypoint> {
  var settled: List<Waypoint> = [Waypoint { spot: destination, to_go: 0.0 }]
  var corners = town.corners(4.0)
  loop {
    reached = corners.filter_map(spot => best_from(spot, settled, wide_berth)
      .map(next => Waypoint { spot, to_go: next.to_go_from(spot) }))
    nearest = reached.min_by(waypoint => waypoint.to_go) else return settled
    corners.retain(spot => spot != nearest.spot)
    settled.push(nearest)
  }
}

fn Waypoint.to_go_from(self, spot: Vector) -> F64 { (@spot - spot).length() + @to_go }

// The waypoint that she should make for, of those that she can walk straight to.
fn best_from(spot: Vector, waypoints: [Waypoint], berth: F64) -> Waypoint? {
  var best: Waypoint? = none, shortest = F64.infinity()
  for waypoint in waypoints {
    length = waypoint.to_go_from(spot)
    is_underfoot = waypoint.to_go > 0.0 and (waypoint.spot - spot).length() < 0.5
    if length < shortest and not is_underfoot and town.is_clear(spot, waypoint.spot, berth) {
      best = waypoint
      shortest = length
    }
  }

  best
}

pub fn Guide.has_arrived(self, visitor: Walker) -> Bool {
  visitor.pace == 0 and @is_close(visitor) and @last_turn(visitor) == 0
}

pub fn Guide.is_close(self, visitor: Walker) -> Bool {
  (@destination - visitor.spot()).length() < 1.0
}

fn Guide.last_turn(self, visitor: Walker) -> Turn {
  if @ending is :face(spot) { turn_to_face(spot, visitor) } else { 0 }
}

// One tick's turn toward a spot, which is 0 once she faces it.
pub fn turn_to_face(spot: Vector, visitor: Walker) -> Turn {
  error = error_toward(spot, visitor)
  if error.abs() < 0.01 { 0 } else { ease_into(error / 2.0) }
}

fn error_toward(spot: Vector, visitor: Walker) -> F64 {
  turn_between(walker.radians(visitor.heading), (spot - visitor.spot()).bearing())
}

fn ease_into(angle: F64) -> Turn { turn_by(angle.clamp(-0.35, 0.35) / 25.0) }

pub fn Guide.controls(self, visitor: Walker) -> Controls {
  if @ending != :pass and @is_close(visitor) { return Controls { turn: @last_turn(visitor) } }

  spot = visitor.spot()
  aim = best_from(spot, @waypoints, wide_berth)
    else best_from(spot, @waypoints, narrow_berth)
    else return Controls {}

  error = error_toward(aim.spot, visitor)
  pace_there = if aim.to_go > 0.0 { corner_pace } else if @ending == :pass { @cruise } else { 0 }
  pace = min(@cruise, walker.pace_to_brake_from(pace_there, (aim.spot - spot).length() - 0.8))

  // She slows down for as long as she's facing the wrong way.
  Controls { pace: if error.abs() > 0.7 { 0 } else { pace }, turn: ease_into(error) }
}
