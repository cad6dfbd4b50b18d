// The visitor: where she is, how she moves, and what her watch and the town's clocks say.
import math { pi }
import ./spacetime { Point, Reach, Stride, light_speed, million, square, squared_distance, tick }
import ./town
import ./vector { Vector, turn_between }

// Her effort, as rapidity in ten-thousandths. Her speed is the hyperbolic tangent of her rapidity,
// so each bit of effort gains less than the last. The top pace is 99% of light speed.
pub const top_pace = 26_500
pub type Pace = Int where 0 <= it <= top_pace

// Headings and turns are in thousandths of a degree, clockwise from north.
pub const full_turn = 360_000
pub const sharpest_turn = 1_000
pub type Heading = Int where 0 <= it < full_turn
pub type Turn = Int where -sharpest_turn <= it <= sharpest_turn

// How much her pace can rise in a tick, and how much it can fall. She only brakes hard for a wall,
// or for a sight that she has just earned.
const speeding_up = 24

pub table Braking | per_tick: Pace {
  gentle          | 60
  hard            | 200
}

// What she's asked to do for one tick.
pub data Controls { pace: Pace = 0, turn: Turn = 0, braking: Braking = :gentle }

pub const eye_height = 1_700_000

pub type Walker {
  pub readonly eye: Point,
  pub readonly heading: Heading,
  pub readonly pace: Pace = 0,
  pub readonly stride: Stride = Stride {},
  // Both are microseconds since six, when she set her watch by the town's clocks.
  pub readonly watch: Int = 0,
  pub readonly town_time: Int = 0,
}
  claim 0 <= @watch <= @town_time
  claim town.is_open(@eye.x, @eye.y) and @eye.z == eye_height
  claim every method { is_one_step(old self, self) }

// One tick passes on her watch. The stride that the speedometer and the picture then go by is the
// one that she really took, and it takes as long in town as Einstein's rule says.
pub spec fn is_one_step(before: Walker, after: Walker) -> Bool {
  after.watch == before.watch + tick
    and after.town_time == before.town_time + after.stride.town_time()
    and after.eye.x == before.eye.x + after.stride.east
    and after.eye.y == before.eye.y + after.stride.north
}

// She arrives on the High Street, facing north.
pub fn Walker.new() -> Walker {
  Walker { eye: Point { x: 0, y: 24 * million, z: eye_height }, heading: 0 }
}

// Moves her on by one tick of her watch. Nothing else moves her, or either clock.
pub fn Walker.step(edit self, controls: Controls) {
  // She never reaches the speed of light.
  claim squared_distance(old @eye, @eye) < square(light_speed * (@town_time - old @town_time))

  // Her watch never gains on town time, and it loses whenever she moves.
  claim @watch == old @watch + tick and @town_time >= old @town_time + tick
  claim (@town_time == old @town_time + tick) == (@eye == old @eye)

  course = @next_course(controls)
  wanted = stride_for(course.heading, course.pace)
  is_free = town.is_open(@eye.x + wanted.east, @eye.y + wanted.north)
  stride = if is_free { wanted } else { Stride {} }

  self = Walker {
    eye: Point { ..@eye, x: @eye.x + stride.east, y: @eye.y + stride.north },
    heading: course.heading,
    pace: if is_free { course.pace } else { 0 },
    stride,
    watch: @watch + tick,
    town_time: @town_time + stride.town_time(),
  }
}

// Where she stands, in meters.
pub fn Walker.spot(self) -> Vector { town.in_meters(@eye).on_ground() }

pub fn radians(heading: Int) -> F64 { (F64(heading) / 1000.0).to_radians() }

// As much of a turn through `angle` radians as fits in one tick.
pub fn turn_by(angle: F64) -> Turn {
  (angle.to_degrees() * 1000.0).round().to_int_clamped(-sharpest_turn, sharpest_turn)
}

pub fn rapidity(pace: Pace) -> F64 { F64(pace) / 10_000.0 }

// The meters that she covers in a second of her own watch, which can be many more than light's
// four.
pub fn ground_covered(pace: Pace) -> F64 { F64(light_speed) * rapidity(pace).sinh() }

// The fastest pace from which she can brake gently to `pace` within `meters`.
pub fn pace_to_brake_from(pace: Pace, meters: F64) -> Pace {
  braking = rapidity(Braking.gentle.per_tick) * F64(million / tick)
  gamma = rapidity(pace).cosh() + max(meters, 0.0) * braking / F64(light_speed)
  (gamma.acosh() * 10_000.0).to_int_clamped(0, top_pace)
}

pub fn stride_for(heading: Heading, pace: Pace) -> Stride {
  along = Vector.toward(radians(heading)) * (ground_covered(pace) * F64(tick))
  Stride { east: reach(along.x), north: reach(along.y) }
}

fn reach(micrometers: F64) -> Reach {
  micrometers.round().to_int_clamped(-spacetime.longest_reach, spacetime.longest_reach)
}

data Course { heading: Heading, pace: Pace }

// She takes the pace that the controls give or the one that the walls allow, whichever is slower.
// The walls are judged as if she braked gently, so that she never brakes hard twice in one tick.
fn Walker.next_course(self, controls: Controls) -> Course {
  heading = (@heading + controls.turn).floor_mod(full_turn)
  safe = avoid_walls(@spot(), heading, approach(@pace, controls.pace, :gentle))
  Course { ..safe, pace: min(safe.pace, approach(@pace, controls.pace, controls.braking)) }
}

// Her pace after one tick of making for the one that's wanted.
fn approach(pace: Pace, wanted: Pace, braking: Braking) -> Pace {
  wanted.clamp(pace - braking.per_tick, pace + speeding_up)
}

// She looks a moment ahead. She veers along a wall that she would graze, and pulls up for one
// that's in her way, so that the view doesn't snap from full speed to rest.
fn avoid_walls(spot: Vector, heading: Heading, pace: Pace) -> Course {
  distance = 0.2 + 0.3 * ground_covered(pace)
  bearing = radians(heading)
  if pace == 0 or town.is_open_at(spot + Vector.toward(bearing) * distance) {
    return Course { heading, pace }
  }

  // Every wall runs north or east.
  along_wall = (bearing / (pi / 2.0)).round() * (pi / 2.0)
  if not town.is_open_at(spot + Vector.toward(along_wall) * distance) {
    return Course { heading, pace: approach(pace, 0, :hard) }
  }

  veer = turn_by(turn_between(bearing, along_wall))
  Course { heading: (heading + veer).floor_mod(full_turn), pace }
}
