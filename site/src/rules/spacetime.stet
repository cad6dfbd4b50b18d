// Where and when things happen, and what light and motion do to clocks.
//
// Lengths are whole micrometers and times are whole microseconds, so the claims here are exact.

// A million micrometers make a meter, and a million microseconds make a second.
pub const million = 1_000_000

// In micrometers a microsecond, which is the same as meters a second.
pub const light_speed = 4

// The world moves on in steps of this length on the visitor's watch.
pub const tick = 4_000

// The town reaches less than 500 meters in any direction.
pub type Coordinate = Int where -500 * million <= it <= 500 * million

// x runs east, y runs north and z runs up.
pub data Point { x: Coordinate, y: Coordinate, z: Coordinate }

pub spec fn square(n: Int) -> Int { n * n }

pub fn squared_distance(a: Point, b: Point) -> Int {
  claim result == square(a.x - b.x) + square(a.y - b.y) + square(a.z - b.z)

  (east, north, up) = (a.x - b.x, a.y - b.y, a.z - b.z)
  east * east + north * north + up * up
}

// Whether light that leaves `from` has reached `to` once `time` has passed.
pub spec fn light_covers(from: Point, to: Point, time: Int) -> Bool {
  time >= 0 and squared_distance(from, to) <= square(light_speed * time)
}

// The time that light takes over a length, given its square, and rounded up.
fn light_time(squared_length: Int) -> Int {
  proved require squared_length >= 0
  claim result >= 0 and squared_length <= square(light_speed * result)
  claim result == 0 or squared_length > square(light_speed * (result - 1))

  root = squared_length.isqrt()
  length = if root * root == squared_length { root } else { root + 1 }
  length.ceil_div(light_speed)
}

// The town time at which the light that reaches `eye` at `now` left `source`. That's the latest
// moment whose light has had time to arrive.
pub fn moment_seen(source: Point, eye: Point, now: Int) -> Int {
  claim light_covers(source, eye, now - result)
  claim not light_covers(source, eye, now - (result + 1))

  // Nobody ever sees the future.
  claim result <= now

  now - light_time(squared_distance(source, eye))
}

pub const longest_reach = 200_000
pub type Reach = Int where -longest_reach <= it <= longest_reach

// The ground that the visitor covers in one tick of her watch.
pub data Stride { east: Reach = 0, north: Reach = 0 }

pub fn Stride.squared_length(self) -> Int { @east * @east + @north * @north }

// The town time that a stride takes, by Einstein's rule that (c × town time)² is
// (c × watch time)² + distance². A longer stride takes longer in town, so no speed limit has to be
// enforced: however far she strides, light would have gone farther.
pub fn Stride.town_time(self) -> Int {
  spec interval = square(light_speed * tick) + @squared_length()
  claim square(light_speed * (result - 1)) < interval <= square(light_speed * result)

  claim @squared_length() < square(light_speed * result)
  claim result >= tick
  claim (result == tick) == (@east == 0 and @north == 0)

  light_in_a_tick = light_speed * tick
  light_time(light_in_a_tick * light_in_a_tick + @squared_length())
}

// Her speed in thousandths of the speed of light, rounded down so that it never reads as 100%.
pub fn Stride.thousandths_of_light(self) -> Int {
  claim 0 <= result < 1000

  1000 * @squared_length().isqrt() / (light_speed * @town_time())
}
