// Where and when things happen, and what light and motion do to clocks.
//
// Lengths are whole micrometers and times are whole microseconds, so the claims here are exact.

// A million micrometers make a meter, and a million microseconds make a second.
pub const million = 1_000_000

// In micrometers a microsecond, which is the same as meters a second.
pub const light_speed = 4

// The world moves on in steps of this length on the visitor's watch.
pub const tick = 4_000

// The town reaches less than 500 meters in any direction.
pub type Coordinate = Int where -500 * million <= it <= 500 * million

// x runs east, y runs north and z runs up.
pub data Point { x: Coordinate, y: Coordinate, z: Coordinate }

pub spec fn square(n: Int) -> Int { n * n }

pub fn squared_distance(a: Point, b: Point) -> Int {
  claim result == square(a.x - b.x) + square(a.y - b.y) + square(a.z - b.z)

  (east, north, up) = (a.x - b.x, a.y - b.y, a.z - b.z)
  east * east + north * north + up * up
}

// Whether light that leaves `from` has reached `to` once `time` has passed.
pub spec fn light_covers(from: Point, to: Point, time: Int) -> Bool {
  time >= 0 and squared_distance(from, to) <= square(light_speed * time)
}

// The time that light takes over a length, given its square, and rounded up.
fn light_time(squared_length: Int) -> Int {
  proved require squared_length >= 0
  claim result >= 0 and squared_length <= square(light_speed * result)
  claim result == 0 or squared_length > square(light_speed * (result - 1))

  root = squared_length.isqrt()
  length = if root * root == squared_length { root } else { root + 1 }
  length.ceil_div(light_speed)
}

// The town time at which the light that reaches `eye` at `now` left `source`. That's the latest
// moment whose light has had time to arrive.
pub fn moment_seen(source: Point, eye: Point, now: Int) -> Int {
  claim light_covers(source, eye, now - result)
  claim not light_covers(source, eye, now - (result + 1))

  // Nobody ever sees the future.
  claim result <= now

  now - light_time(squared_distance(source, eye))
}

// No clock is ever seen to run backward by someone who moves no faster than light.
pub proof fn never_runs_backward(clock: Point, from: Point, to: Point, before: Int, after: Int) {
  require light_covers(from, to, after - before)
  claim moment_seen(clock, to, after) >= moment_seen(clock, from, before)

  detour_is_no_quicker(clock, from, to, before - moment_seen(clock, from, before), after - before)
}

// This is the triangle inequality, by way of Cauchy and Schwarz's.
pub proof fn detour_is_no_quicker(a: Point, b: Point, c: Point, first: Int, second: Int) {
  require light_covers(a, b, first), light_covers(b, c, second)
  claim light_covers(a, c, first + second)

  dot_is_bounded(
    a.x - b.x,
    a.y - b.y,
    a.z - b.z,
    b.x - c.x,
    b.y - c.y,
    b.z - c.z,
    light_speed * first,
    light_speed * second,
  )
}

proof fn dot_is_bounded(x: Int, y: Int, z: Int, u: Int, v: Int, w: Int, m: Int, n: Int) {
  require m >= 0, x * x + y * y + z * z <= m * m
  require n >= 0, u * u + v * v + w * w <= n * n
  claim x * u + y * v + z * w <= m * n

  (first, second) = (x * x + y * y + z * z, u * u + v * v + w * w)

  // This is Lagrange's identity. The prover can do without it, but it's why the claim is true.
  cross = square(x * v - y * u) + square(y * w - z * v) + square(z * u - x * w)
  prove square(x * u + y * v + z * w) + cross == first * second
  roots_multiply(x * u + y * v + z * w, first, second, m, n)
}

proof fn roots_multiply(dot: Int, first: Int, second: Int, m: Int, n: Int) {
  require m >= 0, 0 <= first <= m * m
  require n >= 0, 0 <= second <= n * n
  require dot * dot <= first * second
  claim dot <= m * n

  prove (m * m) * second <= (m * m) * (n * n)
}

pub const longest_reach = 200_000
pub type Reach = Int where -longest_reach <= it <= longest_reach

// The ground that the visitor covers in one tick of her watch.
pub data Stride { east: Reach = 0, north: Reach = 0 }

pub fn Stride.squared_length(self) -> Int {
  claim result == square(@east) + square(@north)

  @east * @east + @north * @north
}

// The town time that a stride takes, by Einstein's rule that (c × town time)² is
// (c × watch time)² + distance². A longer stride takes longer in town, so no speed limit has to be
// enforced: however far she strides, light would have gone farther.
pub fn Stride.town_time(self) -> Int {
  spec interval = square(light_speed * tick) + @squared_length()
  claim square(light_speed * (result - 1)) < interval <= square(light_speed * result)

  claim @squared_length() < square(light_speed * result)
  claim result >= tick
  claim (result == tick) == (@east == 0 and @north == 0)

  light_in_a_tick = light_speed * tick
  light_time(light_in_a_tick * light_in_a_tick + @squared_length())
}

// Her speed in thousandths of the speed of light, rounded down so that it never reads as 100%.
pub fn Stride.thousandths_of_light(self) -> Int {
  // Light at that share of its speed wouldn't outrun her, and a thousandth more would.
  spec light = light_speed * @town_time()
  spec stride = square(1000 * @east) + square(1000 * @north)
  claim square(result * light) <= stride < square((result + 1) * light)

  claim 0 <= result < 1000

  (1000 * 1000 * @squared_length()).isqrt() / (light_speed * @town_time())
}

pub fn Stride.as_percent(self) -> Text {
  thousandths = @thousandths_of_light()
  "{thousandths / 10}.{thousandths % 10}%"
}
