// The town's plan: where its streets run, how tall it's built, and where the visitor can walk.
import ./spacetime { Point, million }
import ./vector { Vector }

// A rectangle of ground, in whole meters.
pub data Plot { west: Int, east: Int, south: Int, north: Int }

// The middle of each street that runs north.
pub const avenues = [-44, 0, 44]

pub const bounds = Plot { west: -50, east: 50, south: -6, north: 174 }

pub const house_blocks = [
  Plot { west: -38, east: -6, south: 6, north: 54 },
  Plot { west: 6, east: 38, south: 6, north: 54 },
  Plot { west: -38, east: -6, south: 114, north: 162 },
  Plot { west: 6, east: 38, south: 114, north: 162 },
]

pub const green = Plot { west: -38, east: -6, south: 66, north: 102 }
pub const market = Plot { west: 6, east: 38, south: 66, north: 102 }

// The Gate Tower bridges the High Street, and its piers stand where she can't walk anyway.
pub const gate = Plot { west: -6, east: 6, south: 114, north: 122 }
pub const piers = [Plot { ..gate, east: -5 }, Plot { ..gate, west: 5 }]

// The archway reaches this far to each side, and its walls are upright to this height.
pub const arch_reach = 4.9
pub const arch_spring = 5.0

// A house has two stories or three, and a gable over them. Heights are in meters.
pub const fewest_stories = 2
pub const most_stories = 3
pub const story_height = 3.0
pub const gable_height = 3.6
pub const lowest_eaves = 6.6

pub fn eaves_height(stories: Int) -> F64 {
  lowest_eaves + F64(stories - fewest_stories) * story_height
}

// The gate is lower than this too, apart from its tower.
pub const highest_roof = eaves_height(most_stories) + gable_height

pub const wheel_yard = Plot { west: -32, east: -16, south: 96, north: 100 }
pub const fountain = Plot { west: 20, east: 24, south: 82, north: 86 }

const obstacles = house_blocks[..] + [wheel_yard, fountain]

// She keeps this many micrometers from any wall.
const elbow_room = 1_500_000

pub fn Plot.middle(self) -> Vector { Vector(F64(@west + @east) / 2.0, F64(@south + @north) / 2.0) }

pub fn Plot.contains(self, spot: Vector) -> Bool {
  @holds(micrometers(spot.x), micrometers(spot.y), 0)
}

// Whether the plot holds a spot once it has grown by `margin` all round, in micrometers.
fn Plot.holds(self, x: Int, y: Int, margin: Int) -> Bool {
  @west * million - margin < x < @east * million + margin
    and @south * million - margin < y < @north * million + margin
}

// Whether she can stand at a spot, which is given in micrometers.
pub fn is_open(x: Int, y: Int) -> Bool {
  bounds.holds(x, y, -elbow_room) and not obstacles.any(plot => plot.holds(x, y, elbow_room))
}

pub fn is_open_at(spot: Vector) -> Bool { is_open(micrometers(spot.x), micrometers(spot.y)) }

// Whether a straight line over the ground comes within `margin` meters of the plot. If that's
// negative, the line has to go as far inside it.
pub fn Plot.is_crossed(self, from: Vector, to: Vector, margin: F64) -> Bool {
  (enters, leaves) = @crossing(from, to, margin)
  enters < leaves
}

// The shares of the way along that line at which it does so, and stops doing so.
pub fn Plot.crossing(self, from: Vector, to: Vector, margin: F64) -> (F64, F64) {
  across = span(from.x, to.x, F64(@west) - margin, F64(@east) + margin)
  along = span(from.y, to.y, F64(@south) - margin, F64(@north) + margin)
  (max(max(across.0, along.0), 0.0), min(min(across.1, along.1), 1.0))
}

// The shares of the way from `from` to `to` at which a line enters and leaves a range.
fn span(from: F64, to: F64, low: F64, high: F64) -> (F64, F64) {
  if from == to {
    return if low < from < high { (0.0, 1.0) } else { (1.0, 0.0) }
  }

  (first, second) = ((low - from) / (to - from), (high - from) / (to - from))
  (min(first, second), max(first, second))
}

// Whether she can walk straight between two spots, and stay `berth` meters from all that's in her
// way.
pub fn is_clear(from: Vector, to: Vector, berth: F64) -> Bool {
  not obstacles.any(plot => plot.is_crossed(from, to, berth))
}

// The spots that are `berth` meters out from each corner of each obstacle.
pub fn corners(berth: F64) -> List<Vector> {
  obstacles.flat_map(plot => {
    (west, east) = (F64(plot.west) - berth, F64(plot.east) + berth)
    (south, north) = (F64(plot.south) - berth, F64(plot.north) + berth)
    [Vector(west, south), Vector(east, south), Vector(east, north), Vector(west, north)]
  })
}

// The nearest spot, in whole meters, that's at least three from any wall.
pub fn nearest_clearing(spot: Vector) -> Vector {
  var nearest = Vector {}
  for x in bounds.west + 3..=bounds.east - 3 {
    for y in bounds.south + 3..=bounds.north - 3 {
      candidate = Vector(F64(x), F64(y))
      if (candidate - spot).length() < (nearest - spot).length()
          and not obstacles.any(plot => plot.holds(x * million, y * million, 3 * million)) {
        nearest = candidate
      }
    }
  }

  nearest
}

fn micrometers(meters: F64) -> spacetime.Coordinate {
  (meters * F64(million)).round().to_int_clamped(-500 * million, 500 * million)
}

pub fn point_at(spot: Vector) -> Point {
  Point { x: micrometers(spot.x), y: micrometers(spot.y), z: micrometers(spot.z) }
}

pub fn in_meters(point: Point) -> Vector {
  Vector(F64(point.x), F64(point.y), F64(point.z)) / F64(million)
}

expect is_open_at(Vector(0.0, 30.0))
expect not is_open_at(Vector(5.0, 30.0))
expect not is_open_at(Vector(0.0, 173.0))
expect not is_open_at(fountain.middle())
expect nearest_clearing(Vector(10.0, 30.2)) == Vector(3.0, 30.0)
expect nearest_clearing(Vector(90.0, -50.0)) == Vector(47.0, -3.0)
