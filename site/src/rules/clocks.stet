// The town's clocks. They all keep town time, and seem to disagree only because light is slow.
import ./eye { Pose }
import ./lens { Lens }
import ./sight_lines
import ./spacetime { Point, light_covers, moment_seen }
import ./town
import ./vector { Vector }
import ./walker { Walker, is_one_step }

// A clock has a face on each of its four sides. They're `depth` from its `center`.
pub data Clock { name: Text, center: Vector, depth: F64, radius: F64 }

pub const tower = Clock {
  name: "Gate Tower",
  center: Vector(0.0, 118.0, 17.5),
  depth: 4.0,
  radius: 3.4,
}

pub const on_posts = [
  on_post("High Street", 5.0, 44.0),
  on_post("The Green", -14.0, 65.0),
  on_post("North End", -5.0, 152.0),
  on_post("South End", -5.0, 8.0),
  on_post("The Quay", 49.2, 60.0),
  on_post("West Lane", -49.0, 108.0),
]

fn on_post(name: Str, x: F64, y: F64) -> Clock {
  Clock { name, center: Vector(x, y, 4.4), depth: 0.85, radius: 0.74 }
}

// The middle of the face that looks `outward`.
pub fn Clock.hub(self, outward: Vector) -> Vector { @center + outward * @depth }

// The town time that the face at `hub` shows her. The hands and the tags both go by this.
pub fn time_shown(hub: Point, pose: Pose) -> Int {
  // Its light has had time to reach her, and that of any later moment hasn't.
  claim light_covers(hub, pose.point, pose.town_time - result)
  claim not light_covers(hub, pose.point, pose.town_time - (result + 1))

  moment_seen(hub, pose.point, pose.town_time)
}

// The time on the face that's nearest to her, whether or not she can see it. That's the latest of
// the four, since its light has the shortest way to come.
pub fn Clock.nearest_time(self, pose: Pose) -> Int {
  claim any side in sides {
    light_covers(@face(side), pose.point, pose.town_time - result)
  }

  claim every side in sides {
    not light_covers(@face(side), pose.point, pose.town_time - (result + 1))
  }

  sides.map(side => time_shown(@face(side), pose)).max() else panic("a clock has four faces")
}

const sides = [Vector(0.0, 1.0), Vector(1.0, 0.0), Vector(0.0, -1.0), Vector(-1.0, 0.0)]

fn Clock.face(self, outward: Vector) -> Point { town.point_at(@hub(outward)) }

// No step of hers makes any clock run backward.
pub proof fn no_step_turns_it_back(hub: Point, before: Walker, after: Walker) {
  require is_one_step(before, after)
  claim time_shown(hub, Pose.of(after)) >= time_shown(hub, Pose.of(before))

  spacetime.never_runs_backward(hub, before.eye, after.eye, before.town_time, after.town_time)
}

// `age` is how long the light has been on its way, and `rate` is how many seconds the clock is seen
// to gain in one of hers.
pub data Reading { clock: Clock, hub: Vector, time: Int, age: Int, rate: F64 }

// The clocks that show her the middle of a face: the tower's, and then the nearest.
pub fn in_sight(lens: Lens) -> List<Reading> {
  claim every reading in result { is_true_to_its_light(reading, lens.eye.pose) }

  eye = lens.eye
  var readings = List<Reading>()
  for clock in [tower][..] + on_posts.sorted_by(post => (post.center - eye.position).length()) {
    hub = clock.hub_in_sight(lens) else continue
    time = time_shown(town.point_at(hub), eye.pose)
    readings.push(Reading {
      clock,
      hub,
      time,
      age: eye.pose.town_time - time,
      rate: eye.see(hub).doppler,
    })
  }

  readings
}

spec fn is_true_to_its_light(reading: Reading, pose: Pose) -> Bool {
  hub = town.point_at(reading.hub)
  reading.time + reading.age == pose.town_time
    and light_covers(hub, pose.point, reading.age)
    and not light_covers(hub, pose.point, reading.age - 1)
}

// The middle of the nearest face that's turned to her and on the screen, with nothing in the way.
fn Clock.hub_in_sight(self, lens: Lens) -> Vector? {
  eye = lens.eye.position
  sides
    .map(side => @hub(side))
    .filter(hub => (eye - hub).dot(hub - @center) > 0.0)
    .filter(hub => lens.shows(hub) and sight_lines.is_clear_of_highest_roofs(eye, hub))
    .min_by(hub => (hub - eye).length())
}
