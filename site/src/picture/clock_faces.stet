// The Gate Tower, and the clocks on posts.
import math { pi, tau }
import ../rules/clocks { Clock }
import ../rules/color { Color }
import ../rules/dial { Dial }
import ../rules/eye { Eye }
import ../rules/spacetime { moment_seen }
import ../rules/town
import ../rules/vector { Vector, up }
import ./shapes { Part, Prop, Wall, face, lit_face, north, rod, south, spire, walls_around }

const stone = Color(0xe9c9a0)
const brick = Color(0xc4604c)
const copper = Color(0x3fa08c)
const iron = Color(0x1d2140)
const enamel = Color(0xfff8e2)
const brass = Color(0xe0a63c)
const scarlet = Color(0xe02838)

pub fn all(eye: Eye) -> List<Prop> {
  clocks.on_posts.map(clock => on_post(clock, eye)) + [tower(eye)]
}

fn on_post(clock: Clock, eye: Eye) -> Prop {
  (foot, half) = (clock.center.on_ground(), clock.depth)
  var parts: List<Part> = [rod(foot, clock.center, 0.22, iron), rod(foot, foot + up, 0.42, iron)]
  parts.append(spire(clock.center + up * half, half, 0.9, copper))
  low = walls_around(clock.center, half).map(wall => wall.at(-half, -half))
  parts.push(face(low, iron))
  for wall in walls_around(clock.center, half) {
    parts.push(face(wall.rectangle(0.0, -half, 2.0 * half, 2.0 * half), iron))
  }

  Prop(foot, parts + faces(clock, eye))
}

fn tower(eye: Eye) -> Prop {
  clock = clocks.tower
  var parts = spire(town.gate.middle() + up * 22.0, clock.depth, 9.0, copper)
  for wall in walls_around(town.gate.middle(), clock.depth) {
    parts.push(lit_face(wall.rectangle(0.0, 11.0, 8.0, 11.0), brick))
    parts.push(lit_face(wall.rectangle(0.0, 21.3, 8.0, 0.7), stone))
  }

  Prop(town.gate.middle(), parts + faces(clock, eye) + gatehouse)
}

const gatehouse = build_gatehouse()

fn build_gatehouse() -> List<Part> {
  var parts = List<Part>()
  front = Wall.facing(town.gate.middle() + south * 4.0, south)
  arch = arch_in(front)
  for i in 1..arch.size {
    (from, to) = (arch[i - 1], arch[i])
    parts.push(lit_face([from, from + north * 8.0, to + north * 8.0, to], brick * 0.55))
  }

  for wall in [front, Wall.facing(town.gate.middle() + north * 4.0, north)] {
    around = [wall.at(6.0, 0.0), wall.at(6.0, 12.5), wall.at(-6.0, 12.5), wall.at(-6.0, 0.0)]
    parts.push(lit_face(arch_in(wall) + around, stone))
    parts.push(lit_face(wall.rectangle(0.0, 11.7, 12.0, 0.8), brick))
  }

  parts
}

// The edge of the archway, from its left foot over to its right.
fn arch_in(wall: Wall) -> List<Vector> {
  curve = List.filled_by(13, i => {
    angle = pi * F64(i) / 12.0
    wall.at(-town.arch_reach * angle.cos(), town.arch_spring + 4.0 * angle.sin())
  })

  [wall.at(-town.arch_reach, 0.0)][..] + curve + [wall.at(town.arch_reach, 0.0)]
}

// Each face is at its own distance, and so shows its own time.
fn faces(clock: Clock, eye: Eye) -> List<Part> {
  claim before clock_face(wall, _, dial) {
    dial == Dial(moment_seen(town.point_at(wall.origin), eye.pose.point, eye.pose.town_time))
  }

  var parts = List<Part>()
  for outward in shapes.compass {
    hub = clock.hub(outward)
    if outward.dot(eye.position - hub) <= 0.0 { continue }
    dial = Dial(clocks.time_shown(town.point_at(hub), eye.pose))
    parts.append(clock_face(Wall.facing(hub, outward), clock.radius, dial))
  }

  parts
}

fn clock_face(wall: Wall, radius: F64, dial: Dial) -> List<Part> {
  var parts: List<Part> = [
    face(wall.circle(0.0, 0.0, radius * 1.08, sides: 32), brass),
    face(wall.circle(0.0, 0.0, radius, sides: 32), enamel),
  ]

  for hour in 0..12 {
    parts.push(spoke(wall, radius, F64(hour) / 12.0, 0.8, 0.94, 0.05, iron))
  }

  seconds = (F64(dial.second) + F64(dial.tenth) / 10.0) / 60.0
  minutes = (F64(dial.minute) + seconds) / 60.0
  hours = (F64(dial.hour) + minutes) / 12.0
  parts.push(spoke(wall, radius, hours, -0.1, 0.5, 0.1, iron))
  parts.push(spoke(wall, radius, minutes, -0.1, 0.74, 0.07, iron))
  parts.push(spoke(wall, radius, seconds, -0.22, 0.92, 0.06, scarlet))
  parts
}

// A hand or a mark, `share` of the way round from twelve. Its sizes are fractions of the radius.
fn spoke(
  wall: Wall,
  radius: F64,
  share: F64,
  from: F64,
  to: F64,
  width: F64,
  paint: Color,
) -> Part {
  along = (wall.right * (share * tau).sin() + up * (share * tau).cos()) * radius
  side = along.cross(wall.outward()) * (width / 2.0)
  (inner, outer) = (wall.origin + along * from, wall.origin + along * to)
  face([inner - side, inner + side, outer + side, outer - side], paint)
}
