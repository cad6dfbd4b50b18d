// The big wheel on the Green.
import ../rules/color { Color }
import ../rules/eye { Eye }
import ../rules/rides { hub, wheel_point, wheel_radius }
import ../rules/vector { Vector }
import ./shapes { Part, Prop, ball, halo, rod }

const girder = Color(0xf4e4f0)
const legs = Color(0xd9577a)
const cabins = [Color(0xff5d73), Color(0xffd23f), Color(0x4ee6b0), Color(0x6fb1ff)]

const spokes = 12
const pieces = 5

pub fn wheel(eye: Eye) -> Prop {
  behind = if eye.position.y < hub.y { 1.5 } else { -1.5 }
  var parts = stand(behind)
  for spoke in 0..spokes { parts.append(sector(spoke, eye)) }
  for spoke in 0..spokes {
    cabin = wheel_point(F64(spoke) / F64(spokes), wheel_radius, eye)
    paint = cabins[spoke % cabins.size]
    beat = rides.beat(cabin, rides.wheel_velocity(cabin), eye)
    parts.push(Part { ..halo(cabin, 2.4, paint), beat })
    parts.push(Part { ..ball(cabin, 0.95, paint), beat })
  }

  parts.append(stand(-behind))
  parts.push(ball(hub, 0.9, Color(0xffe2a0)))
  Prop(hub.on_ground(), parts)
}

fn stand(offset: F64) -> List<Part> {
  [-7.0, 7.0].map(x => rod(hub.on_ground() + Vector(x, offset), hub, 0.4, legs))
}

// A spoke, which is straight in town, and the rim from there to the next.
fn sector(spoke: Int, eye: Eye) -> List<Part> {
  turn = F64(spoke) / F64(spokes)
  var joints =
    List.filled_by(pieces + 1, i => wheel_point(turn, wheel_radius * F64(i) / F64(pieces), eye))
  for i in 1..=3 {
    joints.push(wheel_point(turn + F64(i) / F64(3 * spokes), wheel_radius, eye))
  }

  List.filled_by(joints.size - 1, i => {
    part = rod(joints[i], joints[i + 1], 0.18, girder)
    Part { ..part, beat: rides.beat(part.center, rides.wheel_velocity(part.center), eye) }
  })
}
