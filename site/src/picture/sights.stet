// What there is to see once an errand has been done. Each begins when its light reaches her.
import math { tau }
import ../rules/color { Color }
import ../rules/errands { Errand }
import ../rules/eye { Eye }
import ../rules/vector { Vector, up }
import ./shapes { Part, Prop, Wall, ball, face, halo, lit_face, rod, south, walls_around }

// `begun` has the town time, in seconds, at which each sight began.
pub fn all(begun: Map<Errand, F64>, eye: Eye) -> List<Prop> {
  var props = List<Prop>()
  for errand, time in begun {
    spot = errand.sight()
    age = eye.time_seen(spot) - time

    // No sight has a shape for a negative age. beginnings.stet has already held the street's sights
    // back for their light, but in whole microseconds, so this sum may still round to just under 0.
    // And the logbook's pictures don't go through it at all.
    if age < 0.0 { continue }
    parts = match errand {
      :moonflower => moonflowers(spot.on_ground(), age)
      :ice => fountain(spot.on_ground(), age)
      :taper => fireworks(spot, age)
      :twin => balloon(spot.on_ground(), age)
    }

    props.push(Prop(spot.on_ground(), parts))
  }

  props
}

// Eases from 0 to 1 over about this many seconds.
fn growth(age: F64, seconds: F64) -> F64 { 1.0 - (-2.5 * max(age, 0.0) / seconds).exp() }

fn moonflowers(foot: Vector, age: F64) -> List<Part> {
  blooms = [(-7.5, 4.0, 1.1), (7.2, 4.6, 1.2), (-4.2, 7.6, 1.7), (4.4, 8.4, 1.6), (0.0, 5.2, 2.5)]
  wall = Wall.facing(foot, south)
  var stems = List<Part>(), flowers = List<Part>()
  for i, (x, height, size) in blooms {
    grown = growth(age - 0.4 * F64(blooms.size - 1 - i), 6.0)
    knee = wall.at(x * grown * 0.7, height * grown * 0.45)
    head = wall.at(x * grown, height * grown)
    stems.push(rod(foot, knee, 0.2, Color(0x2f8f5e)))
    stems.push(rod(knee, head, 0.16, Color(0x2f8f5e)))
    flowers.append(flower(Wall { ..wall, origin: head }, size * grown * grown, age / 9.0))
  }

  stems + flowers
}

fn flower(wall: Wall, size: F64, twist: F64) -> List<Part> {
  var parts: List<Part> = [halo(wall.origin, size * 2.2, Color(0xffffff))]
  for (length, offset, paint) in [(1.0, 0.0, 0xd9c8ff), (0.75, 0.5, 0xffffff)] {
    for petal in 0..7 {
      angle = twist + tau * (F64(petal) + offset) / 7.0
      outline = [(0.0, 0.0), (-0.42, 0.6), (-0.22, 0.86), (0.0, 1.0), (0.22, 0.86), (0.42, 0.6)]
      corners = outline.map(((turn, reach)) => {
        radius = size * length * reach
        wall.at(radius * (angle + turn).cos(), radius * (angle + turn).sin())
      })

      parts.push(face(corners, Color(paint)))
    }
  }

  parts.push(ball(wall.origin, size * 0.18, Color(0xffd23f)))
  parts
}

fn fountain(foot: Vector, age: F64) -> List<Part> {
  height = 4.4 * growth(age, 4.0)
  spout = foot + up * 2.6
  var parts: List<Part> = [halo(spout + up * (height / 2.0), height, Color(0x9fdcff))]
  for jet in 0..10 {
    outward = Vector.toward(tau * F64(jet) / 10.0)
    for drop in 0..14 {
      flown = (age / 6.0 + (F64(drop) + 0.37 * F64(jet)) / 14.0).floor_mod(1.0)
      rise = 4.0 * height * flown * (1.0 - flown) - 1.9 * flown
      parts.push(ball(spout + outward * (2.5 * flown) + up * rise, 0.1, Color(0xd8f6ff)))
    }
  }

  parts
}

fn fireworks(middle: Vector, age: F64) -> List<Part> {
  shells = [
    (0.0, 0.0, 0xffd23f), (-13.0, -2.0, 0xff5d73), (13.0, 1.0, 0x4ee6b0), (5.0, -4.0, 0x9fb8ff),
  ]
  var parts = List<Part>()
  for i, (north, rise, hex) in shells {
    if age < 1.3 * F64(i) { continue }
    flown = ((age - 1.3 * F64(i)) / 6.0).floor_mod(1.0)
    center = middle + Vector(0.0, north, rise - 2.0 * flown * flown)
    radius = 7.0 * flown * (2.0 - flown)
    parts.push(halo(center, 11.0 * (1.0 - flown), Color(hex)))
    for spark in 0..60 {
      height = (F64(spark) + 0.5) / 30.0 - 1.0
      outward = Vector.toward(2.4 * F64(spark)) * (1.0 - height * height).sqrt() + up * height
      (tail, tip) = (center + outward * (radius * 0.78), center + outward * radius)
      parts.push(rod(tail, tip, 0.26 * (1.0 - flown), Color(hex) * 1.3))
    }
  }

  parts
}

// The balloon's radius at each height above its basket.
const envelope = [
  (0.6, 2.2), (1.9, 3.7), (3.2, 5.4), (3.7, 7.0), (3.3, 8.6), (2.0, 9.8), (0.01, 10.3),
]

fn balloon(foot: Vector, age: F64) -> List<Part> {
  basket = foot + up * (6.0 * growth(age - 2.0, 12.0) + 0.2 * (age / 2.0).sin() + 0.2)
  filled = growth(age, 5.0)
  rope = Color(0x4a3040)
  var parts: List<Part> = [rod(foot, basket, 0.05, rope)]
  for wall in walls_around(basket, 0.6) {
    parts.push(rod(wall.at(0.6, 0.9), wall.at(0.4, 2.3 * filled), 0.04, rope))
    parts.push(lit_face(wall.rectangle(0.0, 0.0, 1.2, 0.9), Color(0xb98a4e)))
  }

  for gore in 0..14 {
    (from, to) = (Vector.toward(tau * F64(gore + 1) / 14.0), Vector.toward(tau * F64(gore) / 14.0))
    paint = Color(if gore % 2 == 0 { 0xff5d73 } else { 0xfff0c8 })
    for band in 1..envelope.size {
      (low, high) = (envelope[band - 1], envelope[band])
      corners = [
        from * low.0 + up * low.1,
        to * low.0 + up * low.1,
        to * high.0 + up * high.1,
        from * high.0 + up * high.1,
      ]
      parts.push(lit_face(corners.map(corner => basket + corner * filled), paint))
    }
  }

  parts.push(halo(basket + up * 1.8, 2.0, Color(0xffc860)))
  parts
}
