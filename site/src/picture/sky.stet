// The evening sky, and what hangs in it.
import math { tau }
import random
import ../rules/color { Color }
import ../rules/vector { Vector, up }
import ../rules/lens { Lens }
import ./shapes { Part, Prop, Wall, ball, face, halo }

const zenith = Color(0x171c55)
const midway = Color(0x5a4f9e)
const dusk = Color(0xc9809c)
const afterglow = Color(0xffb878)

// Distant things fade toward this.
pub const haze = Color(0xa878a4)

fn color_toward(direction: Vector) -> Color {
  low = dusk.mixed(afterglow, (0.55 - 0.45 * direction.x).clamp(0.0, 1.0))
  if direction.z < 0.25 {
    low.mixed(midway, direction.z / 0.25)
  } else {
    midway.mixed(zenith, min((direction.z - 0.25) / 0.45, 1.0))
  }
}

// The sky changes smoothly, so a small picture of it is stretched over the screen.
pub const columns = 64
pub const rows = 40

pub fn pixels(lens: Lens) -> List<u8> {
  var bytes = List<u8>()
  for row in 0..rows {
    y = (F64(row) + 0.5) / F64(rows) * lens.horizon
    for column in 0..columns {
      light = lens.trace((F64(column) + 0.5) / F64(columns) * lens.width, y)
      seen = color_toward(light.offset.unit()).shifted(light.doppler, hue_change: 0.45)
      for part in [seen.red, seen.green, seen.blue, 1.0] { bytes.push(color.level(part)) }
    }
  }

  bytes
}

// `size` is in pixels, since a star is a point at any speed.
pub data Star { position: Vector, size: F64 }

pub fn stars() -> List<Star> {
  var rng = random.new(1887)
  List.filled_by(260, _ => {
    height = 0.2 + 0.8 * rng.float()
    direction = Vector.toward(tau * rng.float()) * (1.0 - height * height).sqrt() + up * height
    Star { position: direction * 1e6, size: 0.7 + 1.7 * rng.float() * height.sqrt() }
  })
}

pub fn moon_and_hills() -> Prop {
  moon = Vector(-150.0, 900.0, 430.0)
  moonlight = Color(0xfffbe8) * 1.3
  var parts: List<Part> = [halo(moon, 120.0, moonlight * 0.6), ball(moon, 26.0, moonlight)]
  var rng = random.new(1849)
  for hill in 0..18 {
    toward = Vector.toward(F64(hill) * 2.4)
    wall = Wall.facing(toward * 600.0, -toward)
    height = 22.0 + 30.0 * rng.float()
    skyline = List.filled_by(13, i => {
      share = F64(i) / 12.0
      wall.at(230.0 - 460.0 * share, height * (1.0 - (tau * share).cos()) / 2.0)
    })

    parts.push(face(skyline, Color(0x272660) * (1.3 - F64(hill) / 24.0)))
  }

  Prop(Vector {}, parts)
}
