// The small things that stand about the town: lamps, trees, lanterns and hanging signs.
import random
import ../rules/color { Color }
import ../rules/eye { Eye }
import ../rules/lanterns
import ../rules/town
import ../rules/vector { Vector, up }
import ./lettering
import ./shapes { Part, Prop, Wall, ball, face, halo, lit_face, north, rod, south }

const iron = Color(0x1d2140)
const gaslight = Color(0xffe2a0)
const bark = Color(0x4a3040)
const leaves = Color(0x2f7a5e)
const blossom = Color(0xd9709a)
const marble = Color(0xe6dcec)

pub fn all() -> List<Prop> { lamps() + trees() + signs() + lantern_poles() + [basin()] }

fn lamps() -> List<Prop> {
  var props = List<Prop>()
  for x in town.avenues {
    for y in [14.0, 30.0, 46.0, 126.0, 142.0, 158.0] {
      props.push(lamp(Vector(F64(x) - 4.8, y + 2.0)))
      props.push(lamp(Vector(F64(x) + 4.8, y - 2.0)))
    }
  }

  for y in [72.0, 84.0, 96.0] { props.push(lamp(Vector(48.8, y))) }
  props
}

fn lamp(foot: Vector) -> Prop {
  globe = foot + up * 3.5
  post = [rod(foot, globe, 0.1, iron), rod(foot, foot + up * 0.8, 0.22, iron)]
  Prop(foot, post[..] + [halo(globe, 1.3, gaslight), ball(globe, 0.24, gaslight)])
}

fn trees() -> List<Prop> {
  var rng = random.new(1676), props = List<Prop>()
  for x in [-36.0, -28.0, -20.0] { props.push(tree(Vector(x, 67.5), leaves, edit rng)) }
  for y in [76.0, 85.0, 94.0] { props.push(tree(Vector(-37.0, y), blossom, edit rng)) }
  for x in [12.0, 22.0, 32.0] { props.push(tree(Vector(x, 101.0), blossom, edit rng)) }
  props
}

fn tree(foot: Vector, paint: Color, edit rng: random.Rng) -> Prop {
  crown = foot + up * (4.2 + rng.float())
  var parts: List<Part> = [rod(foot, crown, 0.35, bark)]
  for clump in 0..8 {
    height = F64(clump) / 7.0
    offset = Vector.toward(F64(clump) * 2.4) * (1.3 - 0.8 * height) + up * (2.0 * height - 0.6)
    parts.push(ball(crown + offset, 1.0 + 0.3 * rng.float(), paint * (0.65 + 0.5 * height)))
  }

  Prop(foot, parts)
}

fn signs() -> List<Prop> {
  [
    sign("BAKERY", 4.3, 33.0, 0xd92b3a),
    sign("BOOKS", -4.3, 35.0, 0x2c62d9),
    sign("TEA", 4.3, 16.0, 0x1f9d55),
    sign("HATS", -4.3, 136.0, 0x1f9d55),
    sign("WATCHES", 4.3, 148.0, 0xd92b3a),
    sign("LENSES", -39.7, 26.0, 0xd92b3a),
    sign("INN", -48.3, 40.0, 0x2c62d9),
    sign("MAPS", -39.7, 148.0, 0x1f9d55),
    sign("FISH", 39.7, 36.0, 0x2c62d9),
    sign("ROPE", 39.7, 138.0, 0xd92b3a),
  ]
}

// A sign that hangs out from a wall, across the street. Its strong color shows the shift well.
fn sign(name: Str, x: F64, y: F64, hex: Int) -> Prop {
  foot = Vector(x, y)
  var parts: List<Part> = [rod(Vector(x - 1.7, y, 3.85), Vector(x + 1.7, y, 3.85), 0.08, iron)]
  for outward in [north, south] {
    wall = Wall.facing(foot, outward)
    parts.push(face(wall.rectangle(0.0, 2.8, 2.8, 1.0), marble))
    parts.push(face(wall.rectangle(0.0, 2.86, 2.68, 0.88), Color(hex)))
    parts.append(lettering.line(wall, name, 3.3, min(0.65, 2.4 / lettering.width(name)), marble))
  }

  Prop(foot, parts)
}

fn lantern_poles() -> List<Prop> {
  var props = List<Prop>()
  for x in lanterns.rows {
    for y in lanterns.poles {
      props.push(Prop(Vector(x, y), [rod(Vector(x, y), lanterns.on_string(x, y, 0.0), 0.1, iron)]))
    }
  }

  props
}

pub fn lantern_strings(eye: Eye) -> List<Prop> {
  lanterns.rows.flat_map(x => lanterns.spans.map(pole => lantern_string(x, pole, eye)))
}

fn lantern_string(x: F64, pole: F64, eye: Eye) -> Prop {
  knots = List.filled_by(6, i => lanterns.on_string(x, pole, F64(i) / 5.0))
  var parts = List.filled_by(5, i => rod(knots[i], knots[i + 1], 0.03, iron))
  for lantern in lanterns.after(x, pole) {
    paint = lanterns.color_seen(lantern, eye)
    parts.push(halo(lantern, 0.9, paint))
    parts.push(ball(lantern, 0.28, paint))
  }

  Prop(Vector(x, pole + 5.0), parts)
}

// The fountain, while it's dry.
fn basin() -> Prop {
  middle = town.fountain.middle()
  rim = List.filled_by(8, i => middle + Vector.toward((22.5 - 45.0 * F64(i)).to_radians()) * 2.6)
  var parts: List<Part> = [face(rim.map(corner => corner + up * 0.7), Color(0x4f7fc0))]
  for i, from in rim {
    to = rim[(i + 1) % rim.size]
    parts.push(lit_face([from, to, to + up * 0.7, from + up * 0.7], marble))
  }

  parts.push(rod(middle + up * 0.7, middle + up * 2.2, 0.45, marble * 0.8))
  parts.push(ball(middle + up * 2.4, 0.45, marble))
  Prop(middle, parts)
}
