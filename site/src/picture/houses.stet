// The gabled houses that line the streets.
import random { Rng }
import ../rules/color { Color }
import ../rules/town { Plot }
import ../rules/vector { Vector, part_toward }
import ./shapes { Part, Prop, Wall, east, face, lit_face, north, south, west }

// Every house stands on a square of this many meters.
const side = 8.0
const half = side / 2.0

const plasters = [0xe8735a, 0xf2c14e, 0x5fb7a8, 0xf4e4c8, 0x7f9fd8, 0xd9577a, 0x9cc26b, 0xf0a05a]
const roofs = [0x8a3f3a, 0x4a4e73, 0x6b4560]
const doors = [0x1f5a52, 0x7a2233, 0x27407a]
const trim = Color(0xfff4e0)
const lamplight = Color(0xffd98a)
const dark_glass = Color(0x2b3566)

data Design { stories: Int, plaster: Color, roof: Color, door: Color }

fn Design.eaves(self) -> F64 { town.eaves_height(@stories) }

pub fn all() -> List<Prop> {
  var rng = random.new(1905), houses = List<Prop>()
  for block in town.house_blocks { houses.append(around(block, edit rng)) }

  // The town is closed in on three sides, and open to the water on the east.
  edge = town.bounds
  for x in edge.west - 2..edge.east by 8 {
    houses.push(house(Vector(F64(x), F64(edge.north) + half), [south], edit rng))
    houses.push(house(Vector(F64(x), F64(edge.south) - half), [north], edit rng))
  }

  for y in edge.south + 2..=edge.north by 8 {
    houses.push(cut_at_corners(house(Vector(F64(edge.west) - half, F64(y)), [east], edit rng)))
  }

  houses
}

// The west row's last houses would run on into the rows that they meet, and neither of two houses
// that overlap can be painted first.
fn cut_at_corners(house: Prop) -> Prop {
  (first, last) = (Vector(0.0, F64(town.bounds.south)), Vector(0.0, F64(town.bounds.north)))
  parts = house.parts.filter_map(part => {
    :face(corners, _) = part.form else return part
    kept = part_toward(north, first, part_toward(south, last, corners))
    if kept.is_empty() { none } else { face(kept, part.paint) }
  })

  Prop(house.center, parts)
}

fn around(block: Plot, edit rng: Rng) -> List<Prop> {
  var houses = List<Prop>()
  for x in block.west..block.east by 8 {
    for y in block.south..block.north by 8 {
      var fronts = List<Vector>()
      if x == block.west { fronts.push(west) }
      if x + 8 == block.east { fronts.push(east) }
      if y == block.south { fronts.push(south) }
      if y + 8 == block.north { fronts.push(north) }
      if fronts.is_empty() { continue }
      houses.push(house(Vector(F64(x) + half, F64(y) + half), fronts, edit rng))
    }
  }

  houses
}

// `fronts` are the sides that face a street. The first has the gable and the door.
fn house(center: Vector, fronts: [Vector], edit rng: Rng) -> Prop {
  design = Design {
    stories: town.fewest_stories + rng.below(town.most_stories - town.fewest_stories + 1),
    plaster: pick(plasters, edit rng),
    roof: pick(roofs, edit rng),
    door: pick(doors, edit rng),
  }

  var parts = shell(center, fronts[0], design)
  for outward in fronts {
    parts.append(windows(Wall.facing(center + outward * half, outward), design, edit rng))
  }

  front = Wall.facing(center + fronts[0] * half, fronts[0])
  parts.push(lit_face(front.circle(0.0, design.eaves() + 1.2, 0.65, sides: 12), trim))
  parts.push(face(front.circle(0.0, design.eaves() + 1.2, 0.48, sides: 12), dark_glass))
  parts.append(doorway(front, design))
  Prop(center, parts)
}

fn pick(colors: [Int], edit rng: Rng) -> Color { Color(colors[rng.below(colors.size)]) }

// The four walls and the roof.
fn shell(center: Vector, front: Vector, design: Design) -> List<Part> {
  eaves = design.eaves()
  ridge = eaves + town.gable_height
  var parts = List<Part>()
  for outward in [front.turned_right(), -front.turned_right()] {
    wall = Wall.facing(center + outward * half, outward)
    parts.push(lit_face(wall.rectangle(0.0, 0.0, side, eaves), design.plaster))
    top = [wall.at(half, ridge, out: -half), wall.at(-half, ridge, out: -half)]
    parts.push(lit_face([wall.at(-half, eaves), wall.at(half, eaves), top[0], top[1]], design.roof))
  }

  for outward in [-front, front] {
    wall = Wall.facing(center + outward * half, outward)
    (left, peak, right) = (wall.at(-half, eaves), wall.at(0.0, ridge), wall.at(half, eaves))
    parts.push(
      lit_face([wall.at(-half, 0.0), wall.at(half, 0.0), right, peak, left], design.plaster)
    )
    under = [wall.at(-half + 0.5, eaves), wall.at(0.0, ridge - 0.45), wall.at(half - 0.5, eaves)]
    parts.push(lit_face([left, under[0], under[1], under[2], right, peak], trim))
  }

  parts
}

fn windows(wall: Wall, design: Design, edit rng: Rng) -> List<Part> {
  var parts = [lit_face(wall.rectangle(0.0, 0.0, side, 0.5), design.plaster * 0.6)].list()
  for floor in 0..design.stories {
    sill = F64(floor) * town.story_height + 1.1
    for x in [-2.4, 0.0, 2.4] {
      if floor == 0 and x == 0.0 { continue }
      glass = if rng.chance(0.55) { lamplight } else { dark_glass }
      parts.push(lit_face(wall.rectangle(x, sill - 0.12, 1.34, 1.84), trim))
      for pane in [x - 0.29, x + 0.29] {
        parts.push(face(wall.rectangle(pane, sill, 0.5, 1.6), glass))
      }
    }
  }

  parts
}

fn doorway(wall: Wall, design: Design) -> List<Part> {
  [
    lit_face(wall.rectangle(0.0, 0.0, 1.6, 2.75), trim),
    lit_face(wall.rectangle(0.0, 0.0, 1.25, 2.1), design.door),
    face(wall.rectangle(0.0, 2.22, 1.25, 0.38), lamplight),
  ]
}

test "the highest roof is 13.2 meters up, both as it's painted and as it's taken to be" {
  parts = all().flat_map(one => one.parts)
  heights = parts.filter_map(part => {
    :face(corners, _) = part.form else return none
    corners.map(corner => corner.z).max()
  })

  expect heights.max() == 13.2 and town.highest_roof == 13.2
}
