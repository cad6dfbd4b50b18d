// What lies flat: the paving, the green and the water.
import ../rules/color { Color }
import ../rules/town { Plot }
import ../rules/vector { Vector }
import ./shapes { Part, Prop, patch }
import ./tram

pub const road = Color(0x494b68)
const flagstone = Color(0x555774)
const sidewalk = Color(0x8b7f9b)
const grass = Color(0x3f7d5c)
const terracotta = Color(0xa8675f)
const water = Color(0x3b4f94)

// These are painted in order, over the road.
pub fn all() -> List<Prop> {
  edge = town.bounds
  var patches = List<Prop>()
  for y in edge.south..edge.north by 6 { patches.push(checkers(edge, y, flagstone)) }

  var parts = List<Part>()
  for block in town.house_blocks[..] + [town.green, town.market] {
    parts.push(cover(block, 2.0, sidewalk))
  }

  parts.push(cover(town.green, 0.0, grass))
  parts.push(cover(Plot { ..edge, west: edge.west - 8, east: edge.west }, 2.0, sidewalk))
  parts.push(cover(Plot { ..edge, south: edge.south - 8, north: edge.south }, 2.0, sidewalk))
  parts.push(cover(Plot { ..edge, south: edge.north, north: edge.north + 8 }, 2.0, sidewalk))
  parts.push(patch(Vector(F64(edge.east) + 8.0, -600.0), Vector(700.0, 800.0), water))
  parts.append(tram.track())
  patches.push(Prop(edge.middle(), parts))

  for y in town.market.south..town.market.north by 6 {
    patches.push(checkers(town.market, y, terracotta))
  }

  patches
}

fn cover(plot: Plot, margin: F64, paint: Color) -> Part {
  patch(
    Vector(F64(plot.west) - margin, F64(plot.south) - margin),
    Vector(F64(plot.east) + margin, F64(plot.north) + margin),
    paint,
  )
}

// Two rows of a checkerboard across the plot. Their straight edges are what shows the street bend.
fn checkers(plot: Plot, y: Int, paint: Color) -> Prop {
  var parts = List<Part>()
  for column in 0..(plot.east - plot.west) / 2 {
    corner = Vector(F64(plot.west + 2 * column), F64(y + 3 * (column % 2)))
    if town.house_blocks.any(block => block.contains(corner + Vector(1.0, 1.5))) { continue }
    parts.push(patch(corner, corner + Vector(2.0, 3.0), paint))
  }

  Prop(Vector(plot.middle().x, F64(y)), parts)
}
