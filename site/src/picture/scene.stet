// Everything that there is to see, in the order that it has to be painted.
import ../rules/eye { Eye }
import ./banners
import ./clock_faces
import ./furniture
import ./ground
import ./houses
import ../rules/lens { Lens }
import ../rules/town
import ../rules/vector { Vector }
import ./people
import ./shapes { Prop }
import ./sky
import ./tram
import ./wheel

// The part of the town that never changes, which is built once.
pub type Scenery {
  pub readonly stars: List<sky.Star>,
  pub readonly distance: Prop,
  pub readonly ground: List<Prop>,
  standing: List<Frozen<Prop>>,
}

pub fn Scenery.new() -> Scenery {
  Scenery {
    stars: sky.stars(),
    distance: sky.moon_and_hills(),
    ground: ground.all(),
    standing: (houses.all() + furniture.all() + people.givers() + tram.sheds()).map(
      prop => Frozen.of(prop)
    ),
  }
}

// The props in view, farthest first. Speed changes where things show but not what hides what, so
// this is the same order as at rest.
pub fn Scenery.in_view(self, lens: Lens, sights: [Prop]) -> List<Frozen<Prop>> {
  var props = @standing + (changing(lens.eye) + sights).map(prop => Frozen.of(prop))
  props.retain(prop => lens.may_show(prop.center, prop.radius))

  // Props that are equally far keep their order, since it's turned round twice.
  props.reverse()
  props.sort_by(prop => remoteness(lens.eye.position, prop.center))
  props.reverse()
  props
}

// The walls of the blocks run along these lines. A row's run east, and a column's run north.
const row_edges = Set.of(town.house_blocks.flat_map(block => [block.south, block.north])).keys()
const column_edges = Set.of(town.house_blocks.flat_map(block => [block.west, block.east])).keys()

// How far back a prop is. The first field that differs decides.
//
// A house can hide something that's nearer than its own middle. But nothing that's beyond a line of
// walls can hide what's this side of it, so those lines count before distance does: first the
// town's edges, and then the blocks'.
data Remoteness {
  is_past_north_or_south_edge: Bool = false,
  is_past_east_or_west_edge: Bool = false,
  row_edges_crossed: Int = 0,
  column_edges_crossed: Int = 0,
  meters: F64,
}

Remoteness is Ordered

fn remoteness(eye: Vector, spot: Vector) -> Remoteness {
  (edge, meters) = (town.bounds, (spot - eye).on_ground().length())
  if lines_between(eye.y, spot.y, [edge.south, edge.north]) > 0 {
    return Remoteness { is_past_north_or_south_edge: true, meters }
  }

  if lines_between(eye.x, spot.x, [edge.west, edge.east]) > 0 {
    return Remoteness { is_past_east_or_west_edge: true, meters }
  }

  // A column's edge is a wall only among the blocks. In the square and the cross streets it's open
  // ground, which a tree's crown may reach across, so distance is the better guide there.
  is_among_blocks = town.house_blocks.any(block => F64(block.south) < spot.y < F64(block.north))
  Remoteness {
    row_edges_crossed: lines_between(eye.y, spot.y, row_edges),
    column_edges_crossed: if is_among_blocks {
      lines_between(eye.x, spot.x, column_edges)
    } else {
      0
    },
    meters,
  }
}

fn lines_between(from: F64, to: F64, lines: [Int]) -> Int {
  lines.count(line => min(from, to) < F64(line) < max(from, to))
}

// What has to be built afresh for each frame, as it was when its light left it.
fn changing(eye: Eye) -> List<Prop> {
  clock_faces.all(eye)
    + banners.all(eye)
    + furniture.lantern_strings(eye)
    + tram.all(eye)
    + [wheel.wheel(eye)]
}
