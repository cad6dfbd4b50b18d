// Everything that there is to see, in the order that it has to be painted.
import ../rules/eye { Eye }
import ./banners
import ./clock_faces
import ./furniture
import ./ground
import ./houses
import ../rules/lens { Lens }
import ../rules/town
import ../rules/vector { Vector }
import ./people
import ./shapes { Prop }
import ./sky
import ./tram
import ./wheel

// The part of the town that never changes, which is built once.
pub type Scenery {
  pub readonly stars: List<sky.Star>,
  pub readonly distance: Prop,
  pub readonly ground: List<Prop>,
  standing: List<Frozen<Prop>>,
}

pub fn Scenery.new() -> Scenery {
  Scenery {
    stars: sky.stars(),
    distance: sky.moon_and_hills(),
    ground: ground.all(),
    standing: (houses.all() + furniture.all() + people.givers() + tram.sheds()).map(
      prop => Frozen.of(prop)
    ),
  }
}

// The props in view, farthest first. Speed changes where things show but not what hides what, so
// this is the same order as at rest.
pub fn Scenery.in_view(self, lens: Lens, sights: [Prop]) -> List<Frozen<Prop>> {
  var props = @standing + (changing(lens.eye) + sights).map(prop => Frozen.of(prop))
  props.retain(prop => lens.may_show(prop.center, prop.radius))
  props.sort_by(prop => painting_order(lens.eye.position, prop.center))
  props
}

// The walls of the blocks run along these lines.
const row_edges = Set.of(town.house_blocks.flat_map(block => [block.south, block.north])).keys()
const column_edges = Set.of(town.house_blocks.flat_map(block => [block.west, block.east])).keys()

// A house can hide something that's nearer than its own middle. But nothing that's beyond a line of
// walls can hide what's this side of it, so those lines count before distance does: first the
// town's edges, and then the blocks'.
fn painting_order(eye: Vector, spot: Vector) -> (Int, Int, Int, F64) {
  (edge, distance) = (town.bounds, (spot - eye).on_ground().length())
  if lines_between(eye.y, spot.y, [edge.south, edge.north]) > 0 { return (0, 0, 0, -distance) }
  if lines_between(eye.x, spot.x, [edge.west, edge.east]) > 0 { return (1, 0, 0, -distance) }
  is_among_blocks = town.house_blocks.any(block => F64(block.south) < spot.y < F64(block.north))
  columns = if is_among_blocks { lines_between(eye.x, spot.x, column_edges) } else { 0 }
  (2, -lines_between(eye.y, spot.y, row_edges), -columns, -distance)
}

fn lines_between(from: F64, to: F64, lines: [Int]) -> Int {
  lines.count(line => min(from, to) < F64(line) < max(from, to))
}

// What has to be built afresh for each frame, as it was when its light left it.
fn changing(eye: Eye) -> List<Prop> {
  clock_faces.all(eye)
    + banners.all(eye)
    + furniture.lantern_strings(eye)
    + tram.all(eye)
    + [wheel.wheel(eye)]
}
