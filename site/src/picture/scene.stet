// Everything that there is to see, in the order that it has to be painted.
import ../rules/eye { Eye }
import ./banners
import ./clock_faces
import ./furniture
import ./ground
import ./houses
import ../rules/lens { Lens }
import ./people
import ./shapes { Prop }
import ./sky
import ./tram
import ./wheel

// The part of the town that never changes, which is built once.
pub type Scenery {
  pub readonly stars: List<sky.Star>,
  pub readonly distance: Prop,
  pub readonly ground: List<Prop>,
  standing: List<Frozen<Prop>>,
}

pub fn Scenery.new() -> Scenery {
  Scenery {
    stars: sky.stars(),
    distance: sky.moon_and_hills(),
    ground: ground.all(),
    standing: (houses.all() + furniture.all() + people.givers() + tram.sheds()).map(
      prop => Frozen.of(prop)
    ),
  }
}

// The props in view, farthest first. Speed changes where things show but not what hides what, so
// this is the same order as at rest.
pub fn Scenery.in_view(self, lens: Lens, sights: [Prop]) -> List<Frozen<Prop>> {
  var props = @standing + (changing(lens.eye) + sights).map(prop => Frozen.of(prop))
  props.retain(prop => lens.may_show(prop.center, prop.radius))
  props.sort_by(prop => -(prop.center - lens.eye.position).on_ground().length())
  props
}

// What has to be built afresh for each frame, as it was when its light left it.
fn changing(eye: Eye) -> List<Prop> {
  clock_faces.all(eye)
    + banners.all(eye)
    + furniture.lantern_strings(eye)
    + tram.all(eye)
    + [wheel.wheel(eye)]
}
