// Points to where the errand goes next, even through houses, and from the edge when that's out of
// view.
import icons { Icon }
import ../rules/vector { Vector, up }
import ../stroll

pub view GoalPin(stop: Vector) {
  live dot = stroll.lens.project(stop + up * 1.7)
  live meters = (stop - stroll.outing.walker.spot()).length()

  <p
    id="pin"
    style.left="{@dot.x.clamp(32.0, max(32.0, stroll.lens.width - 32.0)).round()}px"
    style.top="{stroll.lens.horizon.round()}px"
  >
    if @dot.x < 0.0 {
      <Icon name={icons.arrow_left}/>
    } else if @dot.x > stroll.lens.width {
      <Icon name={icons.arrow_right}/>
    } else {
      <Icon name={icons.chevrons_up}/>
    }
    "{@meters.to_fixed(0)} m"
  </p>
}
