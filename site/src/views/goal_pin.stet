// Points to where the errand goes next, even through houses, and from the edge if that's out of
// view.
import icons { Icon }
import ../rules/vector { Vector, up }
import ../stroll

type Side = left | ahead | right

// The pin's middle stays this many pixels inside the window.
const margin = 32.0

pub view GoalPin(stop: Vector) {
  live width = stroll.lens.width
  live x = stroll.lens.project(stop + up * 1.7).x
  live side = if @x < 0.0 { Side.left } else if @x > @width { Side.right } else { Side.ahead }
  live meters = (stop - stroll.shown.walker.spot()).length()

  <p
    id="pin"
    data-side={@side.name}
    style.left="{max(margin, min(@x, @width - margin)).round()}px"
    style.top="{stroll.lens.horizon.round()}px"
  >
    match @side {
      :left => <Icon name={icons.arrow_left}/>
      :ahead => <Icon name={icons.chevrons_up}/>
      :right => <Icon name={icons.arrow_right}/>
    }
    "{@meters.to_fixed(0)} m"
  </p>
}
