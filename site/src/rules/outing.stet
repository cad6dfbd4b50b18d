// The visitor's walk, and who's steering it.
import ./eye { Eye, Pose }
import ./guide { Guide }
import ./town
import ./vector { Vector }
import ./walker { Controls, Pace, Turn, Walker, top_pace }

pub type Throttle = faster | steady | slower

// What she's doing with the controls during one tick.
pub data Input { throttle: Throttle = :steady, turn: Turn = 0 }

type Pilot = herself | guide(Guide)

const guided_pace = 16_000
const half_turn = walker.full_turn / 2

// How far her head turns in a tick.
const glance_step = 1_500

pub type Outing {
  pub readonly walker: Walker = Walker(),
  // She keeps to this pace until it's changed.
  pub readonly pace: Pace = 0,
  pub readonly is_looking_back: Bool = false,
  glance: Int = 0,
  pilot: Pilot = :herself,
}

pub fn Outing.new() -> Outing { Outing {} }

pub fn Outing.eye(self) -> Eye { Eye(Pose.of(@walker, glance: @glance)) }

// Where the guide is taking her.
pub fn Outing.destination(self) -> Vector? {
  :guide(guide) = @pilot else return none
  guide.destination
}

pub fn Outing.set_pace(edit self, pace: Pace) {
  @pilot = :herself
  @pace = pace
}

pub fn Outing.turn_head(edit self) { @is_looking_back = not @is_looking_back }

// Has the guide take her as near to a spot as there's room to stand.
pub fn Outing.walk_to(edit self, spot: Vector) {
  @pilot = :guide(Guide(town.nearest_clearing(spot), guided_pace, true))
  @is_looking_back = false
}

pub fn Outing.tick(edit self, input: Input) {
  turn = if @is_looking_back { glance_step } else { -glance_step }
  @glance = (@glance + turn).clamp(0, half_turn)

  // Any touch of the controls takes them back.
  if input != Input {} { @pilot = :herself }
  @walker.step(@controls(input))

  // When a key is let go, or she takes over, she holds the speed that she has reached.
  if input.throttle != :steady or @pilot is not :herself { @pace = @walker.pace }
  if @pilot is :guide(guide) and guide.has_arrived(@walker) { @pilot = :herself }
}

fn Outing.controls(self, input: Input) -> Controls {
  if @pilot is :guide(guide) { return guide.controls(@walker) }
  pace = match input.throttle {
    :faster => top_pace
    :steady => @pace
    :slower => 0
  }

  Controls { pace, turn: input.turn }
}
