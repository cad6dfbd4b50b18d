// The visitor's walk, and the way that her controls bear on it.
import ./eye { Eye, Pose }
import ./walker { Controls, Pace, Turn, Walker, top_pace }

pub type Throttle = faster | steady | slower

// What she's doing with the controls during one tick.
pub data Input { throttle: Throttle = :steady, turn: Turn = 0 }

const half_turn = walker.full_turn / 2

// How far her head turns in a tick.
const glance_step = 1_500

pub type Outing {
  pub readonly walker: Walker = Walker(),
  // She keeps to this pace until it's changed.
  pub readonly pace: Pace = 0,
  pub readonly is_looking_back: Bool = false,
  glance: Int = 0,
}

pub fn Outing.new() -> Outing { Outing {} }

pub fn Outing.eye(self) -> Eye { Eye(Pose.of(@walker, glance: @glance)) }

pub fn Outing.set_pace(edit self, pace: Pace) { @pace = pace }

pub fn Outing.turn_head(edit self) { @is_looking_back = not @is_looking_back }

pub fn Outing.tick(edit self, input: Input) {
  @glance =
    (@glance + if @is_looking_back { glance_step } else { -glance_step }).clamp(0, half_turn)
  match input.throttle {
    :faster => @pace = top_pace
    :slower => @pace = 0
    :steady => {}
  }

  @walker.step(Controls { pace: @pace, turn: input.turn })

  // When the key is let go, she holds the speed that she has reached.
  if input.throttle != :steady { @pace = @walker.pace }
}
