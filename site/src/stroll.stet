// The state of the stroll, which each frame moves on.
import ./input
import ./rules/lens { Lens }
import ./rules/outing { Outing }
import ./rules/spacetime { tick }
import ./rules/vector { Vector }
import ./rules/walker { Pace }

pub var outing = Outing()

// The view fills the window.
var window_size = Window.size()

pub live lens = Lens(@outing.eye(), F64(max(@window_size.0, 1)), F64(max(@window_size.1, 1)))

// The microseconds that have passed for the reader, and haven't yet made up a whole tick.
var spare_time = 0

// A hidden tab gets no frames, so a longer gap than this many microseconds is cut short.
const longest_frame = 250_000

// Her watch keeps the reader's time, so it's the town that speeds up.
pub fn advance(milliseconds: F64) {
  @window_size = Window.size()
  @spare_time += (milliseconds * 1000.0).round().to_int_clamped(0, longest_frame)
  while @spare_time >= tick {
    @spare_time -= tick
    @outing.tick(input.next())
  }
}

pub fn set_pace(pace: Pace) { @outing.set_pace(pace) }

pub fn turn_head() { @outing.turn_head() }

pub fn walk_to(spot: Vector) { @outing.walk_to(spot) }
