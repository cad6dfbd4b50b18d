// Whether a house is in the way. There are three ways to ask, which differ on purpose in how tall
// they take the houses to be, and so in which way they may be wrong.
//
// - To count something low as seen, such as a poster, call `is_clear_on_the_plan`. It goes by the
//   ground plan alone, so nothing shows over a roof.
// - To count a clock as seen, call `is_clear_of_highest_roofs`. The tower does show over the roofs,
//   so this allows for heights. It may miss a face that she sees, but counts none that's hidden.
// - To save painting something, call `is_hidden_by_lowest_walls`. It may pass a shape that's
//   hidden, but drops none that shows.
import ./town
import ./vector { Vector }

const houses_and_piers = town.house_blocks[..] + town.piers

// A poster or a lantern is wider than the one spot that stands for it, so some of it still shows if
// the line to that spot cuts a corner by this many meters.
const graze = 0.1

// Whether no house, and neither pier of the gate, stands between two spots.
pub fn is_clear_on_the_plan(eye: Vector, spot: Vector) -> Bool {
  not houses_and_piers.any(plot => plot.is_crossed(eye, spot, -graze))
}

// Whether a line of sight is clear of the houses and the gate, which are all taken to be as tall as
// the highest roof. It has no margin, since it's the very middle of a face that has to show.
pub fn is_clear_of_highest_roofs(eye: Vector, point: Vector) -> Bool {
  low_end = end_below(town.highest_roof, eye, point)
  not town.house_blocks.any(block => block.is_crossed(eye, low_end, 0.0))
    and is_clear_of_gate(eye, low_end)
}

// The line has to miss the gate, or go both in and out by the upright part of its archway.
fn is_clear_of_gate(from: Vector, to: Vector) -> Bool {
  (enters, leaves) = town.gate.crossing(from, to, 0.0)
  enters >= leaves or [enters, leaves].all(share => {
    at = from + (to - from) * share
    at.x.abs() < town.arch_reach and at.z < town.arch_spring
  })
}

// A ball that just touches a wall has to be this many meters further in, so that rounding can't
// hide what's on the wall.
const skin = 0.01

// True only if the whole of a ball is out of sight behind a block of houses, which are all taken to
// end at the lowest eaves.
pub fn is_hidden_by_lowest_walls(eye: Vector, center: Vector, radius: F64) -> Bool {
  // If a block that has shrunk by the radius hides the ball's center, the real one hides it all.
  height = town.lowest_eaves - radius
  if height <= eye.z { return false }
  low_end = end_below(height, eye, center)
  town.house_blocks.any(block => block.is_crossed(eye, low_end, -(radius + skin)))
}

// A wall can block only the stretch of a line of sight that's below its top. This is where that
// stretch ends, which is at the point itself if that's no higher. The eye has to be below the top.
fn end_below(height: F64, eye: Vector, point: Vector) -> Vector {
  headroom = height - eye.z
  eye + (point - eye) * (headroom / max(point.z - eye.z, headroom))
}
