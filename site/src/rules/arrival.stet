// How she's brought to rest once she has earned a sight. Its light is already on its way, so she
// brakes hard, goes on only to a better place that's ahead, and then turns to face it.
import ./errands { Errand }
import ./guide { Guide, turn_to_face }
import ./town
import ./vector { Vector }
import ./walker { Controls, Pace, Walker }

// Nothing steers her to the spot where she halts. That's only for the map to show.
type Plan = halt(spot: Vector) | go_on(Guide)

pub type Arrival { sight: Vector, plan: Plan }

// If she goes on, it's at no more than `cruise`.
pub fn Arrival.new(errand: Errand, visitor: Walker, cruise: Pace) -> Arrival {
  halted = once_halted(visitor)
  better_place = if is_viewpoint_on_the_way(errand, visitor, halted) {
    errand.viewpoint()
  } else {
    spot_with_room(errand, halted)
  }

  plan = match better_place {
    some(spot) => Plan.go_on(Guide(spot, cruise, :stop))
    none => Plan.halt(halted.spot())
  }

  Arrival { sight: errand.sight(), plan }
}

pub fn Arrival.destination(self) -> Vector {
  match @plan {
    :halt(spot) => spot
    :go_on(guide) => guide.destination
  }
}

pub fn Arrival.controls(self, visitor: Walker) -> Controls {
  if @plan is :go_on(guide) and not guide.is_close(visitor) {
    return Controls { ..guide.controls(visitor), braking: :hard }
  }

  // Turning to the sight while she's still going fast could run her into it.
  if visitor.pace > 0 { return hard_stop }
  Controls { turn: turn_to_face(@sight, visitor) }
}

pub fn Arrival.is_over(self, visitor: Walker) -> Bool {
  if @plan is :go_on(guide) and not guide.is_close(visitor) { return false }
  visitor.pace == 0 and turn_to_face(@sight, visitor) == 0
}

const hard_stop = Controls { pace: 0, braking: :hard }

fn once_halted(visitor: Walker) -> Walker {
  var halted = visitor
  while halted.pace > 0 { halted.step(hard_stop) }
  halted
}

fn onward(visitor: Walker) -> Vector { Vector.toward(walker.radians(visitor.heading)) }

// It's within ten degrees of her course, beyond where she could stop, and short of the sight.
fn is_viewpoint_on_the_way(errand: Errand, visitor: Walker, halted: Walker) -> Bool {
  (viewpoint, ahead) = (errand.viewpoint(), onward(visitor))
  (viewpoint - visitor.spot()).unit().dot(ahead) > 0.985
    and halted.spot().dot(ahead) < viewpoint.dot(ahead) < errand.sight().dot(ahead)
}

// Only the balloon is too tall to be watched from its errand's last stop. This is in meters.
table room_needed(errand: Errand) -> F64 {
  :twin => 25.0
  else  => 0.0
}

// She can go this many meters, and still be in her place as the sight's light arrives.
const longest_way = 18.0

// The nearest spot that's far enough from the sight, and that she needn't turn back for.
fn spot_with_room(errand: Errand, visitor: Walker) -> Vector? {
  (here, foot, room) = (visitor.spot(), errand.sight().on_ground(), room_needed(errand))
  if (foot - here).length() >= room { return none }
  List
    .filled_by(360, degrees => foot + Vector.toward(F64(degrees).to_radians()) * room)
    .filter(
      spot => (spot - here).dot(onward(visitor)) > 0.0 and (spot - here).length() < longest_way
    )
    .filter(spot => town.is_clear(here, spot, guide.wide_berth))
    .min_by(spot => (spot - here).length())
}
