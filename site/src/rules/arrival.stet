// Where she's brought to rest once she has earned a sight.
import ./errands { Errand }
import ./guide { Ending, Guide }
import ./town
import ./vector { Vector }
import ./walker { Controls, Pace, Walker }

// She goes on to a better place to watch from, if there's one ahead of where she could stop.
// Otherwise she just pulls up, and turns to the sight.
pub fn guide_to_sight(errand: Errand, visitor: Walker, cruise: Pace) -> Guide {
  (halted, ending) = (pulled_up(visitor), Ending.watch(errand.sight()))
  if is_viewpoint_on_the_way(errand, visitor, halted) {
    return Guide(errand.viewpoint(), cruise, ending)
  }

  spot = spot_with_room(errand, halted) else return Guide(halted.spot(), 0, ending)
  Guide(spot, cruise, ending)
}

fn pulled_up(visitor: Walker) -> Walker {
  var halted = visitor
  while halted.pace > 0 { halted.step(Controls { is_pulling_up: true }) }
  halted
}

fn onward(visitor: Walker) -> Vector { Vector.toward(walker.radians(visitor.heading)) }

// It's within ten degrees of her course, beyond where she could stop, and short of the sight.
fn is_viewpoint_on_the_way(errand: Errand, visitor: Walker, halted: Walker) -> Bool {
  (viewpoint, ahead) = (errand.viewpoint(), onward(visitor))
  (viewpoint - visitor.spot()).unit().dot(ahead) > 0.985
    and halted.spot().dot(ahead) < viewpoint.dot(ahead) < errand.sight().dot(ahead)
}

// Only the balloon is too tall to be watched from its errand's last stop. This is in meters.
table room_needed(errand: Errand) -> F64 {
  :twin => 25.0
  else  => 0.0
}

// She can go this many meters, and still be in her place as the sight's light arrives.
const longest_way = 18.0

// The nearest spot that's far enough from the sight, and that she needn't turn back for.
fn spot_with_room(errand: Errand, visitor: Walker) -> Vector? {
  (here, foot, room) = (visitor.spot(), errand.sight().on_ground(), room_needed(errand))
  if (foot - here).length() >= room { return none }
  List
    .filled_by(360, degrees => foot + Vector.toward(F64(degrees).to_radians()) * room)
    .filter(
      spot => (spot - here).dot(onward(visitor)) > 0.0 and (spot - here).length() < longest_way
    )
    .filter(spot => town.is_clear(here, spot, guide.wide_berth))
    .min_by(spot => (spot - here).length())
}
