// Who's steering her, and what that makes of each tick.
import ./arrival { Arrival }
import ./guide { Guide }
import ./vector { Vector }
import ./walker { Controls, Pace, Turn, Walker, top_pace }

pub type Throttle = faster | steady | slower

// What she's doing with the controls during one tick.
pub data Input { throttle: Throttle = :steady, turn: Turn = 0 }

pub type Pilot =
  | herself
  // She has picked a spot on the map, or pressed a "Walk me" button.
  | guide(Guide)
  // She has just earned a sight.
  | arrival(Arrival)
  // She's being shown an offer's checked route.
  | route(controls: List<Controls>, next: Size)

// `input` and `held_pace` count only while she's steering herself.
pub fn Pilot.controls(self, visitor: Walker, input: Input, held_pace: Pace) -> Controls {
  match self {
    :herself => Controls { pace: pace_wanted(input.throttle, held_pace), turn: input.turn }
    :guide(guide) => guide.controls(visitor)
    :arrival(arrival) => arrival.controls(visitor)
    :route(controls, next) => controls[next]
  }
}

fn pace_wanted(throttle: Throttle, held_pace: Pace) -> Pace {
  match throttle {
    :faster => top_pace
    :steady => held_pace
    :slower => 0
  }
}

// Where she's being taken, for the map to show.
pub fn Pilot.destination(self) -> Vector? {
  match self {
    :guide(guide) => guide.destination
    :arrival(arrival) => arrival.destination()
    :herself | :route(_, _) => none
  }
}

// Whether she has been left at that destination. A route has none, and ends with its run.
pub fn Pilot.is_done(self, visitor: Walker) -> Bool {
  match self {
    :guide(guide) => guide.has_arrived(visitor)
    :arrival(arrival) => arrival.is_over(visitor)
    :herself | :route(_, _) => false
  }
}
