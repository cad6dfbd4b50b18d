// One moment of her walk, with all that the page shows of it.
import ./beginnings { sights_seen }
import ./errands { Errand, Run }
import ./eye { Eye, Pose }
import ./outing { Outing }
import ./spacetime { Stride }
import ./vector { Vector }
import ./walker { Pace, Walker }

pub type Snapshot {
  pub readonly walker: Walker,
  pub readonly pose: Pose,
  pub readonly pace: Pace,
  pub readonly is_looking_back: Bool,
  pub readonly destination: Vector?,
  pub readonly run: Run?,
  pub readonly is_demonstration: Bool,
  pub readonly is_new_best: Bool,
  // These can't be worked out later, since another tab may have changed the logbook by then.
  pub readonly sights: Map<Errand, F64>,
}
  // The view is from where she was, at that moment and at her real speed.
  claim @pose.point == @walker.eye and @pose.town_time == @walker.town_time
  claim @pose.stride == @walker.stride

// `old_sights` are those that stood before she had earned them in this visit.
pub fn Snapshot.of(walk: Outing, old_sights: Set<Errand>) -> Snapshot {
  claim result.walker == walk.walker and result.pose == walk.eye().pose
  claim result.run == walk.run and result.is_demonstration == walk.is_demonstration
  claim result.is_new_best == walk.is_new_best()
  claim identical(result.sights, sights_seen(walk.sights_begun, walk.walker, old_sights))

  Snapshot {
    walker: walk.walker,
    pose: walk.eye().pose,
    pace: walk.pace,
    is_looking_back: walk.is_looking_back,
    destination: walk.destination(),
    run: walk.run,
    is_demonstration: walk.is_demonstration,
    is_new_best: walk.is_new_best(),
    sights: sights_seen(walk.sights_begun, walk.walker, old_sights),
  }
}

pub fn Snapshot.is_on_errand(self) -> Bool { @run?.outcome == :under_way }

// Her own view of that moment, or that of someone who was standing there.
pub fn Snapshot.eye(self, is_standing: Bool) -> Eye {
  // They share a place and a moment, so the same light reaches both from every clock.
  claim result.pose.point == @walker.eye and result.pose.town_time == @walker.town_time
  claim result.pose.facing == @pose.facing
  claim result.pose.stride
    == if is_standing { Stride { east: 0, north: 0 } } else { @walker.stride }

  Eye(if is_standing { Pose { ..@pose, stride: Stride {} } } else { @pose })
}
