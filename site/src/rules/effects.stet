// The effects that she can catch for her logbook, and what counts as catching each.
import ./clocks
import ./eye { Eye }
import ./lanterns
import ./lens { Lens }
import ./rides
import ./sight_lines
import ./spacetime { million }
import ./vector { Vector }

// They're in the order that she's likely to come on them.
pub type Effect =
  | blueshift
  | crowding
  | racing_clock
  | bending
  | old_light
  | redshift
  | crawling_clock
  | slow_watch
  | lantern_wave
  | bent_wheel
  | turned_tram
  | seeing_behind
  | headlight
  | speed_limit

// `lag` is how far her watch has fallen behind, in microseconds.
pub fn is_showing(effect: Effect, lens: Lens, lag: Int) -> Bool {
  eye = lens.eye
  speed = eye.velocity.length()
  speed_ahead = eye.velocity.dot(eye.forward)
  match effect {
    :blueshift => speed_ahead >= 0.25
    :crowding => speed_ahead >= 0.55
    :racing_clock => clocks.in_sight(lens).any(reading => reading.rate >= 2.5)
    :bending => speed_ahead >= 0.85
    // She has to have walked first, or this would be caught before she had touched a key.
    :old_light => speed == 0.0 and lag > 0 and disagreement(lens) >= 3 * million
    :redshift => speed_ahead <= -0.4
    :crawling_clock => clocks.in_sight(lens).any(reading => reading.rate <= 0.5)
    :slow_watch => lag >= 10 * million
    :lantern_wave => speed == 0.0 and lantern_colors(lens) >= 2
    :bent_wheel => speed == 0.0 and is_watching(lens, rides.hub, 40.0)
    :turned_tram => speed == 0.0 and rides.trams_seen(eye).any(tram => is_passing(tram, lens))
    :seeing_behind => lens.trace(0.0, lens.horizon).offset.unit().dot(eye.forward) < -0.6
    :headlight => speed_ahead >= 0.96
    :speed_limit => eye.pose.stride.thousandths_of_light() >= 990
  }
}

// How far apart the clocks in sight are.
fn disagreement(lens: Lens) -> Int {
  times = clocks.in_sight(lens).map(reading => reading.time)
  (times.max() else 0) - (times.min() else 0)
}

fn is_watching(lens: Lens, spot: Vector, range: F64) -> Bool {
  (spot - lens.eye.position).length() < range
    and lens.shows(spot)
    and sight_lines.is_clear_on_the_plan(lens.eye.position, spot)
}

fn lantern_colors(lens: Lens) -> Int {
  watched = lanterns.all.filter(lantern => is_watching(lens, lantern, 26.0))
  lanterns.colors.count(
    color => watched.any(lantern => lanterns.color_seen(lantern, lens.eye) == color)
  )
}

// A tram's back end would be out of sight until it had gone by, if light were quick.
fn is_passing(tram: Int, lens: Lens) -> Bool {
  back = rides.tram_point(tram, Vector(0.0, -4.5, 1.7), lens.eye)
  is_on_track = back.y > rides.track_start
  is_on_track and is_watching(lens, back, 30.0) and -6.0 < back.y - lens.eye.position.y < 0.0
}

// Where to stand for an effect that needs a place, and what to look at. None is where she starts,
// since the clocks that disagree only count once she has walked.
pub table Effect.lookout(self) -> (Vector, Vector)? {
  :old_light    => (Vector(0.0, 28.0), Vector(0.0, 114.0))
  :lantern_wave => (Vector(0.0, 60.0), Vector(0.0, 114.0))
  :bent_wheel   => (Vector(-4.0, 72.0), rides.hub)
  :turned_tram  => (Vector(42.0, 80.0), Vector(54.0, 80.0))
  else          => none
}
