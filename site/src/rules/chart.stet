// Her watch, town time and the tower as she saw it, over the timeline's span.
import ./clocks
import ./eye { Pose }
import ./journey { Journey }
import ./walker { Walker }

pub table Line | label: Str {
  watch        | "Your watch"
  town         | "Town time"
  tower        | "Gate Tower, as seen"
}

pub fn Line.reading(self, visitor: Walker) -> Int {
  // No line is ever above town time's.
  claim result <= visitor.town_time

  match self {
    :watch => visitor.watch
    :town => visitor.town_time
    :tower => clocks.tower.nearest_time(Pose.of(visitor))
  }
}

// Each line is drawn in this many pieces, which is about one for each pixel.
const pieces = 240

// All three lines share the scale from `earliest` to `latest`.
pub type Chart { samples: List<Walker>, pub readonly earliest: Int, pub readonly latest: Int }

pub fn Chart.of(walk: Journey) -> Chart {
  samples =
    List.filled_by(pieces + 1, i => walk.walker_at(walk.ticks_kept() * (pieces - i) / pieces))

  // No line ever falls.
  earliest = min(Line.watch.reading(samples[0]), Line.tower.reading(samples[0]))
  latest = Line.town.reading(samples[pieces])
  Chart { samples, earliest, latest }
}

// Where a moment is on a line, in percent of the way across and of the way down.
pub fn Chart.place(self, line: Line, visitor: Walker) -> (F64, F64) {
  (
    percent(visitor.watch, @samples[0].watch, @samples[pieces].watch),
    100.0 - percent(line.reading(visitor), @earliest, @latest),
  )
}

pub fn Chart.points(self, line: Line) -> List<(F64, F64)> {
  @samples.map(sample => @place(line, sample))
}

// If she pauses before her first tick, the span has no length, and the present is at its end.
fn percent(time: Int, from: Int, to: Int) -> F64 {
  if from == to { 100.0 } else { 100.0 * F64(time - from) / F64(to - from) }
}
