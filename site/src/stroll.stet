// The state of the stroll, which each frame moves on.
import ./input
import ./journal
import ./picture/scene { Scenery }
import ./rules/lens { Lens }
import ./rules/errands { Errand }
import ./rules/journey { Journey }
import ./rules/offers { Offer }
import ./rules/spacetime { million, tick }
import ./rules/vector { Vector }
import ./rules/walker { Pace }

pub var journey = Journey()

pub live is_paused = @journey.is_paused()

// The views draw this. It's the present, unless she has paused and picked an earlier moment.
pub live shown = @journey.shown(journal.old_sights)

// It never changes, but as a constant it would be built into the page, and make that far larger.
pub var scenery = Scenery()

// Both clocks stop for as long as one of these covers the town.
pub type Overlay = talk(Errand, Offer?) | logbook | help | map

pub var overlay: Overlay? = none

pub live giver_nearby = if @is_paused or @journey.outing.is_on_errand() {
  none
} else {
  errands.within_earshot(@journey.outing.walker)
}

// The view fills the window.
var window_size = Window.size()

pub live lens =
  Lens(@shown.eye(@journey.is_standing()), F64(max(@window_size.0, 1)), F64(max(@window_size.1, 1)))

// The microseconds that have passed for the reader, and haven't yet made up a whole tick.
var spare_time = 0

// A hidden tab gets no frames, so a longer gap than this many microseconds is cut short.
const longest_frame = 250_000

// Her watch keeps the reader's time, so it's the town that speeds up.
pub fn advance(milliseconds: F64) {
  @window_size = Window.size()
  if @overlay is not none { return }
  time = (milliseconds * 1000.0).round().to_int_clamped(0, longest_frame)
  if not is_walking() { return @journey.play(time) }
  @spare_time += time
  while @spare_time >= tick {
    @spare_time -= tick
    was_on_errand = @journey.outing.is_on_errand()
    @journey.tick(input.next(), journal.old_sights)
    if was_on_errand and @journey.outing.run?.outcome == :arrived { finish() }
  }

  journal.look_around(@lens, @journey.outing.walker)
}

// The claims in app.stet name this. If they named `is_paused`, which the keys reach too, the prover
// would have to read widgets/shortcuts, and it gets stuck there.
fn is_walking() -> Bool { not @journey.is_paused() }

fn finish() {
  // A key that's still down at the finish would carry her past the sight.
  input.let_go()
  journal.note_sight(@journey.outing)
}

// Her latest order stands, so a key that would undo it has to be pressed again.
pub fn set_pace(pace: Pace) {
  input.let_go_of_throttle()
  @journey.set_pace(pace)
}

pub fn turn_head() { @journey.turn_head() }

pub fn walk_to(spot: Vector) {
  input.let_go()
  @journey.walk_to(spot)
}

pub fn pause_or_walk_on() {
  if @is_paused { return walk_on() }
  input.let_go()
  @journey.pause()
}

pub fn walk_on() {
  // A key or a drag that began during the pause would steer her, and so end a demonstration.
  input.let_go()
  @journey.walk_on()
}

pub fn pick(ticks_ago: Int) { @journey.pick(ticks_ago) }

const ticks_in_a_tenth = million / 10 / tick

pub fn step_back() { pick(@journey.ticks_ago() + ticks_in_a_tenth) }
pub fn step_forward() { pick(@journey.ticks_ago() - ticks_in_a_tenth) }

pub fn set_standing(is_standing: Bool) { @journey.set_standing(is_standing) }
pub fn set_playing(is_playing: Bool) { @journey.set_playing(is_playing) }

pub fn open(take next: Overlay) {
  input.let_go()
  set_playing(false)
  @overlay = next
}

pub fn close() { @overlay = none }

// Erases the logbook, and leaves everything as it is on a first visit.
pub fn start_over() {
  journal.erase()
  input.let_go()
  @journey = Journey()
  @spare_time = 0
  close()
}

// The world stands still while they talk, so the offer's route starts from just where she is.
pub fn talk() {
  claim before Offer.find(_, _) { Journey.is_paused returned false }

  if @journey.is_paused() { return }
  errand = @giver_nearby else return
  open(:talk(errand, Offer.find(errand, @journey.outing.walker)))
}

pub fn accept(offer: Offer, is_demonstration: Bool) {
  @journey.accept(offer, is_demonstration)
  close()
}

pub fn drop_errand() { @journey.drop_errand() }

// Leaves any pause or errand, and has the guide take her to a spot and turn her toward something.
pub fn visit(spot: Vector, target: Vector) {
  walk_on()
  @journey.drop_errand()
  @journey.walk_to(spot, ending: :face(target))
  close()
}

pub fn visit_giver(errand: Errand) { visit(errand.doorstep(), errand.start()) }
