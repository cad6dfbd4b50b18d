// The state of the stroll, which each frame moves on.
import ./input
import ./journal
import ./picture/scene { Scenery }
import ./rules/lens { Lens }
import ./rules/errands { Errand }
import ./rules/offers { Offer }
import ./rules/outing { Outing }
import ./rules/spacetime { tick }
import ./rules/vector { Vector }
import ./rules/walker { Pace }

pub var outing = Outing()

// It never changes, but as a constant it would be built into the page, and make that far larger.
pub var scenery = Scenery()

// Both clocks stop for as long as one of these covers the town.
pub type Overlay = talk(Errand, Offer?) | logbook | help | map

pub var overlay: Overlay? = none

pub live giver_nearby = if @outing.is_on_errand() {
  none
} else {
  errands.within_earshot(@outing.walker)
}

// The view fills the window.
var window_size = Window.size()

pub live lens = Lens(@outing.eye(), F64(max(@window_size.0, 1)), F64(max(@window_size.1, 1)))

// The microseconds that have passed for the reader, and haven't yet made up a whole tick.
var spare_time = 0

// A hidden tab gets no frames, so a longer gap than this many microseconds is cut short.
const longest_frame = 250_000

// Her watch keeps the reader's time, so it's the town that speeds up.
pub fn advance(milliseconds: F64) {
  @window_size = Window.size()
  if @overlay is not none { return }
  @spare_time += (milliseconds * 1000.0).round().to_int_clamped(0, longest_frame)
  while @spare_time >= tick {
    @spare_time -= tick
    was_on_errand = @outing.is_on_errand()
    @outing.tick(input.next())
    if was_on_errand and @outing.run?.outcome == :arrived { finish() }
  }

  journal.look_around(@lens, @outing.walker)
}

fn finish() {
  // A key that's still down at the finish would carry her past the sight.
  input.let_go()
  journal.note_sight(@outing)
}

pub fn sights_begun() -> Map<Errand, F64> {
  @outing.sights_in_town(journal.book, journal.new_sights)
}

// Her latest order stands, so a key that would undo it has to be pressed again.
pub fn set_pace(pace: Pace) {
  input.let_go_of_throttle()
  @outing.set_pace(pace)
}

pub fn turn_head() { @outing.turn_head() }

pub fn walk_to(spot: Vector) {
  input.let_go()
  @outing.walk_to(spot)
}

pub fn open(take next: Overlay) {
  input.let_go()
  @overlay = next
}

pub fn close() { @overlay = none }

// Erases the logbook, and leaves everything as it is on a first visit.
pub fn start_over() {
  journal.erase()
  input.let_go()
  @outing = Outing()
  @spare_time = 0
  close()
}

// The world stands still while they talk, so the offer's route starts from just where she is.
pub fn talk() {
  errand = @giver_nearby else return
  open(:talk(errand, Offer.find(errand, @outing.walker)))
}

pub fn accept(offer: Offer, is_demonstration: Bool) {
  @outing.accept(offer, is_demonstration)
  close()
}

pub fn drop_errand() { @outing.drop_errand() }

// Leaves any errand, and has the guide take her to a spot and turn her toward something.
pub fn visit(spot: Vector, target: Vector) {
  input.let_go()
  @outing.drop_errand()
  @outing.walk_to(spot, ending: :face(target))
  close()
}

pub fn visit_giver(errand: Errand) { visit(errand.doorstep(), errand.start()) }
