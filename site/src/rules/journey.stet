// Her outing, which nothing can change while she has paused it.
import ./guide { Ending }
import ./offers { Offer }
import ./outing { Input, Outing }
import ./vector { Vector }
import ./walker { Pace }

pub type Journey { pub readonly outing: Outing = Outing(), is_held: Bool = false }
  // Studying changes nothing.
  claim every pub method { if old @is_paused() or @is_paused() { identical(@outing, old @outing) } }

pub fn Journey.new() -> Journey { Journey {} }

pub fn Journey.is_paused(self) -> Bool { @is_held }

pub fn Journey.pause(edit self) { @is_held = true }

pub fn Journey.walk_on(edit self) { @is_held = false }

pub fn Journey.tick(edit self, input: Input) {
  if not @is_paused() { @outing.tick(input) }
}

pub fn Journey.set_pace(edit self, pace: Pace) {
  if not @is_paused() { @outing.set_pace(pace) }
}

pub fn Journey.turn_head(edit self) {
  if not @is_paused() { @outing.turn_head() }
}

pub fn Journey.walk_to(edit self, spot: Vector, ending: Ending = :stop) {
  if not @is_paused() { @outing.walk_to(spot, ending: ending) }
}

pub fn Journey.accept(edit self, offer: Offer, is_demonstration: Bool) {
  if not @is_paused() { @outing.accept(offer, is_demonstration) }
}

pub fn Journey.drop_errand(edit self) {
  if not @is_paused() { @outing.drop_errand() }
}
