// Catches the effects that are showing, one at a time.
import ./effects { Effect }
import ./lens { Lens }
import ./logbook { Logbook }
import ./spacetime { million }
import ./walker { Walker }

// Effects are caught this many microseconds apart on her watch, so that each can be taken in.
const breather = 2_000_000

// `last_catch` is what her watch said when she last caught one.
pub type Spotter { last_catch: Int? = none }
  claim every method {
    @last_catch == old @last_catch or (old self).is_rested_at(@last_catch)
  }

spec fn Spotter.is_rested_at(self, watch: Int?) -> Bool {
  now = watch else return false
  before = @last_catch else return true
  now - before >= 2 * million
}

pub fn Spotter.new() -> Spotter { Spotter {} }

// The effect that she catches just now, if any.
pub fn Spotter.look(edit self, lens: Lens, visitor: Walker, book: Logbook) -> Effect? {
  // A catch is showing, is new, and comes at least two seconds after the last.
  spec is_rested = (old self).is_rested_at(visitor.watch)
  claim if result is some(effect) {
    is_rested and is_there_to_catch(effect, lens, visitor, book) and @last_catch == visitor.watch
  }

  // Nothing else makes her miss one, or starts the wait again.
  claim if result is none { @last_catch == old @last_catch }
  claim if result is none and is_rested {
    every effect in Effect.all { not is_there_to_catch(effect, lens, visitor, book) }
  }

  if @last_catch is some(before) and visitor.watch - before < breather { return none }
  lag = visitor.town_time - visitor.watch
  caught = try Effect.all.first_where(
    effect => not book.has(:effect(effect)) and effects.is_showing(effect, lens, lag)
  )
  @last_catch = visitor.watch
  caught
}

spec fn is_there_to_catch(effect: Effect, lens: Lens, visitor: Walker, book: Logbook) -> Bool {
  not book.has(:effect(effect))
    and effects.is_showing(effect, lens, visitor.town_time - visitor.watch)
}
