// The logbook that this browser keeps, and the watch for things to put in it.
import storage
import widgets/toasts
import ./rules/effects { Effect }
import ./rules/eye { Pose }
import ./rules/lens { Lens }
import ./rules/logbook { Entry, Find, Logbook }
import ./rules/outing { Outing }
import ./rules/posters
import ./rules/walker { Walker }
import ./views/explanations { explain }

live slot = storage.slot("logbook", Logbook())

pub live book = @slot.value

// Effects are caught this many microseconds apart on her watch, so that each can be taken in.
const breather = 2_000_000
var next_catch = 0

pub fn look_around(lens: Lens, visitor: Walker) {
  if posters.being_read(lens) is some(poster) {
    enter(:poster(poster), lens.eye.pose, "Poster read: “{poster.words()}”")
  }

  if visitor.watch < @next_catch { return }
  lag = visitor.town_time - visitor.watch
  caught = Effect.all.first_where(
    effect => not @book.has(:effect(effect)) and effects.is_showing(effect, lens, lag)
  )
  effect = caught else return
  enter(:effect(effect), lens.eye.pose, "{explain(effect).title}. {explain(effect).gist}")
  @next_catch = visitor.watch + breather
}

pub fn note_sight(outing: Outing) {
  errand = outing.sight_earned() else return
  enter(:sight(errand), outing.eye().pose, "A new sight is in your logbook.")
}

fn enter(find: Find, pose: Pose, news: Str) {
  if @book.has(find) { return }
  @slot.change(book => book.add(Entry { find, pose }))
  toasts.show(news, kind: :success)
}

pub fn erase() { @slot.set(Logbook()) }
