// The logbook that this browser keeps, and the watch for things to put in it.
import storage
import widgets/toasts
import ./rules/beginnings
import ./rules/errands { Errand }
import ./rules/eye { Pose }
import ./rules/lens { Lens }
import ./rules/logbook { Entry, Find, Logbook }
import ./rules/outing { Outing }
import ./rules/posters
import ./rules/spotter { Spotter }
import ./rules/walker { Walker }
import ./views/explanations { explain }

live slot = storage.slot("logbook", Logbook(), shows_notice: false)

pub live book = @slot.value
pub live is_unsaved = @slot.has_failed

// If there's no room to save, text that can't be read is still there after an erase.
var has_erased = false

pub live is_unreadable = @slot.is_unreadable and not @has_erased

var spotter = Spotter()

// The sights that weren't in the logbook when she earned them, and so weren't standing until then.
var new_sights = Set<Errand>()

pub live old_sights = beginnings.old_sights(@book, @new_sights)

// A find that this walk made, and what her watch said then.
pub data Mark { find: Find, watch: Int }

pub var marks = List<Mark>()

pub fn look_around(lens: Lens, visitor: Walker) {
  if posters.being_read(lens) is some(poster) {
    enter(:poster(poster), lens.eye.pose, visitor.watch, "Poster read: “{poster.words()}”")
  }

  effect = @spotter.look(lens, visitor, @book) else return
  enter(
    :effect(effect),
    lens.eye.pose,
    visitor.watch,
    "{explain(effect).title}. {explain(effect).gist}",
  )
}

pub fn note_sight(outing: Outing) {
  errand = outing.sight_earned() else return
  if not @book.has(:sight(errand)) { @new_sights.add(errand) }
  enter(:sight(errand), outing.eye().pose, outing.walker.watch, "A new sight is in your logbook.")
}

fn enter(find: Find, pose: Pose, watch: Int, news: Str) {
  if @book.has(find) { return }
  @slot.change(book => book.add(Entry { find, pose }))
  @marks.push(Mark { find, watch })
  toasts.show(news, kind: :success)
}

pub fn erase() {
  @slot.set(Logbook())
  if @slot.is_unreadable { set_text_aside() }
  @has_erased = true
  @spotter = Spotter()
  @new_sights = Set<Errand>()
  @marks = []
  dismiss_news()
}

// The slot does this itself at her first find, but saves nothing if the logbook was empty already.
fn set_text_aside() {
  if Storage.set(:local, "logbook.unread", Storage.get(:local, "logbook")) {
    _ = Storage.set(:local, "logbook", none)
  }
}

// widgets/toasts has no call that clears its list, so this presses each toast's ×, last first.
fn dismiss_news() {
  crosses = ".toast button"
  for index in reverse 0..Window.find(crosses, "").size { Window.click_match(crosses, index) }
}
