// A stroll through a town where light is barely faster than a race walker.
import icons { Icon }
import widgets/dialog
import widgets/shortcuts { Command }
import widgets/toasts
import widgets/tooltips
import ./input
import ./journal
import ./rules/logbook
import ./stroll
import ./views/clock_tags { ClockTags }
import ./views/dashboard { Dashboard }
import ./views/errand_card { ErrandCard }
import ./views/talk { Talk }
import ./views/goal_pin { GoalPin }
import ./views/logbook_sheet { LogbookSheet }
import ./views/poster_card { PosterCard }
import ./views/street { Street }
import ./views/town_map { TownMap }

type Shortcut = stop | look_back | talk | logbook

const commands = [
  Command { id: Shortcut.stop, label: "Stop", keys: "space" },
  Command { id: Shortcut.look_back, label: "Look back, or ahead again", keys: "b" },
  Command { id: Shortcut.talk, label: "Talk to someone nearby", keys: "e" },
  Command { id: Shortcut.logbook, label: "Open the logbook", keys: "l" },
]

fn run(shortcut: Shortcut) {
  match shortcut {
    :stop => stroll.set_pace(0)
    :look_back => stroll.turn_head()
    :talk => stroll.talk()
    :logbook => stroll.open(:logbook)
  }
}

view Page() {
  var listener = shortcuts.Listener()

  <main
    class="dark"
    on.keydown={
      input.press_key(event)
      if @listener.press(event, commands) is some(shortcut) and not event.repeat { run(shortcut) }
    }
    on.keyup={input.release_key(event)}
  >
    <Street/>
    <ClockTags/>
    if stroll.outing.run?.next_stop() is some(stop) { <GoalPin stop={stop}/> }
    <header>
      <h1>"Walking Near Light Speed"</h1>
      <button class="glass" data-tip="L" on.click={stroll.open(:logbook)}>
        <Icon name={icons.book_open}/>
        "Logbook "
        <b id="finds">"{journal.book.entries.size}/{logbook.capacity}"</b>
      </button>
    </header>
    <div class="cards"><ErrandCard/><PosterCard/></div>
    <TownMap/>
    <Dashboard/>
    if stroll.overlay is some(:talk(errand, offer)) { <Talk errand={errand} offer={offer}/> }
    if stroll.overlay is some(:logbook) { <LogbookSheet/> }
    <dialog.ConfirmDialog/>
    <toasts.ToastList/>
    <tooltips.Tooltips/>
  </main>
}
