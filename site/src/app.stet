// A stroll through a town where light is barely faster than a race walker.
import widgets/shortcuts { Command }
import widgets/tooltips
import ./input
import ./stroll
import ./views/clock_tags { ClockTags }
import ./views/dashboard { Dashboard }
import ./views/poster_card { PosterCard }
import ./views/street { Street }
import ./views/town_map { TownMap }

type Shortcut = stop | look_back

const commands = [
  Command { id: Shortcut.stop, label: "Stop", keys: "space" },
  Command { id: Shortcut.look_back, label: "Look back, or ahead again", keys: "b" },
]

fn run(shortcut: Shortcut) {
  match shortcut {
    :stop => stroll.set_pace(0)
    :look_back => stroll.turn_head()
  }
}

view Page() {
  var listener = shortcuts.Listener()

  <main
    class="dark"
    on.keydown={
      input.press_key(event)
      if @listener.press(event, commands) is some(shortcut) and not event.repeat { run(shortcut) }
    }
    on.keyup={input.release_key(event)}
  >
    <Street/>
    <ClockTags/>
    <header><h1>"Walking Near Light Speed"</h1></header>
    <div class="cards"><PosterCard/></div>
    <TownMap/>
    <Dashboard/>
    <tooltips.Tooltips/>
  </main>
}
