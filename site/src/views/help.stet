// How to get about, and what the page takes liberties with.
import widgets/dialog
import widgets/shortcuts { Command }
import ../commands
import ../stroll

// These keys are held rather than pressed, so they're listed here and heard in input.stet.
const held = [
  Command { id: 0, label: "Speed up", keys: "up" },
  Command { id: 1, label: "Slow down", keys: "down" },
  Command { id: 2, label: "Turn left", keys: "left" },
  Command { id: 3, label: "Turn right", keys: "right" },
]

pub view Help() {
  <dialog.Dialog class="help" aria-label="How to walk" on.close={stroll.close()}>
    <h2>"How to walk"</h2>
    <p>
      "Set your pace with the slider, and drag the view to steer. You keep your speed until you change it. Or pick a spot on the map, where pink dots are people with errands and black bars are posters."
    </p>
    <div class="keys">
      <shortcuts.Sheet commands={held}/>
      <shortcuts.Sheet commands={commands.all}/>
    </div>
    <p>
      "Pause to hold the picture still, and to go back over the last two minutes of your walk. “Standing here” shows what someone at rest would have seen from the same spot."
    </p>
    <shortcuts.Sheet class="paused-keys" commands={commands.while_paused}/>
    <p class="muted">
      "Shapes, clocks and wavelengths follow special relativity, with light slowed to 4 m/s. The glare is toned down, and how paint looks beyond the rainbow is made up. Time stops while a window like this one is open."
    </p>
    <footer>
      <button class="primary" autofocus on.click={stroll.close()}>"Back to the street"</button>
    </footer>
  </dialog.Dialog>
}
