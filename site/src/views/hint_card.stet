// Welcomes her, and after that suggests the next thing to try.
import ../journal
import ../rules/effects { Effect }
import ../rules/logbook
import ../stroll
import ./explanations { explain }

pub view HintCard() {
  <section id="hint" class="panel glass" aria-label="Hint">
    if journal.book.entries.is_empty() {
      <p>
        "Light is slow in this town: "
        <b>"four meters a second"</b>
        ". A race walker could nearly keep up. So can you."
      </p>
      <p class="muted with-keys">
        "Hold "<kbd>"↑"</kbd>" to speed up. Steer with "<kbd>"←"</kbd>" "<kbd>"→"</kbd>
      </p>
      <p class="muted with-touch">"Slide the pace up, and drag the view to steer."</p>
      if journal.is_unreadable {
        <p>"Your saved logbook couldn't be read, so this is a new one."</p>
      }
    } else if journal.book.next_effect() is some(effect) {
      <span class="caption">"Try this"</span>
      <Hint effect={effect}/>
    } else if journal.book.entries.size < logbook.capacity {
      <p>"You've caught every effect. The logbook lists the posters and sights that are left."</p>
    } else {
      <p>"Your logbook is full, and you're younger than you should be. Enjoy the evening."</p>
    }
  </section>
}

// `effect` is the first that she has yet to catch, so once it shows, it only waits its turn.
view Hint(effect: Effect) {
  live visitor = stroll.shown.walker

  if effects.is_showing(effect, stroll.lens, @visitor.town_time - @visitor.watch) {
    <p>"That's it. Keep it up."</p>
  } else {
    <p>{explain(effect).hint}</p>
    if effect.lookout() is some((spot, target)) {
      <button class="small" on.click={stroll.visit(spot, target)}>"Walk me there"</button>
    }
  }
}
