// The errand that she's on, or the person nearby who has one.
import ../rules/dial { in_seconds }
import ../rules/errands { Run }
import ../rules/spacetime { million }
import ../stroll
import ./stories { story_of }

pub view ErrandCard() {
  if stroll.shown.run is some(run) { <Progress run={run}/> }
  if stroll.giver_nearby is some(errand) {
    <button class="primary" on.click={stroll.talk()}>
      "Talk to {story_of(errand).giver}"<kbd aria-hidden="true">"E"</kbd>
    </button>
  }
}

view Progress(run: Run) {
  <section id="errand" class="panel glass" aria-label="Errand">
    <h2>{story_of(run.errand).title}</h2>
    <p role="status" class={run.outcome.name}>
      {news_of(run, stroll.shown.is_demonstration)}
      if stroll.shown.is_new_best { " "<strong>"A new best."</strong> }
    </p>
    <Deadline
      class="watch"
      label="Your watch"
      taken={run.watch_taken()}
      seconds={run.watch_deadline}
    />
    <Deadline
      class="town"
      label="Town time"
      taken={run.town_taken()}
      seconds={run.errand.town_deadline}
    />
    <footer>
      if run.outcome == :under_way {
        <button class="small ghost" disabled={stroll.is_paused} on.click={stroll.drop_errand()}>
          "Give up"
        </button>
      } else {
        <button class="small ghost" disabled={stroll.is_paused} on.click={stroll.drop_errand()}>
          "Close"
        </button>
        <button class="small" disabled={stroll.is_paused} on.click={stroll.visit_giver(run.errand)}>
          "Back to the start"
        </button>
      }
    </footer>
  </section>
}

fn news_of(run: Run, is_demonstration: Bool) -> Text {
  story = story_of(run.errand)
  match run.outcome {
    :under_way if is_demonstration => "This is the checked route."
    :under_way => "Hurry to {story.stops[run.stops_made]}. Follow the green pin."
    :arrived if is_demonstration => "That's the way. Now try it yourself."
    :arrived => story.ending
    :late_by_watch => "Too late: {story.on_watch}. More speed would have spared your watch."
    :late_in_town => "Too late: {story.in_town}. Don't linger, and take the shortest way."
  }
}

view Deadline(label: Str, taken: Int, seconds: Int, ...div) {
  live limit = seconds * million

  <div ...>
    <span>{label}</span>
    <b>
      if taken > @limit { "over {seconds} s" } else { "{in_seconds(taken)} of {seconds}" }
    </b>
    <i aria-hidden="true" style.width="{min(100, 100 * taken / @limit)}%"></i>
  </div>
}
