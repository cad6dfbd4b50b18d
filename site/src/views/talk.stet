// A word with someone who has an errand.
import widgets/dialog
import ../rules/dial { in_seconds }
import ../rules/errands { Errand }
import ../rules/offers { Offer, seconds_to_beat }
import ../rules/spacetime { million }
import ../stroll
import ./stories { story_of }

pub view Talk(errand: Errand, offer: Offer?) {
  live story = story_of(errand)

  <dialog.Dialog class="talk" aria-label={@story.title} on.close={stroll.close()}>
    <span class="caption">"A word with {@story.giver}"</span>
    <h2>{@story.title}</h2>
    if offer is some(checked) {
      <Terms offer={checked}/>
    } else {
      <p class="plea">"“Not at that speed, and in that direction. You'd never be in time.”"</p>
      <p class="muted">"No route was found that meets both deadlines. Stop here, and ask again."</p>
      <footer>
        <button on.click={stroll.close()}>"Not now"</button>
        <button class="primary" autofocus on.click={stroll.visit_giver(errand)}>"Stop here"</button>
      </footer>
    }
  </dialog.Dialog>
}

// Times are rounded down, so one that misses the deadline to beat could read as that very second.
fn route_time(time: Int, best: Int?) -> Text {
  seconds = seconds_to_beat(best else return in_seconds(time))
  if 0 < time - seconds * million < million / 10 {
    "just over {seconds} s"
  } else {
    in_seconds(time)
  }
}

test route_time {
  7_000_000, 7_500_000 => "7.0 s"
  7_004_000, 7_500_000 => "just over 7 s"
  7_096_000, 8_000_000 => "just over 7 s"
  7_100_000, 7_500_000 => "7.1 s"
  7_004_000, 8_500_000 => "7.0 s"
  7_004_000, 6_500_000 => "7.0 s"
}

view Terms(offer: Offer) {
  live story = story_of(offer.errand)
  live rehearsal = offer.rehearsal()
  live best = stroll.journey.outing.bests.get(offer.errand)
  live harder = if @best is some(best) { offer.to_beat(best) } else { none }

  <p class="plea">"“{@story.plea}”"</p>
  <dl>
    <div class="watch">
      <dt class="caption">"On your watch"</dt>
      <dd><b>"{offer.watch_deadline} s"</b>" until {@story.on_watch}"</dd>
    </div>
    <div class="town">
      <dt class="caption">"In town"</dt>
      <dd><b>"{offer.errand.town_deadline} s"</b>" until {@story.in_town}"</dd>
    </div>
  </dl>
  <p id="checked" class="muted">
    "It can be done. A route from where you stand takes {route_time(@rehearsal.watch_taken(), @best)} on your watch, and {in_seconds(@rehearsal.town_taken())} in town."
  </p>
  <p class="muted">"The map's guide keeps to 92% of light speed, which may be too slow."</p>
  if @best is some(best) {
    <p>
      <strong id="best">"Your best is {in_seconds(best)} on your watch."</strong>
      if @harder is none {
        " "
        <span id="unbeatable">"No route of {seconds_to_beat(best)} s was found from here."</span>
      }
    </p>
  }
  <footer>
    <button class="ghost" on.click={stroll.close()}>"Not now"</button>
    <button on.click={stroll.accept(offer, true)}>"Show me the route"</button>
    if @harder is some(harder) {
      <button on.click={stroll.accept(harder, false)}>"Beat it: {harder.watch_deadline} s"</button>
    }
    <button class="primary" autofocus on.click={stroll.accept(offer, false)}>
      "Take the errand"
    </button>
  </footer>
}
