// The controls of a pause, with which she picks a moment of her walk.
import icons { Icon }
import ../journal
import ../rules/dial { Dial }
import ../rules/logbook { Find }
import ../rules/spacetime { tick }
import ../stroll
import ./explanations { explain }
import ./stories { story_of }

pub view Timeline() {
  live ticks = stroll.journey.ticks_kept()
  live present = stroll.journey.outing.walker.watch
  live start = @present - @ticks * tick
  live marks = journal.marks.filter(mark => mark.watch >= @start)

  <section class="timeline glass" aria-label="Replay">
    <div class="scrubber">
      <button class="small icon" aria-label="Back 0.1 s" on.click={stroll.step_back()}>
        <Icon name={icons.chevron_left}/>
      </button>
      <div class="track">
        <input
          type="range"
          aria-label="Timeline"
          aria-valuetext="{Dial(stroll.shown.walker.watch).to_the_tenth()} on your watch"
          autofocus
          min="0"
          max={@ticks}
          value={@ticks - stroll.journey.ticks_ago()}
          on.input={stroll.pick(@ticks - value)}
        />
        for i, mark in @marks key i {
          <i style.--along={F64((mark.watch - @start) / tick) / F64(@ticks)}></i>
        }
        <small>{Dial(@start).to_the_tenth()}</small>
        <small>{Dial(@present).to_the_tenth()}</small>
      </div>
      <button class="small icon" aria-label="Forward 0.1 s" on.click={stroll.step_forward()}>
        <Icon name={icons.chevron_right}/>
      </button>
    </div>
    <Options/>
    // Finds can be a moment apart, so their names go in a row of their own.
    if not @marks.is_empty() {
      <div class="marks" role="group" aria-label="Finds">
        for i, mark in @marks key i {
          <button
            class="small"
            aria-current={mark.watch == stroll.shown.walker.watch}
            on.click={stroll.pick((@present - mark.watch) / tick)}
          >
            {name_of(mark.find)}
          </button>
        }
      </div>
    }
  </section>
}

fn name_of(find: Find) -> Text {
  match find {
    :effect(effect) => explain(effect).title
    :poster(poster) => "The {poster.place} poster"
    :sight(errand) => story_of(errand).title
  }
}

view Options() {
  // On a phone, style.css shows the chart only while its button is expanded.
  var is_chart_open = false
  live is_playing = stroll.journey.is_playing()

  <div class="options">
    <button
      class="small"
      aria-pressed={@is_playing}
      aria-disabled={stroll.journey.ticks_ago() == 0}
      on.click={stroll.set_playing(not @is_playing)}
    >
      <Icon name={if @is_playing { icons.pause } else { icons.play }}/>"Play slowly"
    </button>
    <label>
      // The page would otherwise keep Space from the switch.
      <input
        type="checkbox"
        role="switch"
        checked={stroll.journey.is_standing()}
        on.change={stroll.set_standing(checked)}
        on.keydown.space={event.stop_propagation()}
      />
      "Standing here"
    </label>
    <button
      class="small fold"
      aria-expanded={@is_chart_open}
      on.click={@is_chart_open = not @is_chart_open}
    >
      "Chart"
    </button>
  </div>
}
