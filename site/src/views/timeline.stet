// The controls of a pause, with which she picks a moment of her walk.
import icons { Icon }
import ../rules/dial { Dial }
import ../rules/spacetime { tick }
import ../stroll

pub view Timeline() {
  live ticks = stroll.journey.ticks_kept()
  live present = stroll.journey.outing.walker.watch

  <section class="timeline glass" aria-label="Replay">
    <div class="scrubber">
      <button class="small icon" aria-label="Back 0.1 s" on.click={stroll.step_back()}>
        <Icon name={icons.chevron_left}/>
      </button>
      <div class="track">
        <input
          type="range"
          aria-label="Timeline"
          aria-valuetext="{Dial(stroll.shown.walker.watch).to_the_tenth()} on your watch"
          autofocus
          min="0"
          max={@ticks}
          value={@ticks - stroll.journey.ticks_ago()}
          on.input={stroll.pick(@ticks - value)}
        />
        <small>{Dial(@present - @ticks * tick).to_the_tenth()}</small>
        <small>{Dial(@present).to_the_tenth()}</small>
      </div>
      <button class="small icon" aria-label="Forward 0.1 s" on.click={stroll.step_forward()}>
        <Icon name={icons.chevron_right}/>
      </button>
    </div>
    <Options/>
  </section>
}

view Options() {
  live is_playing = stroll.journey.is_playing()

  <div class="options">
    <button
      class="small"
      aria-pressed={@is_playing}
      aria-disabled={stroll.journey.ticks_ago() == 0}
      on.click={stroll.set_playing(not @is_playing)}
    >
      <Icon name={if @is_playing { icons.pause } else { icons.play }}/>"Play slowly"
    </button>
    <label>
      // The page would otherwise keep Space from the switch.
      <input
        type="checkbox"
        role="switch"
        checked={stroll.journey.is_standing()}
        on.change={stroll.set_standing(checked)}
        on.keydown.space={event.stop_propagation()}
      />
      "Standing here"
    </label>
  </div>
}
