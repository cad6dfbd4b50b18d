// Her watch, her speed and the town's time, along the bottom of the window.
import icons { Icon }
import ../rules/dial { Dial, in_seconds }
import ../rules/eye { Eye }
import ../rules/walker { top_pace }
import ../stroll

pub view Dashboard() {
  live visitor = stroll.shown.walker

  <section class="dashboard glass" class.held={stroll.is_paused} aria-label="Dashboard">
    <div class="time watch">
      <span class="caption">"Your watch"</span>
      <b id="watch">{Dial(@visitor.watch).to_the_tenth()}</b>
      <small id="lag">"{in_seconds(@visitor.town_time - @visitor.watch)} behind"</small>
    </div>
    <Speed/>
    <div class="time town">
      <span class="caption">"Town time, here"</span>
      <b id="town-time">{Dial(@visitor.town_time).to_the_tenth()}</b>
      <small id="gamma">"{Eye(stroll.shown.pose).gamma.to_fixed(2)}× your watch"</small>
    </div>
  </section>
}

view Speed() {
  live speed = stroll.shown.walker.stride.as_percent()

  <div class="speed">
    <button
      class="small"
      data-tip="Space"
      disabled={stroll.is_paused}
      on.click={stroll.set_pace(0)}
    >
      <Icon name={icons.hand}/>"Stop"
    </button>
    <p><b id="speed">{@speed}</b><span class="caption">"of light speed"</span></p>
    <button
      class="small"
      data-tip="B"
      aria-pressed={stroll.shown.is_looking_back}
      disabled={stroll.is_paused}
      on.click={stroll.turn_head()}
    >
      <Icon name={icons.undo_2}/>"Look back"
    </button>
    <input
      type="range"
      aria-label="Pace"
      aria-valuetext="{@speed} of light speed"
      min="0"
      max={top_pace}
      value={stroll.shown.pace}
      disabled={stroll.is_paused}
      on.input={stroll.set_pace(value)}
    />
  </div>
}
