// Says which moment a pause is showing, where the hint would be.
import ../rules/dial { in_seconds }
import ../rules/spacetime { tick }
import ../stroll

pub view PauseLabel() {
  live ago = stroll.journey.ticks_ago() * tick

  <p id="label" class="panel glass">
    if @ago == 0 { "Paused" } else { "Replay, {in_seconds(@ago)} ago" }
    if stroll.journey.is_standing() { ", standing here" }
  </p>
}
