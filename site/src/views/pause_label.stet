// Says that she's paused, where the hint would be.

pub view PauseLabel() {
  <p id="label" class="panel glass">"Paused"</p>
}
