// Tells her that the logbook isn't being saved. It's a card, so that it can't cover anything.
pub view SaveWarning() {
  var is_dismissed = false

  if not @is_dismissed {
    <div id="unsaved" class="panel glass" role="alert">
      <p>"Your changes couldn't be saved on this device."</p>
      <button class="small" on.click={@is_dismissed = true}>"Dismiss"</button>
    </div>
  }
}
