// A stroll through a town where light is barely faster than a race walker.
import icons { Icon }
import widgets/dialog
import widgets/toasts
import widgets/tooltips
import ./commands
import ./input
import ./journal
import ./rules/logbook { Logbook }
import ./rules/offers { Offer }
import ./rules/outing { Outing }
import ./rules/posters
import ./rules/spotter { Spotter }
import ./stroll
import ./views/clock_chart { ClockChart }
import ./views/clock_tags { ClockTags }
import ./views/dashboard { Dashboard }
import ./views/errand_card { ErrandCard }
import ./views/goal_pin { GoalPin }
import ./views/help { Help }
import ./views/hint_card { HintCard }
import ./views/logbook_sheet { LogbookSheet }
import ./views/pause_label { PauseLabel }
import ./views/poster_card { PosterCard }
import ./views/save_warning { SaveWarning }
import ./views/street { Street }
import ./views/talk { Talk }
import ./views/timeline { Timeline }
import ./views/town_map { MapSheet, TownMap }

// Only a frame moves the world on, so no button or key can pass time behind a dialog.
claim never uses Outing.tick except [stroll.advance]
claim never uses stroll.advance except [street.animate]

// Nothing is caught, read or earned while she's paused, and `talk` claims the same of an offer.
claim before Spotter.look(_, _, _, _) { stroll.is_walking returned true }
claim before Logbook.add(_, _) { stroll.is_walking returned true }
claim never uses Offer.find except [stroll.talk]

// The visit is started over only once she has agreed, and the logbook is erased only with it.
claim before stroll.start_over() { dialog.confirm returned true }
claim never uses journal.erase except [stroll.start_over]

// The logbook gets a sight only when a run has earned it.
claim before Logbook.add(_, entry) {
  if entry.find is :sight(errand) { Outing.sight_earned returned some(errand) }
}

// It gets a poster only when she could read it, from the pose that's entered.
claim before Logbook.add(_, entry) {
  if entry.find is :poster(poster) {
    any posters.being_read(lens) returned read { read == poster and lens.eye.pose == entry.pose }
  }
}

// It gets an effect only when that has just been caught.
claim before Logbook.add(_, entry) {
  if entry.find is :effect(effect) { Spotter.look returned some(effect) }
}

view Page() {
  <main
    class="dark"
    class.paused={stroll.is_paused}
    on.keydown={
      if stroll.overlay is not none { return }
      input.press_key(event)
      commands.press_key(event)
    }
    on.keyup={input.release_key(event)}
  >
    <Street/>
    <ClockTags/>
    <div class="panels">
      <TopBar/>
      <div class="cards">
        if stroll.is_paused { <PauseLabel/> } else if stroll.shown.run is none { <HintCard/> }
        <ErrandCard/>
        if journal.is_unsaved { <SaveWarning/> }
        if not stroll.shown.is_on_errand() { <PosterCard/> }
      </div>
      <TownMap/>
      if stroll.is_paused { <ClockChart/> }
      <div class="controls">
        if stroll.is_paused { <Timeline/> }
        <Dashboard/>
      </div>
    </div>
    if stroll.shown.run?.next_stop() is some(stop) { <GoalPin stop={stop}/> }
    match stroll.overlay {
      some(:talk(errand, offer)) => <Talk errand={errand} offer={offer}/>
      some(:logbook) => <LogbookSheet/>
      some(:help) => <Help/>
      some(:map) => <MapSheet/>
      none => {}
    }
    <dialog.ConfirmDialog/>
    <toasts.ToastList class.hushed={stroll.overlay is not none or stroll.is_paused}/>
    // A tooltip would take the Escape that's meant to end a pause.
    if not stroll.is_paused { <tooltips.Tooltips/> }
  </main>
}

view TopBar() {
  <header>
    <h1>"Walking Near Light Speed"</h1>
    <button
      class={if stroll.is_paused { "primary" } else { "glass" }}
      data-tip="P"
      on.click={stroll.pause_or_walk_on()}
    >
      if stroll.is_paused {
        <Icon name={icons.footprints}/>"Walk on"
      } else {
        <Icon name={icons.pause}/><span class="word">"Pause"</span>
      }
    </button>
    <button class="glass" data-tip="L" on.click={stroll.open(:logbook)}>
      <Icon name={icons.book_open}/>
      <span class="word">"Logbook "</span>
      <b id="finds">"{journal.book.entries.size}/{logbook.capacity}"</b>
    </button>
    <button class="glass icon" aria-label="Help" on.click={stroll.open(:help)}>
      <Icon name={icons.circle_help}/>
    </button>
  </header>
}
