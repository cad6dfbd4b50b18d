// The logbook, with a picture and an explanation of each thing that she has found.
import icons { Icon }
import widgets/dialog
import widgets/tabs
import ../journal
import ../rules/dial { Dial }
import ../rules/effects { Effect }
import ../rules/errands { Errand }
import ../rules/eye { Pose }
import ../rules/logbook { Find }
import ../rules/posters { Poster }
import ../stroll
import ./explanations { explain }
import ./photo { Photo, SightPhoto }
import ./stories { story_of }

table Chapter | title: Str {
  effects     | "Effects"
  posters     | "Posters"
  sights      | "Sights"
}

fn tally(chapter: Chapter) -> Text {
  finds: List<Find> = match chapter {
    :effects => Effect.all.map(effect => Find.effect(effect))
    :posters => Poster.all.map(poster => Find.poster(poster))
    :sights => Errand.all.map(errand => Find.sight(errand))
  }

  "{chapter.title} {finds.count(find => journal.book.has(find))}/{finds.size}"
}

action ask_to_erase() {
  skip if running

  if await dialog.confirm(
    "Erase your logbook and start over?",
    accept: "Erase",
    is_destructive: true,
  ) {
    stroll.start_over()
  }
}

pub view LogbookSheet() {
  var chapter = Chapter.effects

  <dialog.Dialog class="logbook" aria-label="Logbook" on.close={stroll.close()}>
    <header>
      <h2>"Logbook"</h2>
      <button class="ghost icon" aria-label="Close the logbook" on.click={stroll.close()}>
        <Icon name={icons.x}/>
      </button>
    </header>
    <tabs.Tabs
      id="chapters"
      aria-label="Chapters"
      items={Chapter.all}
      selected={@chapter}
      on.select={@chapter = value}
    >
      view label(each_chapter) { {tally(each_chapter)} }
    </tabs.Tabs>
    <tabs.Panel id="chapters" class="pages">
      match @chapter {
        :effects => {
          <p class="preface">
            "Effects are caught one at a time, two seconds apart, so a short dash may miss some."
          </p>
          for effect in Effect.all { <EffectPage effect={effect}/> }
        }
        :posters => for poster in Poster.all { <PosterPage poster={poster}/> }
        :sights => for errand in Errand.all { <SightPage errand={errand}/> }
      }
    </tabs.Panel>
    <footer>
      <button class="ghost small" on.click={ask_to_erase()}>"Erase the logbook"</button>
    </footer>
  </dialog.Dialog>
}

view EffectPage(effect: Effect) {
  live words = explain(effect)

  <article>
    if journal.book.entry(:effect(effect)) is some(entry) {
      <Photo pose={entry.pose} label={@words.gist}/>
      <h3>{@words.title}</h3>
      <Stamp pose={entry.pose}/>
      <p>{@words.why}</p>
    } else {
      <Blank/>
      <h3>{@words.title}</h3>
      <p class="hint">{@words.hint}</p>
      if effect.lookout() is some((spot, target)) {
        <button class="small" on.click={stroll.visit(spot, target)}>"Walk me there"</button>
      }
    }
  </article>
}

view PosterPage(poster: Poster) {
  live speeds = "{poster.speeds().0}% to {poster.speeds().1}% of light speed"

  <article>
    if journal.book.entry(:poster(poster)) is some(entry) {
      <div class="frame poster">{poster.top_line}" "<br/>{poster.bottom_line}</div>
      <h3>"The {poster.place} poster"</h3>
      <Stamp pose={entry.pose}/>
      <p>
        "Its ink glows at {poster.ink.to_fixed(0)} nm, and eyes see only from 400 to 700. "
        if poster.is_infrared() { "Walking toward it squeezes" } else { "Walking away stretches" }
        " its waves into that range at {@speeds}."
      </p>
    } else {
      <Blank/>
      <h3>"The {poster.place} poster"</h3>
      <p class="hint">
        if poster.is_infrared() { "Walk toward it" } else { "Pass under it and look back," }
        " at {@speeds}."
      </p>
      <button class="small" on.click={stroll.visit(poster.run_up(), poster.center())}>
        "Walk me there"
      </button>
    }
  </article>
}

view SightPage(errand: Errand) {
  live story = story_of(errand)

  <article>
    if journal.book.has(:sight(errand)) {
      <SightPhoto errand={errand} label={@story.title}/>
      <h3>{@story.title}</h3>
      <p>
        "You had {errand.town_deadline} seconds of town time, and only {errand.watch_deadline} of your own. By hurrying, you made your own go further."
      </p>
    } else {
      <Blank/>
      <h3>{@story.title}</h3>
      <p class="hint">"Ask {@story.giver} about it."</p>
    }
    <button class="small" on.click={stroll.visit_giver(errand)}>"Walk me to {@story.giver}"</button>
  </article>
}

view Stamp(pose: Pose) {
  <small>
    "At {pose.stride.as_percent()} of light speed, {Dial(pose.town_time).to_the_second()} town time"
  </small>
}

view Blank() {
  <div class="frame blank">"Not found yet"</div>
}
