import test_tabs { BrowserTab, becomes_true, css, wait }
import ../helpers { ask_to_erase, hold, open_town, save_logbook, text_of }
import ../rules/effects { Effect }
import ../rules/logbook { Find }

with test_tabs

test "the welcome gives way to a hint once she has caught something" {
  tab = open_town()
  expect tab.has_text(css("#hint"), "four meters a second")
  tab.type("Pace", "5000")
  wait(1s)
  expect text_of(tab, "#hint p") == "Go faster than 55% of light speed."

  // Doing as it says catches that effect, and brings up the next.
  tab.type("Pace", "6400")
  wait(3s)
  expect text_of(tab, "#hint p") == "Head for a clock at 75% of light speed or more."
}

test "on a first sprint, the hint doesn't ask for a speed that she already has" {
  tab = open_town()
  tab.key_down("up")
  wait(800ms)
  expect text_of(tab, "#hint p, #speed") == "Go faster than 55% of light speed. | 44.6%"
  wait(1200ms)
  expect text_of(tab, "#hint p, #speed") == "That's it. Keep it up. | 83.3%"
  wait(3200ms)
  expect text_of(tab, "#hint p, #speed") == "That's it. Keep it up. | 99.0%"
  wait(2s)
  expect text_of(tab, "#hint p") == "Stop where you can see a near clock and a far one."
}

test "the hint comes back if its effect stops showing before its turn" {
  tab = open_town(width: 1280, height: 800)
  hold(tab, "up", 1200ms)
  expect text_of(tab, "#hint p, #speed") == "That's it. Keep it up. | 61.6%"
  tab.press("space")
  wait(1s)
  expect text_of(tab, "#hint p") == "Go faster than 55% of light speed."
  wait(1s)
  expect tab.count(css(".toast"), showing: "Blueshift") == 1
  expect tab.count(css(".toast"), showing: "The crowded view") == 0
}

fn follow_hint(tab: BrowserTab, effect: Effect) {
  if effect.lookout() is not none {
    tab.click("Walk me there")
    return
  }

  if effect is :redshift | :crawling_clock { tab.press("b") }
  tab.type("Pace", "26500")
}

test "whatever the effect, the card asks for it until she's doing what catches it, and no longer" {
  set_time_limit(240s)
  effect = Effect.all[each(0..Effect.all.size)]
  others = Effect.all.filter(other => other != effect).map(other => Find.effect(other))
  tab = open_town()
  save_logbook(tab, others)
  expect text_of(tab, "#hint p") == explain(effect).hint
  follow_hint(tab, effect)
  expect becomes_true(60s, () => tab.has_text(css("#hint"), "You've caught every effect."))

  // That catch shows that she's doing it right. Once it's taken back, she only has to wait.
  save_logbook(tab, others)
  expect text_of(tab, "#hint p") == "That's it. Keep it up."
  expect tab.count(css("#hint button")) == 0
}

const bad_news = "Your saved logbook couldn't be read, so this is a new one."

// Reloads with a saved logbook that would be sound but for an effect's name, and returns its text.
fn reload_with_dragon(tab: BrowserTab) -> Text {
  save_logbook(tab, [:effect(:redshift), :effect(:blueshift)])
  text = (tab.stored(:local, "logbook") else panic("it wasn't saved")).replace("redshift", "dragon")
  tab.store(:local, "logbook", text)
  tab.reload()
  text
}

test "she's told that her saved logbook couldn't be read, until her first find" {
  tab = open_town()
  damaged = reload_with_dragon(tab)
  expect text_of(tab, "#finds") == "0/22"
  expect tab.has_text(css("#hint"), "four meters a second") and tab.is_visible(bad_news)
  hold(tab, "up", 800ms)
  expect tab.count(css(".toast"), showing: "Blueshift") == 1 and not tab.is_visible(bad_news)
  tab.reload()
  expect text_of(tab, "#hint p") == "Go faster than 55% of light speed."
  expect tab.stored(:local, "logbook.unread") == damaged
}

test "she isn't told so if nothing was saved, or a logbook that's empty and sound" {
  tab = open_town()
  expect tab.has_text(css("#hint"), "four meters a second") and not tab.is_visible(bad_news)
  save_logbook(tab, [])
  tab.reload()
  expect tab.has_text(css("#hint"), "four meters a second") and not tab.is_visible(bad_news)
}

test "she isn't told so after an erase, even with no room to save" {
  is_full = each(false, true)
  tab = open_town()
  _ = reload_with_dragon(tab)
  tab.set_storage_full(is_full)
  hold(tab, "up", 800ms)
  ask_to_erase(tab, "Erase")
  expect tab.has_text(css("#hint"), "four meters a second") and not tab.is_visible(bad_news)
}

test "an erase before her first find ends that news too, and sets the old text aside" {
  tab = open_town()
  damaged = reload_with_dragon(tab)
  ask_to_erase(tab, "Erase")
  expect not tab.is_visible(bad_news)
  tab.reload()
  expect not tab.is_visible(bad_news) and tab.stored(:local, "logbook.unread") == damaged
}
