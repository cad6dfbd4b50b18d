import test_tabs { BrowserTab, becomes_true, css }
import ../helpers { open_town, save_logbook, text_of }
import ../rules/effects { Effect }
import ../rules/logbook { Find }

with test_tabs

fn follow_hint(tab: BrowserTab, effect: Effect) {
  if effect.lookout() is not none {
    tab.click("Walk me there")
    return
  }

  if effect is :redshift | :crawling_clock { tab.press("b") }
  tab.type("Pace", "26500")
}

test "whatever the effect, the card asks for it until she's doing what catches it, and no longer" {
  set_time_limit(240s)
  effect = Effect.all[each(0..Effect.all.size)]
  others = Effect.all.filter(other => other != effect).map(other => Find.effect(other))
  tab = open_town()
  save_logbook(tab, others)
  expect text_of(tab, "#hint p") == explain(effect).hint
  follow_hint(tab, effect)
  expect becomes_true(60s, () => tab.has_text(css("#hint"), "You've caught every effect."))

  // That catch shows that she's doing it right. Once it's taken back, she only has to wait.
  save_logbook(tab, others)
  expect text_of(tab, "#hint p") == "That's it. Keep it up."
  expect tab.count(css("#hint button")) == 0
}
