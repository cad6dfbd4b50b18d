import test_tabs { BrowserTab, css, wait }
import ../helpers {
  ask_to_erase, come_back, first_run, hold, is_flower_ahead, open_town, pick_on_map, run_at,
  talk_to_florist, text_of, wait_for_the_end, walk_by_map,
}
import ../rules/offers { beside_giver }
import ../rules/walker { Controls }

with test_tabs

const usual_buttons = "Not now | Show me the route | Take the errand"

// What the offer says of her best, and its buttons.
fn choices(tab: BrowserTab) -> Text { text_of(tab, "#best, #unbeatable, dialog button") }

fn is_new_best(tab: BrowserTab) -> Bool { tab.is_visible("A new best.") }

fn choices_with(best: Str, button: Str) -> Text {
  "Your best is {best} on your watch. | Not now | Show me the route | {button} | Take the errand"
}

test "once she has arrived, the offer gives her best and a button to beat it" {
  set_time_limit(240s)
  tab = open_town()
  talk_to_florist(tab)
  expect choices(tab) == usual_buttons
  run_at(tab, "Take the errand", "19500")
  expect text_of(tab, "#errand b") == "9.2 s of 11 | 27.3 s of 32"
  expect text_of(tab, "#errand button") == "Close | Back to the start" and not is_new_best(tab)
  come_back(tab)
  expect choices(tab) == choices_with("9.2 s", "Beat it: 9 s")
  expect text_of(tab, "dialog dd b") == "11 s | 32 s" and tab.is_focused("Take the errand")
}

// The flower is grown until the light of a new beginning reaches her, and then it's a bud.
fn sees_flower_begin(tab: BrowserTab) -> Bool {
  var was_gone = false
  for _ in 0..16 {
    wait(1s)
    if not is_flower_ahead(tab) { was_gone = true }
  }

  expect is_flower_ahead(tab)
  was_gone
}

test "she can beat her best a second at a time, for as long as there's a checked route" {
  set_time_limit(480s)
  tab = first_run()
  come_back(tab)
  run_at(tab, "Beat it: 9 s", "21000")
  expect text_of(tab, "#errand b") == "8.4 s of 9 | 27.1 s of 32" and is_new_best(tab)
  expect sees_flower_begin(tab)
  tab.press("l")
  expect tab.is_visible("Sights 1/4")
  tab.click("Close the logbook")
  come_back(tab)
  run_at(tab, "Beat it: 8 s", "23000")
  expect text_of(tab, "#errand b") == "7.5 s of 8 | 26.9 s of 32" and is_new_best(tab)
  come_back(tab)
  run_at(tab, "Beat it: 7 s", "26500")
  expect text_of(tab, "#errand .watch b") == "6.5 s of 7"
  come_back(tab)
  expect choices(tab)
    == "Your best is 6.5 s on your watch. | No route of 6 s was found from here. | {usual_buttons}"
}

test "a run that misses the deadline on the button is lost, and leaves her best alone" {
  set_time_limit(240s)
  tab = first_run()
  come_back(tab)
  run_at(tab, "Beat it: 9 s", "19500")
  expect text_of(tab, "#errand .late_by_watch, #errand .watch b")
    == "Too late: the bud opens in your hand. More speed would have spared your watch. | over 9 s"
  pick_on_map(tab, 0.0, 159.0)
  wait(2s)
  expect not sees_flower_begin(tab)
  come_back(tab)
  expect choices(tab) == choices_with("9.2 s", "Beat it: 9 s")
}

test "a best of exactly nine seconds has to be beaten in eight" {
  set_time_limit(240s)
  tab = first_run(pace: "19950")
  come_back(tab)
  expect choices(tab) == choices_with("9.0 s", "Beat it: 8 s")
}

test "a slower run and a demonstration keep the usual deadlines, and leave her best alone" {
  set_time_limit(240s)
  tab = first_run()
  come_back(tab)
  run_at(tab, "Take the errand", "18400")
  expect text_of(tab, "#errand .watch b") == "10.0 s of 11" and not is_new_best(tab)
  come_back(tab)
  tab.click("Show me the route")
  wait_for_the_end(tab)
  expect text_of(tab, "#errand .watch b") == "6.5 s of 11" and not is_new_best(tab)
  come_back(tab)
  expect choices(tab) == choices_with("9.2 s", "Beat it: 9 s")
}

fn talk_to_carver(tab: BrowserTab) {
  walk_by_map(tab, 43.0, 4.0)
  tab.click("Talk to the ice carver")
}

test "each errand has its own best, the map counts, and a reload or an erase forgets them" {
  set_time_limit(480s)
  is_erased = each(false, true)
  tab = first_run()
  come_back(tab)
  tab.click("Not now")
  talk_to_carver(tab)
  expect choices(tab) == usual_buttons
  tab.click("Take the errand")
  pick_on_map(tab, 26.0, 75.0)
  wait_for_the_end(tab)
  expect tab.count(css("#errand .arrived")) == 1
  time = text_of(tab, "#errand .watch b").replace(" of 11", "")
  talk_to_carver(tab)
  expect text_of(tab, "#best") == "Your best is {time} on your watch." and time != "9.2 s"
  tab.click("Not now")

  if is_erased { ask_to_erase(tab, "Erase") } else { tab.reload() }
  talk_to_florist(tab)
  expect choices(tab) == usual_buttons
  tab.click("Not now")
  talk_to_carver(tab)
  expect choices(tab) == usual_buttons
}

test "a route that misses her deadline by under a tenth takes just over that second" {
  set_time_limit(240s)
  tab = first_run(pace: "23000")
  come_back(tab)
  expect text_of(tab, "#checked").contains("takes 6.5 s on your watch")
  expect choices(tab) == choices_with("7.5 s", "Beat it: 7 s")
  tab.click("Not now")
  hold(tab, "right", 1600ms)
  tab.click("Talk to the florist")
  expect text_of(tab, "#checked")
    == "It can be done. A route from where you stand takes just over 7 s on your watch, and 27.3 s in town."
  expect choices(tab)
    == "Your best is 7.5 s on your watch. | No route of 7 s was found from here. | {usual_buttons}"
}

test "whichever way she faces, the route reads as fast enough just when she's offered Beat it" {
  set_time_limit(240s)
  errand = each(Errand.moonflower, :ice, :taper, :twin)
  var visitor = beside_giver(errand)
  for _ in 0..36 {
    for _ in 0..10 { visitor.step(Controls { turn: 1_000 }) }
    offer = Offer.find(errand, visitor) else panic("it wasn't offered")
    time = offer.rehearsal().watch_taken()
    expect route_time(time, none) == in_seconds(time)
    for seconds in time / million - 1..=time / million + 1 {
      best = seconds * million + 1
      words = route_time(time, best)
      is_over = words == "just over {seconds} s"
      reads_in_time = words.replace(" s", "").to_float() is some(read) and read <= F64(seconds)
      expect reads_in_time == (offer.to_beat(best) is not none)
      expect if is_over { in_seconds(time) == "{seconds}.0 s" } else { words == in_seconds(time) }
    }
  }
}
