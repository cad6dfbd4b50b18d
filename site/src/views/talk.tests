import test_tabs { BrowserTab, css }
import ../helpers {
  ask_to_erase, come_back, first_run, open_town, pick_on_map, run_at, talk_to_florist, text_of,
  wait_for_the_end, walk_by_map,
}

with test_tabs

const usual_buttons = "Not now | Show me the route | Take the errand"

// The offer's best, if it gives one, and its buttons.
fn choices(tab: BrowserTab) -> Text { text_of(tab, "#best, dialog button") }

test "the offer gives her best once she has arrived" {
  set_time_limit(240s)
  tab = open_town()
  talk_to_florist(tab)
  expect choices(tab) == usual_buttons
  run_at(tab, "Take the errand", "19500")
  expect text_of(tab, "#errand b") == "9.2 s of 11 | 27.3 s of 32"
  come_back(tab)
  expect text_of(tab, "#best") == "Your best is 9.2 s on your watch."
}

test "a slower run and a demonstration keep the usual deadlines, and leave her best alone" {
  set_time_limit(240s)
  tab = first_run()
  come_back(tab)
  run_at(tab, "Take the errand", "18400")
  expect text_of(tab, "#errand .watch b") == "10.0 s of 11"
  come_back(tab)
  tab.click("Show me the route")
  wait_for_the_end(tab)
  expect text_of(tab, "#errand .watch b") == "6.5 s of 11"
  come_back(tab)
  expect text_of(tab, "#best") == "Your best is 9.2 s on your watch."
}

fn talk_to_carver(tab: BrowserTab) {
  walk_by_map(tab, 43.0, 4.0)
  tab.click("Talk to the ice carver")
}

test "each errand has its own best, the map counts, and a reload or an erase forgets them" {
  set_time_limit(480s)
  is_erased = each(false, true)
  tab = first_run()
  come_back(tab)
  tab.click("Not now")
  talk_to_carver(tab)
  expect choices(tab) == usual_buttons
  tab.click("Take the errand")
  pick_on_map(tab, 26.0, 75.0)
  wait_for_the_end(tab)
  expect tab.count(css("#errand .arrived")) == 1
  time = text_of(tab, "#errand .watch b").replace(" of 11", "")
  talk_to_carver(tab)
  expect text_of(tab, "#best") == "Your best is {time} on your watch." and time != "9.2 s"
  tab.click("Not now")

  if is_erased { ask_to_erase(tab, "Erase") } else { tab.reload() }
  talk_to_florist(tab)
  expect choices(tab) == usual_buttons
  tab.click("Not now")
  talk_to_carver(tab)
  expect choices(tab) == usual_buttons
}
