import test_tabs { css, in_row, wait }
import ./helpers {
  ask_to_erase, dashboard_of, hold, open_town, pick_on_map, sprint_and_pause, talk_to_florist,
  text_of,
}

with test_tabs

test "a pause holds both clocks, no control moves her, and she walks on as she was" {
  set_time_limit(120s)
  tab = sprint_and_pause()
  expect text_of(tab, "#label") == "Paused" and not tab.is_visible(css("#hint"))
  expect dashboard_of(tab) == "6:00:05.6 | 99.0% | 6:00:17.7"
  expect ["Stop", "Look back", "Pace"].all(control => tab.is_disabled(control))
  before = tab.screen()
  wait(10s)
  for key in ["down", "space", "b", "right"] { hold(tab, key, 200ms) }
  pick_on_map(tab, 44.0, 90.0)
  wait(200ms)
  expect tab.screen() == before
  tab.click("Walk on")
  wait(1s)
  expect dashboard_of(tab) == "6:00:06.6 | 99.0% | 6:00:24.8"
  expect tab.attribute("Look back", "aria-pressed") == "false"
  expect tab.count(css("#label, .destination")) == 0 and tab.is_visible(css("#hint"))
}

test "after a click on Pause, P and Escape each walk on at the first press, and Space doesn't" {
  key = each("p", "escape")
  tab = open_town()
  tab.click("Pause")
  tab.press("space")
  wait(1s)
  tab.press(key)
  wait(1s)
  expect text_of(tab, "#watch") == "6:00:01.4"
}

test "no key or drag from before or during a pause steers her after it" {
  tab = open_town()
  tab.key_down("up")
  wait(1s)
  tab.press("p")
  tab.key_down("right")
  tab.finger_down(css("#street"), 500.0, 200.0)
  tab.finger_move(css("#street"), 600.0, 200.0)
  tab.press("p")
  tab.key_repeat("right")
  wait(1s)
  expect text_of(tab, "#speed") == "53.7%"
  expect tab.attribute(css("#you"), "transform")?.ends_with("rotate(0)") == true
}

test "nothing is caught in a pause, and the wait between catches goes on after it" {
  tab = open_town()

  // The blueshift is caught at 1.0 s on her watch, so the next catch is due at 3.0 s.
  hold(tab, "up", 1200ms)
  tab.press("p")

  // The poster can be read from here, and another tab takes it out of the logbook.
  helpers.save_logbook(tab, [:effect(:blueshift)])
  wait(3s)
  expect text_of(tab, "#finds") == "1/22"
  tab.press("p")
  wait(1200ms)
  expect text_of(tab, "#finds") == "2/22"
  wait(200ms)
  expect text_of(tab, "#finds") == "3/22"
}

test "she can't talk in a pause, or give up an errand" {
  set_time_limit(120s)
  tab = open_town()
  talk_to_florist(tab)
  tab.click("Not now")
  tab.press("p")
  tab.press("e")
  expect tab.count(css("dialog")) == 0 and not tab.is_visible("Talk to the florist")
  tab.press("p")
  tab.press("e")
  tab.click("Take the errand")
  tab.press("p")
  expect tab.is_disabled("Give up")
}

test "a dialog closes back to the pause, but a Walk me button or an erase ends it" {
  set_time_limit(120s)
  tab = open_town()
  tab.press("p")
  for key in ["l", "?"] {
    tab.press(key)
    expect tab.count(css("dialog")) == 1
    tab.press("escape")
    expect tab.count(css("dialog")) == 0 and text_of(tab, "#label") == "Paused"
  }

  ask_to_erase(tab, "Cancel")
  expect text_of(tab, "#label") == "Paused"
  tab.click(in_row("The wave of lanterns", "Walk me there"))
  wait(1s)
  expect text_of(tab, "#label, #watch, #speed") == "6:00:01.4 | 53.7%"
  tab.press("p")
  ask_to_erase(tab, "Erase")
  wait(1s)
  expect text_of(tab, "#label, #watch, #speed") == "6:00:01.0 | 0.0%"
}
