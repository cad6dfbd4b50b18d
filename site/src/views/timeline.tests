import test_tabs { BrowserTab, css, wait }
import ../helpers {
  ask_to_erase, come_back, dashboard_of, expect_shown_as_promised, first_run, hold, is_flower_ahead,
  open_town, pick_on_map, pixels, press_times, run_at, save_logbook, seconds_on, sprint_and_pause,
  talk_to_florist, text_of,
}

with test_tabs

const tower_tag = "[data-clock='Gate Tower'] :is(b, small)"
const marks = ".marks button"

test "the keys step a tenth of a second, or jump to either end, and she walks on from the present" {
  set_time_limit(120s)
  tab = sprint_and_pause()
  press_times(tab, "left", 32)
  expect text_of(tab, "#label") == "Replay, 3.2 s ago"
  expect dashboard_of(tab) == "6:00:02.4 | 83.3% | 6:00:02.9"
  expect text_of(tab, tower_tag) == "5:59:41.4 | ticking at 3.29×"
  expect text_of(tab, "#poster .caption").lower_ascii().ends_with("at 274 nm")
  tab.press("right")
  expect text_of(tab, "#label, #watch") == "Replay, 3.1 s ago | 6:00:02.5"
  tab.press("end")
  expect text_of(tab, "#label, #watch") == "Paused | 6:00:05.6"
  tab.press("home")
  expect dashboard_of(tab) == "6:00:00.0 | 0.0% | 6:00:00.0"
  expect text_of(tab, tower_tag) == "5:59:37.1 | light 22.8 s old"
  tab.click("Walk on")
  wait(1s)
  expect dashboard_of(tab) == "6:00:06.6 | 99.0% | 6:00:24.8"
  tab.press("p")
  expect text_of(tab, "#label, #watch") == "Paused | 6:00:06.6"
}

test "the buttons step too, and the timeline can be dragged" {
  tab = open_town()
  wait(1600ms)
  tab.click("Pause")
  for button in ["Forward 0.1 s", "Back 0.1 s", "Back 0.1 s", "Forward 0.1 s"] { tab.click(button) }
  expect text_of(tab, "#watch") == "6:00:01.9" and tab.value("Timeline") == "475"
  track = tab.bounding_box("Timeline")
  tab.finger_down("Timeline", track.width * 0.9, track.height / 2.0)
  tab.finger_move("Timeline", track.width * 0.525, track.height / 2.0)
  expect text_of(tab, "#watch") == "6:00:01.0"
}

test "an arrow that's held goes on stepping, unless it was down before the pause" {
  tab = open_town()
  tab.key_down("left")
  tab.click("Pause")
  tab.key_repeat("left")
  expect text_of(tab, "#label") == "Paused"
  tab.key_up("left")
  tab.key_down("left")
  tab.key_repeat("left")
  expect text_of(tab, "#label") == "Replay, 0.2 s ago"
}

fn all_that_shows(tab: BrowserTab) -> List<Text?> {
  [
    text_of(tab, "[data-clock], .dashboard, #poster"),
    tab.value("Pace"),
    tab.attribute("Look back", "aria-pressed"),
    tab.attribute(css("#you"), "transform"),
    "{tab.count(css(".destination"))}",
    pixels(tab).map(pixel => "{pixel.r} {pixel.g} {pixel.b}").join(", "),
  ]
}

test "a replay has the picture, the tags, the dashboard, the map and the card that she saw then" {
  set_time_limit(120s)
  tab = open_town(width: 1280, height: 800)
  var seen = List<List<Text?>>()
  for key in ["up", "up", "right", "b", "map", "space"] {
    if key == "map" { pick_on_map(tab, 0.0, 90.0) } else { hold(tab, key, 200ms) }
    wait(if key == "map" { 400ms } else { 200ms })
    seen.push(all_that_shows(tab))
    wait(200ms)
  }

  tab.press("p")
  for i, then in seen {
    tab.type("Timeline", "{200 + 150 * i}")
    wait(200ms)
    expect all_that_shows(tab) == then
  }
}

test "the timeline reaches back 120 seconds, and an erase or a reload empties it" {
  set_time_limit(480s)
  tab = open_town(width: 400, height: 400)
  wait(129_600ms)
  tab.press("p")
  tab.press("home")
  tab.press("left")
  expect text_of(tab, "#label, #watch") == "Replay, 120.0 s ago | 6:00:10.0"
  expect text_of(tab, tower_tag) == "5:59:47.1 | light 22.8 s old"
  ask_to_erase(tab, "Erase")
  expect text_of(tab, "#label, #watch") == "6:00:00.0"
  wait(2s)
  tab.press("p")
  expect text_of(tab, ".track small") == "6:00:00.0 | 6:00:02.0" and text_of(tab, marks) == ""
  tab.reload()
  tab.press("p")
  tab.press("left")
  expect text_of(tab, "#label, .track small") == "Paused | 6:00:00.0 | 6:00:00.0"
}

test "slow play runs at quarter speed as far as the present, where she stays paused" {
  set_time_limit(120s)
  tab = sprint_and_pause()
  press_times(tab, "left", 32)
  tab.click("Play slowly")
  wait(4s)
  expect dashboard_of(tab) == "6:00:03.4 | 94.6% | 6:00:05.3"
  expect tab.attribute("Play slowly", "aria-pressed") == "true"
  wait(10s)
  expect text_of(tab, "#label, #watch") == "Paused | 6:00:05.6"
  expect tab.attribute("Play slowly", "aria-pressed") == "false"
}

test "slow play stops when she presses it again, picks a moment or opens a dialog" {
  set_time_limit(120s)
  tab = open_town()
  tab.press("p")
  for (way, tenths) in [("again", 1), ("drag", 2), ("right", 2), ("home", 0), ("l", 1), ("?", 1)] {
    tab.press("home")
    tab.click("Play slowly")
    wait(400ms)
    match way {
      "again" => tab.click("Play slowly")
      "drag" => tab.type("Timeline", "50")
      else => tab.press(way)
    }

    if way is "l" | "?" { tab.press("escape") }
    wait(400ms)
    expect text_of(tab, "#watch") == "6:00:00.{tenths}"
  }
}

test "standing here changes the tags and the poster card, and leaves the dashboard hers" {
  set_time_limit(120s)
  tab = sprint_and_pause()
  press_times(tab, "left", 32)
  hers = text_of(tab, ".dashboard")
  tab.press("c")
  expect text_of(tab, "#label") == "Replay, 3.2 s ago, standing here"
  expect text_of(tab, tower_tag) == "5:59:41.4 | light 21.5 s old"
  expect text_of(tab, "#poster .caption").lower_ascii().ends_with("at 900 nm")
  expect text_of(tab, ".dashboard") == hers and text_of(tab, "#speed") == "83.3%"
  press_times(tab, "left", 8)
  expect text_of(tab, "#poster p, #watch") == "Too red to see. Walk toward it faster. | 6:00:01.6"
  expect tab.is_checked("Standing here")
  tab.press("c")
  expect text_of(tab, "#poster p") == "“WELCOME, WALKER!”"
  expect text_of(tab, "#poster .caption").lower_ascii().ends_with("at 441 nm")
}

test "standing here gives the sky its own color, and lasts only as long as the pause" {
  tab = open_town()
  at_rest = tab.color_at(css("#street"), 500.0, 5.0)
  hold(tab, "up", 2s)
  tab.press("c")
  tab.press("p")
  expect tab.color_at(css("#street"), 500.0, 5.0) != at_rest
  tab.press_in("Standing here", "space")
  wait(200ms)
  expect tab.color_at(css("#street"), 500.0, 5.0) == at_rest
  expect text_of(tab, "#label") == "Paused, standing here"
  press_times(tab, "p", 2)
  expect text_of(tab, "#label") == "Paused" and not tab.is_checked("Standing here")
}

test "a demonstration that she has studied goes on, and takes the times that the offer gave" {
  set_time_limit(120s)
  tab = open_town()
  talk_to_florist(tab)
  promise = text_of(tab, "#checked")
  tab.click("Show me the route")
  wait(3s)
  tab.press("p")
  press_times(tab, "left", 10)
  tab.press("c")
  tab.press("l")
  tab.click("Close the logbook")
  expect text_of(tab, "#label") == "Replay, 1.0 s ago, standing here"
  tab.press("p")
  wait(200ms)
  expect text_of(tab, tower_tag).contains("ticking at")
  wait(5s)
  expect_shown_as_promised(tab, promise)
}

test "a mark goes to the moment in its logbook entry, and a replay catches nothing" {
  set_time_limit(240s)
  tab = open_town()
  hold(tab, "up", 1200ms)
  tab.press("space")
  wait(5s)
  tab.press("p")
  expect text_of(tab, marks) == "The High Street poster | Blueshift | Clocks that disagree"
  expect tab.count(css(".track i")) == 3
  tab.click("Blueshift")
  expect dashboard_of(tab) == "6:00:01.0 | 34.5% | 6:00:01.0"
  tab.press("l")
  expect tab.texts(css("article small"))[0] == "At 34.5% of light speed, 6:00:01 town time"
  tab.click("Close the logbook")
  press_times(tab, "right", 6)
  expect text_of(tab, "#watch, #speed") == "6:00:01.6 | 61.6%"
  wait(10s)
  tab.click("Play slowly")
  wait(20s)
  expect text_of(tab, "#label") == "Paused"
  tab.click("Walk on")
  wait(400ms)
  expect text_of(tab, "#finds, #hint p") == "3/22 | Go faster than 55% of light speed."
  expect tab.count(css(".toast")) == 0
}

test "only this walk's finds have marks, until they're over 120 seconds old or she erases them" {
  set_time_limit(480s)
  tab = open_town(width: 400, height: 700)
  for is_erased in [true, false] {
    save_logbook(tab, [:effect(:old_light), :poster(:welcome)])
    hold(tab, "up", 600ms)
    tab.press("space")
    if not is_erased { wait(120s) }
    tab.press("p")
    expect text_of(tab, marks) == "Blueshift"
    if is_erased { ask_to_erase(tab, "Erase") } else { tab.press("p") }
    wait(200ms)
    tab.press("p")
    expect text_of(tab, "#label, {marks}") == "Paused"
    tab.press("p")
  }
}

test "a replay has the errand's card, the pin and the sight as they were" {
  set_time_limit(240s)
  tab = open_town()
  talk_to_florist(tab)
  tab.click("Take the errand")
  expect text_of(tab, "#watch") == "6:00:05.8"
  tab.key_down("up")
  wait(3s)
  under_way = text_of(tab, "#errand p, #errand b, #pin")
  expect under_way.starts_with("Hurry to the North End. Follow the green pin. | 3.0 s of 11 | ")
  wait(18s)
  expect is_flower_ahead(tab)
  tab.press("p")
  tab.type("Timeline", "{8_800 / 4}")
  expect text_of(tab, "#errand p, #errand b, #pin") == under_way and tab.is_visible(css("#pin"))

  tab.click(css(marks, text: "The moonflower"))
  expect tab.count(css("#errand .arrived")) == 1 and tab.count(css("#pin")) == 0
  arrival = tab.value("Timeline").to_int() else panic("the timeline has no value")
  tab.press("c")
  wait(200ms)
  expect not has_petals(tab)
  tab.type("Timeline", "{arrival - 1}")
  expect tab.count(css("#errand .under_way")) == 1

  tab.type("Timeline", "{5_700 / 4}")
  tab.press("e")
  expect tab.count(css("#errand, dialog")) == 0
  tab.click("Walk on")
  for _ in 0..6 {
    wait(1s)
    expect is_flower_ahead(tab) and has_petals(tab)
  }
}

test "a replay has each run's own deadline, and a new best only from when she set it" {
  set_time_limit(240s)
  tab = first_run()
  come_back(tab)
  set_off = (seconds_on(text_of(tab, "#watch")) * 250.0).round().to_int_clamped(0, 30_000)
  run_at(tab, "Beat it: 9 s", "21000")
  tab.press("p")
  card = "#errand strong, #errand .watch b"
  expect text_of(tab, card) == "A new best. | 8.4 s of 9"
  tab.type("Timeline", "{set_off + 3 * 250}")
  expect text_of(tab, card) == "3.0 s of 9"
  tab.click(css(marks, text: "The moonflower"))
  expect text_of(tab, card) == "9.2 s of 11" and tab.count(css("#errand .arrived")) == 1
  tab.press("end")
  expect text_of(tab, card) == "A new best. | 8.4 s of 9"
}

// Whether there's a petal anywhere up the middle of the wall ahead, for someone who's at rest.
fn has_petals(tab: BrowserTab) -> Bool {
  [250.0, 275.0, 300.0].any(y => tab.color_at(css("#street"), 500.0, y).b > 230)
}
