import test_tabs { BrowserTab, css, wait }
import ../helpers {
  ask_to_erase, dashboard_of, hold, open_town, pick_on_map, pixels, press_times, sprint_and_pause,
  text_of,
}

with test_tabs

const tower_tag = "[data-clock='Gate Tower'] :is(b, small)"

test "the keys step a tenth of a second, or jump to either end, and she walks on from the present" {
  set_time_limit(120s)
  tab = sprint_and_pause()
  press_times(tab, "left", 32)
  expect text_of(tab, "#label") == "Replay, 3.2 s ago"
  expect dashboard_of(tab) == "6:00:02.4 | 83.3% | 6:00:02.9"
  expect text_of(tab, tower_tag) == "5:59:41.4 | ticking at 3.29×"
  expect text_of(tab, "#poster .caption").lower_ascii().ends_with("at 274 nm")
  tab.press("right")
  expect text_of(tab, "#label, #watch") == "Replay, 3.1 s ago | 6:00:02.5"
  tab.press("end")
  expect text_of(tab, "#label, #watch") == "Paused | 6:00:05.6"
  tab.press("home")
  expect dashboard_of(tab) == "6:00:00.0 | 0.0% | 6:00:00.0"
  expect text_of(tab, tower_tag) == "5:59:37.1 | light 22.8 s old"
  tab.click("Walk on")
  wait(1s)
  expect dashboard_of(tab) == "6:00:06.6 | 99.0% | 6:00:24.8"
  tab.press("p")
  expect text_of(tab, "#label, #watch") == "Paused | 6:00:06.6"
}

test "the buttons step too, and the timeline can be dragged" {
  tab = open_town()
  wait(1600ms)
  tab.click("Pause")
  for button in ["Forward 0.1 s", "Back 0.1 s", "Back 0.1 s", "Forward 0.1 s"] { tab.click(button) }
  expect text_of(tab, "#watch") == "6:00:01.9" and tab.value("Timeline") == "475"
  track = tab.bounding_box("Timeline")
  tab.finger_down("Timeline", track.width * 0.9, track.height / 2.0)
  tab.finger_move("Timeline", track.width * 0.525, track.height / 2.0)
  expect text_of(tab, "#watch") == "6:00:01.0"
}

test "an arrow that's held goes on stepping, unless it was down before the pause" {
  tab = open_town()
  tab.key_down("left")
  tab.click("Pause")
  tab.key_repeat("left")
  expect text_of(tab, "#label") == "Paused"
  tab.key_up("left")
  tab.key_down("left")
  tab.key_repeat("left")
  expect text_of(tab, "#label") == "Replay, 0.2 s ago"
}

fn all_that_shows(tab: BrowserTab) -> List<Text?> {
  [
    text_of(tab, "[data-clock], .dashboard, #poster"),
    tab.value("Pace"),
    tab.attribute("Look back", "aria-pressed"),
    tab.attribute(css("#you"), "transform"),
    "{tab.count(css(".destination"))}",
    pixels(tab).map(pixel => "{pixel.r} {pixel.g} {pixel.b}").join(", "),
  ]
}

test "a replay has the picture, the tags, the dashboard, the map and the card that she saw then" {
  set_time_limit(120s)
  tab = open_town()
  var seen = List<List<Text?>>()
  for key in ["up", "up", "right", "b", "map", "space"] {
    if key == "map" { pick_on_map(tab, 0.0, 90.0) } else { hold(tab, key, 200ms) }
    wait(if key == "map" { 400ms } else { 200ms })
    seen.push(all_that_shows(tab))
    wait(200ms)
  }

  tab.press("p")
  for i, then in seen {
    tab.type("Timeline", "{200 + 150 * i}")
    wait(200ms)
    expect all_that_shows(tab) == then
  }
}

test "the timeline reaches back 120 seconds, and an erase or a reload empties it" {
  set_time_limit(480s)
  tab = open_town(width: 400, height: 400)
  wait(129_600ms)
  tab.press("p")
  tab.press("home")
  tab.press("left")
  expect text_of(tab, "#label, #watch") == "Replay, 120.0 s ago | 6:00:10.0"
  expect text_of(tab, tower_tag) == "5:59:47.1 | light 22.8 s old"
  ask_to_erase(tab, "Erase")
  expect text_of(tab, "#label, #watch") == "6:00:00.0"
  wait(2s)
  tab.press("p")
  expect text_of(tab, ".track small") == "6:00:00.0 | 6:00:02.0"
  tab.reload()
  tab.press("p")
  tab.press("left")
  expect text_of(tab, "#label, .track small") == "Paused | 6:00:00.0 | 6:00:00.0"
}

test "slow play runs at quarter speed as far as the present, where she stays paused" {
  set_time_limit(120s)
  tab = sprint_and_pause()
  press_times(tab, "left", 32)
  tab.click("Play slowly")
  wait(4s)
  expect dashboard_of(tab) == "6:00:03.4 | 94.6% | 6:00:05.3"
  expect tab.attribute("Play slowly", "aria-pressed") == "true"
  wait(10s)
  expect text_of(tab, "#label, #watch") == "Paused | 6:00:05.6"
  expect tab.attribute("Play slowly", "aria-pressed") == "false"
}

test "slow play stops when she presses it again, picks a moment or opens a dialog" {
  set_time_limit(120s)
  tab = open_town()
  tab.press("p")
  for (way, tenths) in [("again", 1), ("drag", 2), ("right", 2), ("home", 0), ("l", 1), ("?", 1)] {
    tab.press("home")
    tab.click("Play slowly")
    wait(400ms)
    match way {
      "again" => tab.click("Play slowly")
      "drag" => tab.type("Timeline", "50")
      else => tab.press(way)
    }

    if way is "l" | "?" { tab.press("escape") }
    wait(400ms)
    expect text_of(tab, "#watch") == "6:00:00.{tenths}"
  }
}
