import test_tabs { BrowserTab, becomes_true, css, wait }
import ./helpers {
  ask_to_erase, come_back, expect_shown_as_promised, hold, is_flower_ahead, open_town, pick_on_map,
  run_at, save_logbook, spot_on_map, talk_to_florist, text_of,
}

with test_tabs

// All the text on the page, with the slider and the map's arrow.
fn everything(tab: BrowserTab) -> Text {
  "{tab.screen()} {tab.value("Pace")} {tab.attribute(css("#you"), "transform") else "no arrow"}"
}

test "after an erase she's back at the start, and the last pupil's flower is gone" {
  set_time_limit(240s)
  tab = open_town()
  talk_to_florist(tab)
  tab.click("Take the errand")
  hold(tab, "up", 7s)
  wait(14s)
  expect is_flower_ahead(tab)
  tab.press("b")
  wait(1s)
  ask_to_erase(tab, "Erase")
  expect tab.count(css("dialog, #errand")) == 0
  expect tab.attribute(css("#you"), "transform") == "translate(0 -24) rotate(0)"
  expect text_of(tab, "#watch, #speed, #town-time") == "6:00:00.0 | 0.0% | 6:00:00.0"
  expect tab.is_visible(css("[data-clock='Gate Tower']"))
  expect tab.has_text(css("#hint"), "four meters a second")
  wait(5s)
  expect text_of(tab, "#finds, #lag") == "0/22 | 0.0 s behind"
  pick_on_map(tab, 0.0, 159.0)
  wait(18s)
  expect (spot_on_map(tab).1 - 159.0).abs() < 1.1 and not is_flower_ahead(tab)
}

// Leaves her in the middle of something, with a find in the logbook.
fn get_busy(tab: BrowserTab, doing: Str) {
  match doing {
    "holding keys" => {
      tab.key_down("up")
      wait(3s)
      tab.key_down("right")
      tab.press("b")
    }
    "following the guide" => pick_on_map(tab, 44.0, 90.0)
    else => {
      talk_to_florist(tab)
      tab.click(doing)
    }
  }

  wait(2s)
}

// What the page shows at first, and as she stands, sprints and catches two effects.
fn first_seconds(tab: BrowserTab) -> List<Text> {
  var seen: List<Text> = [everything(tab)]
  for step in 0..8 {
    if step == 1 { tab.key_down("w") }
    wait(400ms)
    seen.push(everything(tab))
  }

  tab.key_up("w")
  seen
}

test "whatever she was doing, the visit that follows an erase goes just as a first one does" {
  set_time_limit(240s)
  doing = each("holding keys", "following the guide", "Take the errand", "Show me the route")
  tab = open_town()
  first_visit = first_seconds(tab)
  tab.reload()
  get_busy(tab, doing)
  ask_to_erase(tab, "Erase")
  wait(400ms)  // That's as long as `open_town` waits.
  expect first_seconds(tab) == first_visit
}

test "the news of the last pupil's finds goes with an erase" {
  tab = open_town(width: 1280, height: 800)
  hold(tab, "up", 3s)
  expect tab.texts(css(".toast")).size == 3
  ask_to_erase(tab, "Erase")
  expect tab.count(css(".toast")) == 0
}

test "a demonstration goes on if she cancels an erase, and takes the times that were offered" {
  set_time_limit(120s)
  tab = open_town()
  talk_to_florist(tab)
  promise = text_of(tab, "#checked")
  tab.click("Show me the route")
  wait(3s)
  ask_to_erase(tab, "Cancel")
  tab.click("Close the logbook")
  wait(5s)
  expect_shown_as_promised(tab, promise)
}

test "an erase that's refused, or is another tab's, leaves her walk and her wait as they were" {
  set_time_limit(120s)
  way = each("Cancel", "escape", "another tab")
  (other, tab) = (open_town(), open_town())

  // The blueshift is caught at 1.0 s on her watch, so the next catch is due at 3.0 s.
  hold(tab, "up", 1400ms)
  walk = (text_of(tab, "#watch, #speed, #town-time"), spot_on_map(tab))
  if way == "another tab" {
    ask_to_erase(other, "Erase")
  } else {
    tab.press("l")
    tab.click("Erase the logbook")
    if way == "Cancel" { tab.click(way) } else { tab.press(way) }
    tab.click("Close the logbook")
  }

  expect (text_of(tab, "#watch, #speed, #town-time"), spot_on_map(tab)) == walk
  expect text_of(tab, "#finds") == if way == "another tab" { "0/22" } else { "2/22" }
  wait(1s)
  expect text_of(tab, "#watch, #speed") == "6:00:02.8 | 68.5%"
  finds = text_of(tab, "#finds")
  wait(200ms)
  expect text_of(tab, "#finds") != finds
}

// Whether the flower is up once she's at rest, and after each change in the next twelve seconds.
fn flower_changes(tab: BrowserTab) -> List<Bool> {
  expect becomes_true(5s, () => text_of(tab, "#speed") == "0.0%")
  var changes: List<Bool> = [is_flower_ahead(tab)]
  for _ in 0..12 {
    wait(1s)
    is_up = is_flower_ahead(tab)
    if changes.last() != is_up { changes.push(is_up) }
  }

  changes
}

test "the moonflower grows each time that she earns it, and still stands after a demonstration" {
  set_time_limit(360s)
  news = css(".toast", showing: "A new sight")
  tab = open_town()
  talk_to_florist(tab)
  run_at(tab, "Take the errand", "26500")
  expect tab.count(news) == 1 and flower_changes(tab) == [false, true]
  come_back(tab)
  run_at(tab, "Take the errand", "26500")
  expect tab.count(news) == 0 and flower_changes(tab) == [true, false, true]
  come_back(tab)
  tab.click("Show me the route")
  wait(9s)
  expect text_of(tab, "#errand .arrived") == "That's the way. Now try it yourself."

  // The route carries her right up to the flower, so she steps away and looks back.
  pick_on_map(tab, 0.0, 158.0)
  tab.press("b")
  wait(6s)
  expect flower_changes(tab) == [true]
}

test "a sight from an earlier visit stands until the light of its new beginning reaches her" {
  set_time_limit(240s)
  tab = open_town()
  save_logbook(tab, [:sight(:moonflower)])
  tab.reload()
  talk_to_florist(tab)
  run_at(tab, "Take the errand", "26500")
  expect tab.count(css(".toast"), showing: "A new sight") == 0
  expect flower_changes(tab) == [true, false, true]
}
