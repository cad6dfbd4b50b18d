import test_tabs { css, wait }
import ../helpers { hold, open_town, press_times, sprint_and_pause, text_of }

with test_tabs

test "the chart's cursor and its three readings follow the chosen moment" {
  set_time_limit(120s)
  tab = sprint_and_pause()
  expect text_of(tab, "#chart span") == "Your watch | Town time | Gate Tower, as seen"
  expect text_of(tab, "#chart b") == "6:00:05.6 | 6:00:17.7 | 6:00:09.8"
  expect text_of(tab, "#chart small") == "6:00:17.7 | 5:59:37.1"
  expect tab.has_text(css("#chart p"), "real and lasts")
    and tab.attribute(css("#cursor"), "x1") == "100"
  expect tab.attribute(css("polyline.tower"), "points")?.starts_with("0,100 ") == true
  expect tab.attribute(css("polyline.town"), "points")?.ends_with(" 100,0") == true
  press_times(tab, "left", 32)
  tab.click("Play slowly")
  wait(4s)
  tab.press("c")
  expect text_of(tab, "#chart b") == "6:00:03.4 | 6:00:05.3 | 5:59:45.9"
  expect tab.attribute(css("#cursor"), "x1") == "60.71"

  // The next pause has a longer span.
  tab.press("p")
  wait(1s)
  tab.press("p")
  expect text_of(tab, "#chart small") == "6:00:24.8 | 5:59:37.1"
}

test "the chart has the tower even when she has her back to it" {
  tab = open_town()
  hold(tab, "left", 2s)
  tab.press("p")
  expect tab.count(css("[data-clock='Gate Tower']")) == 0
  expect text_of(tab, "#chart b") == "6:00:02.4 | 6:00:02.4 | 5:59:39.5"
}
