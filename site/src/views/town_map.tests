import test_tabs { css, wait }
import ../helpers { hold, open_town, pick_on_map, spot_on_map, text_of }

with test_tabs

test "a click on a house walks her to the street beside it, where she stops" {
  tab = open_town()
  expect spot_on_map(tab) == (0.0, 24.0)
  pick_on_map(tab, 9.0, 40.0)
  expect tab.count(css(".destination")) == 1
  wait(6s)
  (x, y) = spot_on_map(tab)
  expect (x - 3.0).hypot(y - 40.0) < 1.5
  expect text_of(tab, "#speed") == "0.0%" and tab.count(css(".destination")) == 0
}

test "a key takes the controls back from the guide, and Stop does too" {
  tab = open_town()
  pick_on_map(tab, 0.0, 160.0)
  wait(1s)
  hold(tab, "left", 200ms)
  expect tab.count(css(".destination")) == 0 and text_of(tab, "#speed") == "53.7%"
  pick_on_map(tab, 0.0, 160.0)
  tab.click("Stop")
  wait(1s)
  expect tab.count(css(".destination")) == 0 and text_of(tab, "#speed") == "0.0%"
}

test "a spot that she picks is walked to, whichever key was down" {
  key = each("up", "down", "left")
  tab = open_town()
  tab.key_down(key)
  wait(200ms)
  pick_on_map(tab, 0.0, 160.0)
  tab.key_repeat(key)
  wait(400ms)
  expect tab.count(css(".destination")) == 1
}

test "the map's arrow turns the way that each key does" {
  tab = open_town()
  hold(tab, "right", 1s)
  expect tab.attribute(css("#you"), "transform")?.ends_with("rotate(90)") == true
  hold(tab, "a", 1400ms)
  expect tab.attribute(css("#you"), "transform")?.ends_with("rotate(324)") == true
}
