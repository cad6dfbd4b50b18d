import test_tabs { BrowserTab, css, wait }
import ../helpers { hold, is_paving, open_town, spot_on_map }
import ../rules/vector { Vector }

with test_tabs

const picture = css("#street")

test "the first view has dark sky above and the road below" {
  tab = open_town()
  sky = tab.color_at(picture, 500.0, 5.0)
  expect sky.b > 2 * sky.r and sky.b < 120
  road = tab.color_at(picture, 490.0, 590.0)
  expect 70 < road.r < 95 and 100 < road.b < 120
}

test "the road turns blue ahead of her and red behind" {
  tab = open_town()
  tab.type("Pace", "12000")
  wait(3s)
  ahead = tab.color_at(picture, 500.0, 380.0)
  expect ahead.b > 150 and ahead.b > ahead.r + 50
  tab.press("b")
  wait(1s)
  behind = tab.color_at(picture, 500.0, 450.0)
  expect behind.r + behind.g + behind.b < 200 and behind.r > behind.b + 20
}

test "the town is still there after the window is resized behind a dialog" {
  tab = open_town()
  tab.press("l")
  tab.resize(700, 500)
  wait(600ms)
  expect tab.color_at(picture, 350.0, 490.0).b > 90
}

// Most of a ring round a clock's middle is pale enamel, wherever its hands are.
fn has_clock_at(tab: BrowserTab, x: F64, y: F64, radius: F64) -> Bool {
  ring = List.filled_by(6, i => Vector.toward(F64(i)) * (0.6 * radius))
  ring.count(offset => tab.color_at(picture, x + offset.x, y + offset.y).g > 200) >= 3
}

// She's at (0, 172.3), looking south. The tower's face is 50.3 meters away and 15.8 above her, and
// the North End clock's is 19.45 away, 5 to the right and 2.7 above.
fn expect_high_street(tab: BrowserTab, width: F64, height: F64, focal: F64) {
  (middle, horizon) = (width / 2.0, 0.58 * height)
  sky = tab.color_at(picture, middle, 5.0)
  expect sky.b > 3 * sky.r / 2 and sky.b < 140
  expect is_paving(tab.color_at(picture, middle + 10.0, height - 10.0))
  (far, near) = (focal / 50.3, focal / 19.45)
  expect has_clock_at(tab, middle, horizon - 15.8 * far, 3.4 * far)
  expect has_clock_at(tab, middle + 5.0 * near, horizon - 2.7 * near, 0.74 * near)
}

test "looking back from the north end, she sees the High Street, and does in a pause too" {
  set_time_limit(120s)
  (width, height, focal) = each((1280, 720, 640.0), (390, 780, 351.0))
  tab = open_town(width: width, height: height)
  hold(tab, "up", 12s)
  expect spot_on_map(tab).0 == 0.0 and spot_on_map(tab).1.is_near(172.3, 0.05)
  for key in ["b", "p", "c"] {
    tab.press(key)
    wait(1s)
    expect tab.count(css("[data-clock]")) == 2
    expect_high_street(tab, F64(width), F64(height), focal)
  }
}
