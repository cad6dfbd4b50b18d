// That the panels and the dialogs fit, in each of the layouts.
import test_tabs { BoundingBox, BrowserTab, css, wait }
import ./helpers { come_back, first_run, open_town, pick_on_map, run_at, talk_to_florist, text_of }

with test_tabs

// Phones either way up, with and without the browser's bars, and each side of where the styles
// change.
pub const layout_windows = [
  (320, 568), (360, 700), (640, 300), (667, 330), (780, 360), (844, 300),
  (700, 560), (700, 561), (701, 560), (701, 561), (1000, 600),
]

pub fn holds(outer: BoundingBox, inner: BoundingBox) -> Bool {
  outer.x <= inner.x
    and inner.x + inner.width <= outer.x + outer.width
    and outer.y <= inner.y
    and inner.y + inner.height <= outer.y + outer.height
}

// Whether everything that a selector finds is inside a box.
pub fn are_within(tab: BrowserTab, outer: BoundingBox, selector: Str) -> Bool {
  tab.bounding_boxes(css(selector)).all(box => holds(outer, box))
}

// Whether that's so, and no two of them overlap.
fn are_apart_within(tab: BrowserTab, outer: BoundingBox, selector: Str) -> Bool {
  boxes = tab.bounding_boxes(css(selector))
  boxes.all(box => holds(outer, box) and boxes.count(other => other.overlaps(box)) == 1)
}

// Gives the tab each of the windows in turn, and returns those that `fits` turns down.
pub fn misfits(
  tab: BrowserTab,
  windows: [(Int, Int)],
  fits: fn(BoundingBox) -> Bool,
) -> List<(Int, Int)> {
  windows.filter(((width, height)) => {
    tab.resize(width, height)
    not fits(BoundingBox { x: 0.0, y: 0.0, width: F64(width), height: F64(height) })
  })
}

// The windows in which something overlaps, is cut off, or can't be pressed without scrolling.
fn walking_misfits(tab: BrowserTab) -> List<(Int, Int)> {
  misfits(tab, layout_windows, window => {
    wait(200ms)
    (cards, dashboard) = (tab.bounding_box(css(".cards")), tab.bounding_box(css(".dashboard")))
    are_apart_within(tab, window, "h1, header button, .cards, .map, .dashboard")
      and are_within(tab, cards, ".cards button, #errand, #hint")
      and not (tab.is_visible(css("#pin")) and tab.bounding_box(css("#pin")).overlaps(dashboard))
      and not tab.overflows_horizontally(css(".dashboard"))
  })
}

// The windows in which the offer is cut off or has to be scrolled, or its parts overlap.
fn offer_misfits(tab: BrowserTab) -> List<(Int, Int)> {
  misfits(tab, layout_windows[..] + [(390, 664), (390, 780), (568, 320)], window => {
    wait(400ms)
    sheet = tab.bounding_box(css("dialog"))
    holds(window, sheet) and are_apart_within(tab, sheet, "dialog :is(h2, p, dd, button)")
  })
}

// The windows in which a pause's panels overlap, are cut off, or cover the middle of the view.
fn paused_misfits(tab: BrowserTab) -> List<(Int, Int)> {
  panels = "header button, .cards, .map, #chart, .timeline, .dashboard"
  misfits(tab, layout_windows[..] + [(568, 320), (768, 1024), (999, 600), (1200, 701)], window => {
    wait(200ms)
    (wide, high) = (window.width, window.height)
    middle = BoundingBox { x: 0.39 * wide, y: 0.4 * high, width: 0.22 * wide, height: 0.25 * high }
    are_apart_within(tab, window, panels)
      and not tab.bounding_boxes(css(panels)).any(box => box.overlaps(middle))
      and are_within(tab, tab.bounding_box(css(".cards")), "#label, #errand")
      and are_within(tab, tab.bounding_box(css(".timeline")), ".scrubber > *, .options > *")
      and not tab.overflows_horizontally(css(".dashboard"))
      and not (tab.is_visible(css("#chart")) and tab.overflows_horizontally(css("#chart")))
  })
}

// Elsewhere, the poster's card may have to be scrolled to.
test "a phone that opens the page, either way up, has room for all of the first cards" {
  (width, height) = each((360, 700), (780, 360))
  tab = open_town(width: width, height: height)
  window = tab.bounding_box(css("#street"))
  expect are_apart_within(tab, window, "h1, header button, .cards > *, .map, .dashboard")
}

test "in a window of any shape, at each stage of an errand, nothing overlaps or is cut off" {
  set_time_limit(240s)
  tab = open_town()
  expect walking_misfits(tab) == []
  talk_to_florist(tab)
  tab.click("Not now")
  expect walking_misfits(tab) == []
  tab.press("e")
  tab.click("Take the errand")
  expect tab.count(css("#pin")) == 1 and walking_misfits(tab) == []
  wait(11s)
  expect tab.count(css(".late_by_watch")) == 1 and walking_misfits(tab) == []

  // The cards are at their tallest with a poster in view as well.
  pick_on_map(tab, 0.0, 61.0)
  wait(4s)
  tab.press("b")
  wait(1s)
  expect tab.count(css(".cards > *")) == 3 and walking_misfits(tab) == []
}

test "in a window of any shape, her best, the offer's buttons and a new best's card all fit" {
  set_time_limit(480s)
  tab = first_run()
  come_back(tab)
  expect tab.count(css("dialog footer button")) == 4 and offer_misfits(tab) == []
  tab.resize(1000, 600)
  run_at(tab, "Beat it: 9 s", "26500")
  tab.press("p")
  expect tab.is_visible("A new best.") and paused_misfits(tab) == []
  tab.press("p")
  expect tab.is_visible("A new best.") and walking_misfits(tab) == []
  come_back(tab)
  expect tab.count(css("#unbeatable")) == 1 and offer_misfits(tab) == []
}

test "on a phone, either way up, she can read her best and press each of the four buttons by touch" {
  set_time_limit(480s)
  tab = open_town(has_touch_screen: true)
  talk_to_florist(tab)
  run_at(tab, "Take the errand", "19500")
  come_back(tab)
  expect offer_misfits(tab) == []
  for (width, height) in [(390, 780), (780, 360)] {
    tab.resize(width, height)
    for (button, card) in [
      ("Beat it: 9 s", "Hurry to the North End. Follow the green pin. | 0.0 s of 9"),
      ("Take the errand", "Hurry to the North End. Follow the green pin. | 0.0 s of 11"),
      ("Show me the route", "This is the checked route. | 0.0 s of 11"),
      ("Not now", ""),
    ] {
      expect tab.is_visible("Your best is 9.2 s on your watch.")
      tab.tap(button)
      expect tab.count(css("dialog")) == 0 and text_of(tab, "#errand p, #errand .watch b") == card
      if card != "" { tab.tap("Give up") }
      tab.tap("Talk to the florist")
    }
  }
}

test "the welcome card fits in a window of any shape when it tells of an unreadable logbook" {
  set_time_limit(120s)
  tab = open_town()
  tab.store(:local, "logbook", "dragon")
  tab.reload()
  expect tab.has_text(css("#hint"), "couldn't be read") and walking_misfits(tab) == []
}

test "in a window of any shape, a pause fits and leaves the middle clear, with its chart open too" {
  set_time_limit(240s)
  tab = open_town()
  talk_to_florist(tab)
  tab.click("Take the errand")
  wait(1s)
  for key in ["p", "left", "c"] { tab.press(key) }
  expect paused_misfits(tab) == []
  tab.resize(320, 568)
  tab.click("Chart")
  expect tab.is_visible(css("#chart")) and paused_misfits(tab) == []
}

test "on a phone, the racing tower has its tag, and every control of a pause works by touch" {
  set_time_limit(120s)
  (width, height) = each((390, 780), (320, 568), (640, 300))
  tab = open_town(width: width, height: height, has_touch_screen: true)
  tab.type("Pace", "13000")
  wait(3s)
  tab.tap("Pause")
  expect text_of(tab, "[data-clock='Gate Tower'] b, #speed") == "5:59:45.0 | 86.1%"

  // The tower reaches from its tag down to the horizon.
  tag = tab.bounding_box(css("[data-clock='Gate Tower']"))
  tower = BoundingBox { ..tag, height: 0.6 * F64(height) - tag.y }
  expect not tab.bounding_boxes(css(".glass, .toast")).any(box => box.overlaps(tower))

  for control in ["The crowded view", "Blueshift", "Back 0.1 s", "Back 0.1 s", "Forward 0.1 s"] {
    tab.tap(control)
  }

  expect text_of(tab, "#watch") == "6:00:00.9" and not tab.is_visible(css("#chart"))
  for control in ["Timeline", "Standing here", "Chart", "Play slowly"] { tab.tap(control) }
  wait(600ms)
  expect text_of(tab, "#label, #chart .watch b") == "Replay, 1.5 s ago, standing here | 6:00:01.8"
  tab.tap("Walk on")
  wait(200ms)
  expect text_of(tab, "#watch") == "6:00:03.6"
}
