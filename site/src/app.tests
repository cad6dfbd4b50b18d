import random
import test_tabs { BoundingBox, BrowserTab, css, wait }
import ./helpers {
  hold, open_town, pick_on_map, seconds_on, talk_to_florist, text_of, three_fifths,
}

with test_tabs

const picture = css("#street")

test "the first view has dark sky above and the road below" {
  tab = open_town()
  sky = tab.color_at(picture, 500.0, 5.0)
  expect sky.b > 2 * sky.r and sky.b < 120
  road = tab.color_at(picture, 490.0, 590.0)
  expect 70 < road.r < 95 and 100 < road.b < 120
}

test "while she stands, her watch keeps town time" {
  tab = open_town()
  before = seconds_on(text_of(tab, "#watch"))
  wait(3s)
  expect seconds_on(text_of(tab, "#watch")).is_near(before + 3.0, 0.11)
  expect text_of(tab, "#watch") == text_of(tab, "#town-time")
  expect text_of(tab, "#speed, #lag, #gamma") == "0.0 s behind | 0.0% | 1.00× your watch"
}

test "at 60% of light speed, four seconds on her watch are five in town" {
  tab = open_town()
  tab.type("Pace", three_fifths)
  wait(2s)
  expect text_of(tab, "#speed, #gamma") == "60.0% | 1.25× your watch"
  (watch, town) = (seconds_on(text_of(tab, "#watch")), seconds_on(text_of(tab, "#town-time")))
  wait(4s)
  expect seconds_on(text_of(tab, "#watch")).is_near(watch + 4.0, 0.11)
  expect seconds_on(text_of(tab, "#town-time")).is_near(town + 5.0, 0.11)

  // She lost a tenth of a second in getting up to speed, and a quarter of each second since.
  expect text_of(tab, "#lag") == "1.3 s behind"
}

test "the up arrow speeds her up, she keeps that speed, and Space stops her" {
  tab = open_town()
  hold(tab, "up", 1s)
  wait(1s)
  expect text_of(tab, "#speed") == "53.7%"  // This is tanh(0.6).
  hold(tab, "s", 200ms)
  expect text_of(tab, "#speed") == "29.1%"
  tab.press("space")
  wait(1s)
  expect text_of(tab, "#speed") == "0.0%"
}

test "Space stops her even after a button has been clicked, and doesn't press that button" {
  tab = open_town()
  tab.type("Pace", three_fifths)
  tab.click("Look back")
  wait(1s)
  tab.press("space")
  wait(1s)
  expect text_of(tab, "#speed") == "0.0%"
  expect tab.attribute("Look back", "aria-pressed") == "true"
}

test "Space stops her even if she lets go of the up arrow a moment later" {
  tab = open_town()
  tab.key_down("up")
  wait(1s)
  tab.press("space")
  wait(200ms)
  tab.key_up("up")
  wait(1s)
  expect text_of(tab, "#speed") == "0.0%"
}

test "a pace that she sets holds, whichever key was down, until she presses a key again" {
  set_time_limit(120s)
  key = each("up", "w", "down", "right")
  tab = open_town()
  for way in ["Space", "Stop", "Pace"] {
    tab.type("Pace", "3000")
    tab.key_down(key)
    wait(400ms)
    match way {
      "Space" => tab.press("space")
      "Stop" => tab.click("Stop")
      else => tab.type("Pace", "1010")
    }

    // A key that steers goes on steering.
    heading = tab.attribute(css("#you"), "transform")?.cut_last(' ').1
    tab.key_repeat(key)
    wait(600ms)
    tab.key_up(key)
    expect text_of(tab, "#speed") == if way == "Pace" { "10.0%" } else { "0.0%" }
    expect (tab.attribute(css("#you"), "transform")?.cut_last(' ').1 != heading) == (key == "right")
  }

  hold(tab, "up", 400ms)
  expect text_of(tab, "#speed") == "32.8%"  // This is tanh(0.101 + 0.24).
}

test "the road turns blue ahead of her and red behind" {
  tab = open_town()
  tab.type("Pace", "12000")
  wait(3s)
  ahead = tab.color_at(picture, 500.0, 380.0)
  expect ahead.b > 150 and ahead.b > ahead.r + 50
  tab.press("b")
  wait(1s)
  behind = tab.color_at(picture, 500.0, 450.0)
  expect behind.r + behind.g + behind.b < 200 and behind.r > behind.b + 20
}

test "keys and drags both turn her, and a drag that's interrupted turns her no further" {
  tab = open_town()
  sky = tab.color_at(picture, 500.0, 150.0)
  hold(tab, "right", 1s)
  wall = tab.color_at(picture, 500.0, 150.0)
  expect wall != sky

  // Six tenths of the view's width is the 90 degrees that the key turned her.
  tab.finger_down(picture, 800.0, 300.0)
  tab.finger_move(picture, 200.0, 300.0)
  tab.cancel_touch()
  tab.point_at(picture, 900.0, 420.0)
  wait(1s)
  expect tab.color_at(picture, 500.0, 150.0) == sky
}

test "a hidden tab doesn't carry her off" {
  tab = open_town()
  before = seconds_on(text_of(tab, "#watch"))
  tab.hide()
  wait(1m)
  tab.show()
  wait(400ms)
  expect seconds_on(text_of(tab, "#watch")) < before + 1.0
}

test "the tower's tag is 22.8 seconds behind town time, and races once she walks toward it" {
  tab = open_town()
  tag = "[data-clock='Gate Tower']"
  behind = seconds_on(text_of(tab, "#town-time")) - seconds_on(text_of(tab, "{tag} b"))
  expect behind.is_near(22.84, 0.1)
  expect text_of(tab, "{tag} small") == "light 22.8 s old"

  tab.type("Pace", three_fifths)
  wait(2s)
  expect text_of(tab, "{tag} small") == "ticking at 1.99×"
  before = seconds_on(text_of(tab, "{tag} b"))
  wait(2s)
  expect seconds_on(text_of(tab, "{tag} b")).is_near(before + 3.97, 0.11)
}

test "the first poster is blank at rest, reads at a brisk pace, and is blank again at a sprint" {
  tab = open_town()
  expect text_of(tab, "#poster .caption").lower_ascii() == "poster · ink arrives at 900 nm"
  expect text_of(tab, "#poster p") == "Too red to see. Walk toward it faster."
  tab.type("Pace", "5000")
  wait(2s)
  expect text_of(tab, "#poster p") == "“WELCOME, WALKER!”"
  tab.type("Pace", "12000")
  wait(1200ms)
  expect text_of(tab, "#poster p") == "Now it's too violet to see. Slow down."
}

test "the welcome gives way to a hint once she has caught something" {
  tab = open_town()
  expect tab.has_text(css("#hint"), "four meters a second")
  tab.type("Pace", "5000")
  wait(1s)
  expect text_of(tab, "#hint p") == "Go faster than 55% of light speed."

  // Doing as it says catches that effect, and brings up the next.
  tab.type("Pace", "6400")
  wait(3s)
  expect text_of(tab, "#hint p") == "Head for a clock at 75% of light speed or more."
}

test "on a first sprint, the hint doesn't ask for a speed that she already has" {
  tab = open_town()
  tab.key_down("up")
  wait(800ms)
  expect text_of(tab, "#hint p, #speed") == "Go faster than 55% of light speed. | 44.6%"
  wait(1200ms)
  expect text_of(tab, "#hint p, #speed") == "That's it. Keep it up. | 83.3%"
  wait(3200ms)
  expect text_of(tab, "#hint p, #speed") == "That's it. Keep it up. | 99.0%"
  wait(2s)
  expect text_of(tab, "#hint p") == "Stop where you can see a near clock and a far one."
}

test "the hint comes back if its effect stops showing before its turn" {
  tab = open_town(width: 1280, height: 800)
  hold(tab, "up", 1200ms)
  expect text_of(tab, "#hint p, #speed") == "That's it. Keep it up. | 61.6%"
  tab.press("space")
  wait(1s)
  expect text_of(tab, "#hint p") == "Go faster than 55% of light speed."
  wait(1s)
  expect tab.count(css(".toast"), showing: "Blueshift") == 1
  expect tab.count(css(".toast"), showing: "The crowded view") == 0
}

test "the help lists the keys, and they do nothing while it's open" {
  tab = open_town()
  tab.press("?")
  expect tab.has_text(css("dialog"), "Look back, or ahead")
  for words in ["Pause, or walk on", "Back 0.1 s", "Go to the present", "Standing here, or"] {
    expect tab.has_text(css("dialog"), words)
  }

  tab.press("p")
  hold(tab, "up", 1s)
  tab.press("l")
  tab.click("Back to the street")
  wait(1s)
  expect tab.count(css("dialog, #label")) == 0 and text_of(tab, "#speed") == "0.0%"
}

test "the help opens at its top, though it's taller than the window" {
  tab = open_town()
  tab.press("?")
  sheet = tab.bounding_box(css("dialog"))
  expect tab.bounding_boxes(css("dialog h2, dialog button")).all(box => holds(sheet, box))
}

// Phones either way up, with and without the browser's bars, and each side of where the styles
// change.
const windows = [
  (320, 568), (360, 700), (640, 300), (667, 330), (780, 360), (844, 300),
  (700, 560), (700, 561), (701, 560), (701, 561), (1000, 600),
]

fn holds(outer: BoundingBox, inner: BoundingBox) -> Bool {
  outer.x <= inner.x
    and inner.x + inner.width <= outer.x + outer.width
    and outer.y <= inner.y
    and inner.y + inner.height <= outer.y + outer.height
}

// The windows in which something overlaps, is cut off, or can't be pressed without scrolling.
fn misfits(tab: BrowserTab) -> List<(Int, Int)> {
  var found = List<(Int, Int)>()
  for (width, height) in windows {
    tab.resize(width, height)
    wait(200ms)
    window = BoundingBox { x: 0.0, y: 0.0, width: F64(width), height: F64(height) }
    (cards, dashboard) = (tab.bounding_box(css(".cards")), tab.bounding_box(css(".dashboard")))
    boxes = tab.bounding_boxes(css("h1, header button, .cards, .map, .dashboard"))
    fits = boxes.all(box => holds(window, box) and boxes.count(other => other.overlaps(box)) == 1)
      and tab.bounding_boxes(css(".cards button, #errand, #hint")).all(box => holds(cards, box))
      and not (tab.is_visible(css("#pin")) and tab.bounding_box(css("#pin")).overlaps(dashboard))
      and not tab.overflows_horizontally(css(".dashboard"))
    if not fits { found.push((width, height)) }
  }

  found
}

test "in a window of any shape, at each stage of an errand, nothing overlaps or is cut off" {
  set_time_limit(240s)
  tab = open_town()
  expect misfits(tab) == []
  talk_to_florist(tab)
  tab.click("Not now")
  expect misfits(tab) == []
  tab.press("e")
  tab.click("Take the errand")
  expect tab.count(css("#pin")) == 1 and misfits(tab) == []
  wait(11s)
  expect tab.count(css(".late_by_watch")) == 1 and misfits(tab) == []

  // The cards are at their tallest with a poster in view as well.
  pick_on_map(tab, 0.0, 61.0)
  wait(4s)
  tab.press("b")
  wait(1s)
  expect tab.count(css(".cards > *")) == 3 and misfits(tab) == []
}

// The windows in which the offer is cut off or has to be scrolled, or its parts overlap.
fn offer_misfits(tab: BrowserTab) -> List<(Int, Int)> {
  var found = List<(Int, Int)>()
  for (width, height) in windows[..] + [(390, 664), (390, 780), (568, 320)] {
    tab.resize(width, height)
    wait(400ms)
    window = BoundingBox { x: 0.0, y: 0.0, width: F64(width), height: F64(height) }
    sheet = tab.bounding_box(css("dialog"))
    boxes = tab.bounding_boxes(css("dialog :is(h2, p, dd, button)"))
    fits = holds(window, sheet)
      and boxes.all(box => holds(sheet, box) and boxes.count(other => other.overlaps(box)) == 1)
    if not fits { found.push((width, height)) }
  }

  found
}

test "in a window of any shape, her best, the offer's buttons and a new best's card all fit" {
  set_time_limit(480s)
  tab = helpers.first_run()
  helpers.come_back(tab)
  expect tab.count(css("dialog footer button")) == 4 and offer_misfits(tab) == []
  tab.resize(1000, 600)
  helpers.run_at(tab, "Beat it: 9 s", "26500")
  tab.press("p")
  expect tab.is_visible("A new best.") and paused_misfits(tab) == []
  tab.press("p")
  expect tab.is_visible("A new best.") and misfits(tab) == []
  helpers.come_back(tab)
  expect tab.count(css("#unbeatable")) == 1 and offer_misfits(tab) == []
}

test "on a phone, either way up, she can read her best and press each of the four buttons by touch" {
  set_time_limit(480s)
  tab = test_tabs.open_blank_tab()
  tab.add_touch_screen()
  tab.resize(1000, 600)
  tab.set_frame_rate(5)
  tab.visit("/")
  wait(400ms)
  talk_to_florist(tab)
  helpers.run_at(tab, "Take the errand", "19500")
  helpers.come_back(tab)
  expect offer_misfits(tab) == []
  for (width, height) in [(390, 780), (780, 360)] {
    tab.resize(width, height)
    for (button, card) in [
      ("Beat it: 9 s", "Hurry to the North End. Follow the green pin. | 0.0 s of 9"),
      ("Take the errand", "Hurry to the North End. Follow the green pin. | 0.0 s of 11"),
      ("Show me the route", "This is the checked route. | 0.0 s of 11"),
      ("Not now", ""),
    ] {
      expect tab.is_visible("Your best is 9.2 s on your watch.")
      tab.tap(button)
      expect tab.count(css("dialog")) == 0 and text_of(tab, "#errand p, #errand .watch b") == card
      if card != "" { tab.tap("Give up") }
      tab.tap("Talk to the florist")
    }
  }
}

test "the welcome card fits in a window of any shape when it tells of an unreadable logbook" {
  set_time_limit(120s)
  tab = open_town()
  tab.store(:local, "logbook", "dragon")
  tab.reload()
  expect tab.has_text(css("#hint"), "couldn't be read") and misfits(tab) == []
}

test "on a phone, either way up, nothing overlaps or is cut off" {
  (width, height) = each((360, 700), (780, 360))
  tab = open_town(width: width, height: height)
  boxes = tab.bounding_boxes(css("h1, header button, .cards > *, .map, .dashboard"))
  for i, box in boxes {
    expect box.x >= 0.0 and box.x + box.width <= F64(width) and box.y + box.height <= F64(height)
    expect not boxes[..i].any(other => other.overlaps(box))
  }

  expect not tab.overflows_horizontally(css(".dashboard"))
}

// The windows in which a pause's panels overlap, are cut off, or cover the middle of the view.
fn paused_misfits(tab: BrowserTab) -> List<(Int, Int)> {
  var found = List<(Int, Int)>()
  for (width, height) in windows[..] + [(568, 320), (768, 1024), (999, 600), (1200, 701)] {
    tab.resize(width, height)
    wait(200ms)
    (wide, high) = (F64(width), F64(height))
    window = BoundingBox { x: 0.0, y: 0.0, width: wide, height: high }
    middle = BoundingBox { x: 0.39 * wide, y: 0.4 * high, width: 0.22 * wide, height: 0.25 * high }
    boxes = tab.bounding_boxes(css("header button, .cards, .map, #chart, .timeline, .dashboard"))
    (cards, timeline) = (tab.bounding_box(css(".cards")), tab.bounding_box(css(".timeline")))
    fits = boxes.all(box => holds(window, box) and boxes.count(other => other.overlaps(box)) == 1)
      and not boxes.any(box => box.overlaps(middle))
      and tab.bounding_boxes(css("#label, #errand")).all(box => holds(cards, box))
      and tab.bounding_boxes(css(".scrubber > *, .options > *")).all(box => holds(timeline, box))
      and not tab.overflows_horizontally(css(".dashboard"))
      and not (tab.is_visible(css("#chart")) and tab.overflows_horizontally(css("#chart")))
    if not fits { found.push((width, height)) }
  }

  found
}

test "in a window of any shape, a pause fits and leaves the middle clear, with its chart open too" {
  set_time_limit(240s)
  tab = open_town()
  talk_to_florist(tab)
  tab.click("Take the errand")
  wait(1s)
  for key in ["p", "left", "c"] { tab.press(key) }
  expect paused_misfits(tab) == []
  tab.resize(320, 568)
  tab.click("Chart")
  expect tab.is_visible(css("#chart")) and paused_misfits(tab) == []
}

test "on a phone, the racing tower has its tag, and every control of a pause works by touch" {
  set_time_limit(120s)
  (width, height) = each((390, 780), (320, 568), (640, 300))
  tab = test_tabs.open_blank_tab()
  tab.add_touch_screen()
  tab.resize(width, height)
  tab.set_frame_rate(5)
  tab.visit("/")
  wait(400ms)
  tab.type("Pace", "13000")
  wait(3s)
  tab.tap("Pause")
  expect text_of(tab, "[data-clock='Gate Tower'] b, #speed") == "5:59:45.0 | 86.1%"

  // The tower reaches from its tag down to the horizon.
  tag = tab.bounding_box(css("[data-clock='Gate Tower']"))
  tower = BoundingBox { ..tag, height: 0.6 * F64(height) - tag.y }
  expect not tab.bounding_boxes(css(".glass, .toast")).any(box => box.overlaps(tower))

  for control in ["The crowded view", "Blueshift", "Back 0.1 s", "Back 0.1 s", "Forward 0.1 s"] {
    tab.tap(control)
  }

  expect text_of(tab, "#watch") == "6:00:00.9" and not tab.is_visible(css("#chart"))
  for control in ["Timeline", "Standing here", "Chart", "Play slowly"] { tab.tap(control) }
  wait(600ms)
  expect text_of(tab, "#label, #chart .watch b") == "Replay, 1.5 s ago, standing here | 6:00:01.8"
  tab.tap("Walk on")
  wait(200ms)
  expect text_of(tab, "#watch") == "6:00:03.6"
}

const cannot_save = "Your changes couldn't be saved on this device."

fn boxes_of(tab: BrowserTab, target: Str) -> List<BoundingBox> {
  if tab.texts(target).is_empty() { [] } else { tab.bounding_boxes(target) }
}

// Whether each notice is in the window, and off every panel that has something to press.
fn are_notices_clear(tab: BrowserTab) -> Bool {
  window = tab.bounding_box(picture)
  controls = ".dashboard, .timeline, .map, header button, .cards > :not([role=alert])"
  notices = boxes_of(tab, css(".toast, [role=alert]"))
  boxes_of(tab, css(controls))
    .all(control => notices.all(notice => holds(window, notice) and not notice.overlaps(control)))
}

test "with storage full she's told so, clear of the controls, and can stop and dismiss it" {
  set_time_limit(120s)
  (width, height) = each((390, 780), (780, 360), (1280, 800))
  tab = open_town(width: width, height: height)
  tab.set_storage_full(true)
  tab.type("Pace", "7500")
  wait(12s)
  expect tab.is_visible(cannot_save) and tab.is_visible("Talk to the florist")
  expect are_notices_clear(tab)
  tab.click("Stop")
  wait(1s)
  expect text_of(tab, "#speed") == "0.0%"

  // It doesn't come back with each find that can't be saved.
  tab.click(css("[role=alert] button"))
  finds = text_of(tab, "#finds")
  hold(tab, "up", 3s)
  expect text_of(tab, "#finds") != finds and not tab.is_visible(cannot_save)
}

test "a save that works ends that notice, and the next that fails brings it back" {
  set_time_limit(120s)
  is_dismissed = each(false, true)
  tab = open_town()
  tab.key_down("up")
  for is_full in [true, false, true] {
    tab.set_storage_full(is_full)
    wait(2s)
    expect tab.is_visible(cannot_save) == is_full
    if is_full and is_dismissed { tab.click(css("[role=alert] button")) }
  }
}

test "on the way to the ice carver, news of her finds never covers the map" {
  set_time_limit(120s)
  tab = open_town()
  pick_on_map(tab, 43.0, 4.0)
  var has_had_news = false
  while tab.count(css(".destination")) == 1 {
    wait(400ms)
    has_had_news = has_had_news or not tab.texts(css(".toast")).is_empty()
    expect are_notices_clear(tab)
  }

  expect has_had_news
}

test "where there's room for fewer notices, she's shown the latest" {
  tab = open_town(width: 1280, height: 800)
  hold(tab, "up", 3s)
  for (width, height, count) in [(1280, 800, 3), (1280, 720, 2), (1000, 600, 1), (390, 780, 1)] {
    tab.resize(width, height)
    news = tab.texts(css(".toast"))
    expect news.size == count and news[0].starts_with("The crowded view.")
  }
}

// The windows, of those above and some drawn ones, in which a notice is in her way.
fn notice_misfits(tab: BrowserTab, seed: Int) -> List<(Int, Int)> {
  var rng = random.new(seed), found = List<(Int, Int)>()
  drawn = List.filled_by(12, _ => (560 + rng.below(800), 300 + rng.below(600)))
  upright = List.filled_by(4, _ => (320 + rng.below(240), 568 + rng.below(300)))
  for (width, height) in windows[..] + [(560, 300)] + drawn + upright {
    tab.resize(width, height)

    // Her watch is slow, so if the logbook can be emptied, it gets a find after each wait.
    helpers.save_logbook(tab, [])
    wait(600ms)
    if not are_notices_clear(tab) { found.push((width, height)) }
  }

  found
}

test "in a window of any shape, whatever she's doing, no notice is in her way" {
  set_time_limit(480s)
  is_full = each(false, true)
  tab = open_town()
  tab.set_storage_full(is_full)
  helpers.walk_by_map(tab, 0.0, 100.0)
  helpers.come_back(tab)
  tab.click("Not now")
  expect notice_misfits(tab, 1) == []
  tab.press("e")
  tab.click("Take the errand")
  expect notice_misfits(tab, 2) == []

  // The cards are at their tallest with a lost errand and a poster.
  tab.resize(1000, 600)
  helpers.walk_by_map(tab, 0.0, 61.0)
  tab.press("b")
  expect notice_misfits(tab, 3) == []
  expect tab.count(css(".late_by_watch, #poster")) == 2
  expect if is_full { tab.is_visible(cannot_save) } else { tab.texts(css(".toast")).size > 0 }
  tab.press("p")
  expect notice_misfits(tab, 4) == []
}

test "the town is still there after the window is resized behind a dialog" {
  tab = open_town()
  tab.press("l")
  tab.resize(700, 500)
  wait(600ms)
  expect tab.color_at(picture, 350.0, 490.0).b > 90
}

test "nothing that she does at random breaks the page" {
  set_time_limit(120s)
  open_town().run_random_steps(40)
}
