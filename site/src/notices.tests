// News of finds, and the warning that the logbook isn't being saved.
import random
import test_tabs { BoundingBox, BrowserTab, css, wait }
import ./helpers { come_back, hold, open_town, pick_on_map, save_logbook, text_of, walk_by_map }
import ./layout { holds, layout_windows, misfits }

with test_tabs

const cannot_save = "Your changes couldn't be saved on this device."

fn boxes_of(tab: BrowserTab, target: Str) -> List<BoundingBox> {
  if tab.texts(target).is_empty() { [] } else { tab.bounding_boxes(target) }
}

// Whether each notice is in the window, and off every panel that has something to press.
fn are_notices_clear(tab: BrowserTab) -> Bool {
  window = tab.bounding_box(css("#street"))
  controls = ".dashboard, .timeline, .map, header button, .cards > :not([role=alert])"
  notices = boxes_of(tab, css(".toast, [role=alert]"))
  boxes_of(tab, css(controls))
    .all(control => notices.all(notice => holds(window, notice) and not notice.overlaps(control)))
}

test "with storage full she's told so, clear of the controls, and can stop and dismiss it" {
  set_time_limit(120s)
  (width, height) = each((390, 780), (780, 360), (1280, 800))
  tab = open_town(width: width, height: height)
  tab.set_storage_full(true)
  tab.type("Pace", "7500")
  wait(12s)
  expect tab.is_visible(cannot_save) and tab.is_visible("Talk to the florist")
  expect are_notices_clear(tab)
  tab.click("Stop")
  wait(1s)
  expect text_of(tab, "#speed") == "0.0%"

  // It doesn't come back with each find that can't be saved.
  tab.click(css("[role=alert] button"))
  finds = text_of(tab, "#finds")
  hold(tab, "up", 3s)
  expect text_of(tab, "#finds") != finds and not tab.is_visible(cannot_save)
}

test "a save that works ends that notice, and the next that fails brings it back" {
  set_time_limit(120s)
  is_dismissed = each(false, true)
  tab = open_town()
  tab.key_down("up")
  for is_full in [true, false, true] {
    tab.set_storage_full(is_full)
    wait(2s)
    expect tab.is_visible(cannot_save) == is_full
    if is_full and is_dismissed { tab.click(css("[role=alert] button")) }
  }
}

test "on the way to the ice carver, news of her finds never covers the map" {
  set_time_limit(120s)
  tab = open_town()
  pick_on_map(tab, 43.0, 4.0)
  var has_had_news = false
  while tab.count(css(".destination")) == 1 {
    wait(400ms)
    has_had_news = has_had_news or not tab.texts(css(".toast")).is_empty()
    expect are_notices_clear(tab)
  }

  expect has_had_news
}

test "where there's room for fewer notices, she's shown the latest" {
  tab = open_town(width: 1280, height: 800)
  hold(tab, "up", 3s)
  for (width, height, count) in [(1280, 800, 3), (1280, 720, 2), (1000, 600, 1), (390, 780, 1)] {
    tab.resize(width, height)
    news = tab.texts(css(".toast"))
    expect news.size == count and news[0].starts_with("The crowded view.")
  }
}

// The windows, of those for the layouts and some drawn ones, in which a notice is in her way.
fn notice_misfits(tab: BrowserTab, seed: Int) -> List<(Int, Int)> {
  var rng = random.new(seed)
  drawn = List.filled_by(12, _ => (560 + rng.below(800), 300 + rng.below(600)))
  upright = List.filled_by(4, _ => (320 + rng.below(240), 568 + rng.below(300)))
  misfits(tab, layout_windows[..] + [(560, 300)] + drawn + upright, _ => {
    // Her watch is slow, so if the logbook can be emptied, it gets a find after each wait.
    save_logbook(tab, [])
    wait(600ms)
    are_notices_clear(tab)
  })
}

test "in a window of any shape, whatever she's doing, no notice is in her way" {
  set_time_limit(480s)
  is_full = each(false, true)
  tab = open_town()
  tab.set_storage_full(is_full)
  walk_by_map(tab, 0.0, 100.0)
  come_back(tab)
  tab.click("Not now")
  expect notice_misfits(tab, 1) == []
  tab.press("e")
  tab.click("Take the errand")
  expect notice_misfits(tab, 2) == []

  // The cards are at their tallest with a lost errand and a poster.
  tab.resize(1000, 600)
  walk_by_map(tab, 0.0, 61.0)
  tab.press("b")
  expect notice_misfits(tab, 3) == []
  expect tab.count(css(".late_by_watch, #poster")) == 2
  expect if is_full { tab.is_visible(cannot_save) } else { tab.texts(css(".toast")).size > 0 }
  tab.press("p")
  expect notice_misfits(tab, 4) == []
}
