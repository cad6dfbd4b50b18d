// Steps that the page's tests share.
import json
import test_tabs { BrowserTab, TestColor, css, open_blank_tab, wait }
import ./rules/effects { Effect }
import ./rules/errands { Errand }
import ./rules/eye { Pose }
import ./rules/logbook { Entry, Find, Logbook }
import ./rules/posters { Poster }
import ./rules/walker { Walker }

// The slider's place for 60% of light speed, where the Lorentz factor is 1.25 and the Doppler
// factor is 2. It's a hair over walker.tests' `three_fifths`, which the speedometer rounds down to
// 59.9%.
pub const sixty_on_the_slider = "6935"

// Opens the page with few frames a second, since each is painted in software.
pub fn open_town(
  width: Int = 1000,
  height: Int = 600,
  has_touch_screen: Bool = false,
) -> BrowserTab {
  tab = open_blank_tab()
  if has_touch_screen { tab.add_touch_screen() }
  tab.resize(width, height)
  tab.set_frame_rate(5)
  tab.visit("/")
  wait(400ms)
  tab
}

pub fn text_of(tab: BrowserTab, selector: Str) -> Text { tab.texts(css(selector)).join(" | ") }

pub fn hold(tab: BrowserTab, key: Str, time: Duration) {
  tab.key_down(key)
  wait(time)
  tab.key_up(key)
}

// The seconds past six o'clock that a reading such as "5:59:41.5" stands for.
pub fn seconds_on(reading: Str) -> F64 {
  parts =
    reading.split(':').list().map(part => part.to_float() else panic("{reading} isn't a time"))
  (parts[0] - 6.0) * 3600.0 + parts[1] * 60.0 + parts[2]
}

// Clicks the map at a spot that's given in the town's meters.
pub fn pick_on_map(tab: BrowserTab, x: F64, y: F64) {
  tab.point_at(css("#map"), x, -y)
  tab.pointer_down()
  tab.pointer_up()
}

// The numbers in the transform of the map's arrow, which is "translate(X Y) rotate(DEGREES)".
fn arrow_on_map(tab: BrowserTab) -> List<F64> {
  transform = tab.attribute(css("#you"), "transform") else panic("the arrow has no transform")
  transform
    .replace("translate(", "")
    .replace("rotate(", "")
    .replace(")", "")
    .words()
    .list()
    .filter_map(word => word.to_float())
}

// Where the map's arrow is, in meters.
pub fn spot_on_map(tab: BrowserTab) -> (F64, F64) {
  numbers = arrow_on_map(tab)
  (numbers[0], -numbers[1])
}

pub fn degrees_on_map(tab: BrowserTab) -> F64 { arrow_on_map(tab)[2] }

// Walks her up the High Street to the florist, facing north, and starts a conversation.
pub fn talk_to_florist(tab: BrowserTab) {
  tab.type("Pace", "16000")
  wait(4200ms)
  tab.press("space")
  wait(1200ms)
  tab.click("Talk to the florist")
}

// Presses one of the offer's buttons, sets the slider, and waits for the run to end.
pub fn run_at(tab: BrowserTab, button: Str, pace: Str) {
  tab.click(button)
  tab.type("Pace", pace)
  wait_for_the_end(tab)
}

pub fn wait_for_the_end(tab: BrowserTab) {
  expect test_tabs.becomes_true(12s, () => tab.count(css("#errand .under_way")) == 0)
}

// The moonflower's demonstration is over, and took the times in `promise`, which the offer gave.
pub fn expect_shown_as_promised(tab: BrowserTab, promise: Str) {
  expect text_of(tab, "#errand [role=status].arrived") == "That's the way. Now try it yourself."
  times = tab.texts(css("#errand b"))
  (watch, town) = (times[0].replace(" of 11", ""), times[1].replace(" of 32", ""))
  expect promise.ends_with("takes {watch} on your watch, and {town} in town.")
}

// A new visit, as far as her arrival with the moonflower.
pub fn first_run(pace: Str = "19500") -> BrowserTab {
  tab = open_town()
  talk_to_florist(tab)
  run_at(tab, "Take the errand", pace)
  tab
}

pub fn walk_by_map(tab: BrowserTab, x: F64, y: F64) {
  pick_on_map(tab, x, y)
  expect test_tabs.becomes_true(30s, () => tab.count(css(".destination")) == 0)
}

// Leaves her standing by the florist and facing north, and starts a conversation.
pub fn come_back(tab: BrowserTab) {
  walk_by_map(tab, 0.0, 36.0)
  walk_by_map(tab, 0.0, 54.0)
  tab.click("Talk to the florist")
}

// Saves a logbook with just these finds, as another tab or an earlier visit would have.
pub fn save_logbook(tab: BrowserTab, finds: [Find]) {
  var book = Logbook()
  for find in finds { book.add(Entry { find, pose: Pose.of(Walker()) }) }
  tab.store(:local, "logbook", json.encode(book))
}

// A new visit, in a window of 1280 by 720, whose saved logbook has every find.
pub fn open_with_full_logbook() -> BrowserTab {
  tab = open_town(width: 1280, height: 720)
  save_logbook(
    tab,
    Effect.all.map(effect => Find.effect(effect))
      + Poster.all.map(poster => Find.poster(poster))
      + Errand.all.map(errand => Find.sight(errand)),
  )

  tab.reload()
  wait(400ms)
  tab
}

// Opens the logbook, asks to erase it, and presses a button in answer.
pub fn ask_to_erase(tab: BrowserTab, answer: Str) {
  tab.press("l")
  tab.click("Erase the logbook")
  tab.click(answer)
}

// On a new visit she stands for 0.4 s, holds the up arrow for 5.2 s, and pauses.
pub fn sprint_and_pause() -> BrowserTab {
  tab = open_town(width: 1280, height: 800)
  hold(tab, "up", 5200ms)
  tab.press("p")
  tab
}

pub fn dashboard_of(tab: BrowserTab) -> Text { text_of(tab, "#watch, #speed, #town-time") }

pub fn press_times(tab: BrowserTab, key: Str, times: Int) {
  for _ in 0..times { tab.press(key) }
}

// A few of the picture's pixels, from all over the top left 1000 by 600.
pub fn pixels(tab: BrowserTab) -> List<TestColor> {
  List.filled_by(
    12,
    i => tab.color_at(css("#street"), F64(50 + i % 4 * 290), F64(100 + i / 4 * 220)),
  )
}

// The grown flower's petals and its yellow heart all have far more red than the wall behind them.
pub fn is_flower_ahead(tab: BrowserTab) -> Bool {
  tab.color_at(css("#street"), 500.0, 250.0).r > 180
}

// The road and its flagstones, as she sees them at rest.
pub fn is_paving(color: TestColor) -> Bool { 70 < color.r < 95 and 100 < color.b < 125 }

// How many of the five blooms have their yellow hearts where they should be once they're grown, on
// a canvas of 16 by 9 that's painted from (0, `y`), facing north.
pub fn blooms_shown(tab: BrowserTab, canvas: Str, y: F64) -> Int {
  box = tab.bounding_box(canvas)
  (middle, horizon) = (box.width / 2.0, 0.58 * box.height)
  scale = middle / (172.9 - y)
  [(-7.5, 4.0), (7.2, 4.6), (-4.2, 7.6), (4.4, 8.4), (0.0, 5.2)].count(((x, z)) => {
    color = tab.color_at(canvas, middle + x * scale, horizon - (z - 1.7) * scale)
    color.r > 230 and 180 < color.g < 220 and color.b < 110
  })
}

// The colors of a patch of a canvas. Its middle is given as shares of the width and the height.
pub fn colors_near(tab: BrowserTab, canvas: Str, across: F64, down: F64) -> List<TestColor> {
  box = tab.bounding_box(canvas)
  List.filled_by(25, i => {
    (x, y) = (across + 0.01 * F64(i % 5 - 2), down + 0.01 * F64(i / 5 - 2))
    tab.color_at(canvas, x * box.width, y * box.height)
  })
}

// Nothing but the fountain's drops is this pale a blue.
pub fn is_spray(color: TestColor) -> Bool {
  190 < color.r < 225 and color.g > 225 and color.b > 240
}

// The evening sky is blue high up, so this is a balloon's stripe or a rocket's sparks.
pub fn is_red(color: TestColor) -> Bool { color.r > color.b + 20 and color.r > color.g + 50 }
