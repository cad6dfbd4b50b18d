import test_tabs { css, role, wait }
import ../helpers {
  blooms_shown, colors_near, come_back, degrees_on_map, expect_shown_as_promised, first_run, hold,
  is_red, is_spray, open_town, pick_on_map, run_at, save_logbook, spot_on_map, talk_to_florist,
  text_of, wait_for_the_end, walk_by_map,
}
import ../rules/errands { Errand }
import ../rules/guide { Guide }
import ../rules/offers { Offer }
import ../rules/outing { at_doorstep }
import ../rules/vector { Vector }
import ../rules/walker { Controls, Walker, top_pace }

with test_tabs

const status = "#errand [role=status]"

test "the offer gives both deadlines, and time stands still while she thinks" {
  set_time_limit(120s)
  tab = open_town()
  tab.press("e")
  expect tab.count(role(:dialog)) == 0
  talk_to_florist(tab)
  expect text_of(tab, "dialog dd b") == "11 s | 32 s"
  expect tab.texts(css("dialog .watch dd")) == ["11 s until the bud opens in your hand"]
  expect tab.texts(css("dialog .town dd")) == ["32 s until the gardener goes home"]
  expect tab.is_visible("The map's guide keeps to 92% of light speed, which may be too slow.")
  before = text_of(tab, "#watch, #town-time")
  wait(3s)
  expect text_of(tab, "#watch, #town-time") == before
  tab.press("escape")
  wait(1s)
  expect text_of(tab, "#watch, #town-time") != before and tab.count(css("#errand")) == 0
}

test "holding the up arrow gets the moonflower there in time" {
  set_time_limit(240s)
  tab = open_town()
  talk_to_florist(tab)
  tab.press("enter")
  expect text_of(tab, "#errand b") == "0.0 s of 11 | 0.0 s of 32"
  expect tab.count(css(".goal")) == 1 and not tab.is_visible("Talk to the florist")
  expect text_of(tab, "#pin") == "{(160.0 - spot_on_map(tab).1).to_fixed(0)} m"
  tab.key_down("up")
  wait(7s)
  expect text_of(tab, status) == "It's planted just in time. Watch it grow!"
  expect tab.count(css(".goal")) == 0

  // She's brought to rest before the flower, though the key is still down.
  tab.key_repeat("up")
  wait(14s)
  expect text_of(tab, "#speed") == "0.0%" and (spot_on_map(tab).1 - 159.0).abs() < 1.1
  petal = tab.color_at(css("#street"), 500.0, 250.0)
  expect min(petal.r, min(petal.g, petal.b)) > 230

  // The flower is still there on her next visit.
  tab.reload()
  pick_on_map(tab, 0.0, 159.0)
  wait(18s)
  again = tab.color_at(css("#street"), 500.0, 250.0)
  expect min(again.r, min(again.g, again.b)) > 230
  tab.press("l")
  expect tab.texts(role(:tab))[2] == "Sights 1/4"
}

test "however fast she brings the moonflower, she's pulled up facing it, and sees it grow" {
  set_time_limit(240s)
  (pace, times) = each(("", "6.5 s of 11 | 26.7 s of 32"), ("19500", "9.2 s of 11 | 27.3 s of 32"))
  tab = open_town(width: 1280, height: 720)
  talk_to_florist(tab)
  tab.click("Take the errand")
  if pace == "" { tab.key_down("up") } else { tab.type("Pace", pace) }
  wait_for_the_end(tab)
  expect text_of(tab, "#errand b") == times

  var y = spot_on_map(tab).1
  for _ in 0..14 {
    wait(200ms)
    expect degrees_on_map(tab) == 0.0 and spot_on_map(tab).1 >= y
    y = spot_on_map(tab).1
  }

  expect text_of(tab, "#speed") == "0.0%" and blooms_shown(tab, css("#street"), y) == 0
  wait(15s)
  expect blooms_shown(tab, css("#street"), y) == 5
}

test "the map gets the key of ice there in time, and she's left facing the fountain" {
  set_time_limit(240s)
  tab = open_town(width: 1280, height: 720)
  walk_by_map(tab, 43.0, 4.0)
  tab.click("Talk to the ice carver")
  tab.click("Take the errand")
  pick_on_map(tab, 26.0, 75.0)
  wait_for_the_end(tab)
  expect text_of(tab, "#errand b") == "9.1 s of 11 | 20.3 s of 24"
  expect text_of(tab, status) == "The key turns, and the fountain plays."
  wait(10s)
  expect text_of(tab, "#speed") == "0.0%"
  expect spot_on_map(tab) == (29.4, 71.0) and degrees_on_map(tab) == 329.0
  expect colors_near(tab, css("#street"), 0.5, 0.35).any(is_spray)
  expect text_of(tab, "[data-clock='Gate Tower'] small") == "light 13.6 s old"
}

test "the map wins her twin's wager, and she's left where the whole balloon is in view" {
  set_time_limit(240s)
  tab = open_town(width: 1280, height: 720)
  walk_by_map(tab, -9.0, 86.0)
  tab.click("Talk to your twin")
  tab.click("Take the errand")
  pick_on_map(tab, 0.0, 2.0)
  expect test_tabs.becomes_true(15s, () => tab.has_text(css(status), "Hurry to your twin."))
  pick_on_map(tab, -14.0, 84.0)
  wait_for_the_end(tab)
  expect text_of(tab, status) == "She's the older twin now, and up goes the balloon."
  wait(25s)
  (x, y) = spot_on_map(tab)
  expect text_of(tab, "#speed") == "0.0%" and 24.0 <= (x + 27.0).hypot(y - 80.0) <= 26.0

  // Its stripes are in the middle of the view, and there's sky all along the top.
  expect colors_near(tab, css("#street"), 0.5, 0.15).any(is_red)
  for across in 520..=760 by 20 {
    sky = tab.color_at(css("#street"), F64(across), 2.0)
    expect sky.b > 2 * sky.r
  }
}

test "a sight is entered once, as she arrives, and she's then free to walk on" {
  set_time_limit(240s)
  tab = open_town()
  talk_to_florist(tab)
  tab.click("Take the errand")
  hold(tab, "up", 7s)
  tab.press("l")
  tab.click("Sights 1/4")
  expect tab.texts(css("article p"))[0]
    .starts_with("You had 32 seconds of town time, and only 11 of your own.")
  tab.click("Close the logbook")
  save_logbook(tab, [])

  // The finished run is still on its card, but it doesn't count again, or let go of her keys.
  hold(tab, "down", 2s)
  expect text_of(tab, "#speed") == "0.0%" and tab.count(css("#errand .arrived")) == 1
  tab.press("l")
  expect tab.texts(role(:tab))[2] == "Sights 0/4"
}

test "she can go back to the start after an arrival, and set a new best by the usual button" {
  set_time_limit(240s)
  tab = first_run()
  tab.click("Back to the start")
  wait(16s)
  expect tab.count(css("#errand")) == 0
  tab.click("Talk to the florist")
  tab.click("Not now")
  come_back(tab)
  run_at(tab, "Take the errand", "21000")
  expect text_of(tab, "{status}, #errand .watch b")
    == "It's planted just in time. Watch it grow! A new best. | 8.4 s of 11"
}

test "dawdling loses the errand, and she can ask for it again" {
  set_time_limit(120s)
  tab = open_town()
  talk_to_florist(tab)
  tab.click("Take the errand")
  wait(11s)
  expect text_of(tab, "#errand b") == "11.0 s of 11 | 11.0 s of 32"
  expect text_of(tab, status) == "Hurry to the North End. Follow the green pin."
  wait(400ms)
  expect text_of(tab, status)
    == "Too late: the bud opens in your hand. More speed would have spared your watch."
  expect text_of(tab, "#errand b") == "over 11 s | 11.0 s of 32"
  tab.press("e")
  tab.click("Take the errand")
  expect text_of(tab, "#errand b") == "0.0 s of 11 | 0.0 s of 32"
  tab.click("Give up")
  expect tab.count(css("#errand")) == 0
}

test "the taper is still alight on the very second of its deadline, and out just after" {
  set_time_limit(240s)
  tab = open_town(width: 1280, height: 720)
  walk_by_map(tab, -43.0, 154.0)
  tab.click("Talk to the firework maker")
  expect text_of(tab, "dialog dd")
    == "15 s until the taper burns out | 41 s until the tide soaks the fuses"
  expect text_of(tab, "#checked").ends_with("takes 9.7 s on your watch, and 33.9 s in town.")
  tab.click("Take the errand")
  wait(15s)
  card = "{status}, #errand .watch b"
  expect text_of(tab, card) == "Hurry to the Quay. Follow the green pin. | 15.0 s of 15"
  wait(200ms)
  expect text_of(tab, card)
    == "Too late: the taper burns out. More speed would have spared your watch. | over 15 s"
}

test "on a phone that's held sideways, a lost errand can be closed" {
  set_time_limit(120s)
  tab = open_town(width: 667, height: 330)
  talk_to_florist(tab)
  tab.click("Take the errand")
  wait(12s)
  expect not tab.bounding_box("Close").overlaps(tab.bounding_box(css(".dashboard")))
  tab.click("Close")
  expect tab.count(css("#errand")) == 0
}

test "the route that she's shown takes the times that the offer gave" {
  set_time_limit(120s)
  tab = open_town()
  talk_to_florist(tab)
  promise = text_of(tab, "#checked")
  tab.click("Show me the route")
  wait(8s)
  expect_shown_as_promised(tab, promise)

  // Watching doesn't earn the sight.
  tab.press("l")
  expect tab.texts(role(:tab))[2] == "Sights 0/4"
}

test "the pin marks the goal, and points to it from the edge when she turns away" {
  set_time_limit(120s)
  tab = open_town()
  talk_to_florist(tab)
  tab.click("Take the errand")
  expect 470.0 < tab.bounding_box(css("#pin")).x < 500.0
  expect tab.attribute(css("#pin"), "data-side") == "ahead"
  hold(tab, "right", 1s)
  expect tab.bounding_box(css("#pin")).x < 20.0
    and tab.attribute(css("#pin"), "data-side") == "left"
  hold(tab, "left", 2s)
  expect tab.bounding_box(css("#pin")).x > 930.0
    and tab.attribute(css("#pin"), "data-side") == "right"
}

test "the pin doesn't say that the goal is ahead when it's straight behind her" {
  set_time_limit(120s)
  tab = open_town()
  talk_to_florist(tab)
  tab.click("Take the errand")
  tab.press("b")
  wait(1s)
  expect tab.attribute(css("#pin"), "data-side") is some("left" | "right")
}

test "a sprint the wrong way is late in town, and she's told to take the shortest way" {
  set_time_limit(240s)
  tab = open_town()
  tab.press("l")
  tab.click("Sights 0/4")
  tab.click("Walk me to the ice carver")
  wait(16s)
  tab.click("Talk to the ice carver")
  tab.click("Take the errand")

  // She sprints up the Quay, and misses the turn into the market.
  hold(tab, "left", 400ms)
  hold(tab, "up", 8s)
  expect text_of(tab, status)
    == "Too late: the water is shut off. Don't linger, and take the shortest way."
  expect text_of(tab, "#errand .town b") == "over 24 s"
  tab.press("l")
  expect tab.texts(role(:tab))[2] == "Sights 0/4"
}

test "with no route in time she gets no offer, until she stops and asks again" {
  set_time_limit(240s)
  tab = open_town()
  pick_on_map(tab, 0.0, 130.0)
  wait(16s)
  hold(tab, "right", 2s)

  // She tears past the florist, heading away from the North End.
  tab.type("Pace", "26500")
  expect test_tabs.becomes_true(8s, () => tab.is_visible("Talk to the florist"))
  tab.press("e")
  expect tab.texts(css("dialog button")) == ["Not now", "Stop here"]
  tab.click("Stop here")
  wait(12s)
  tab.press("e")
  expect tab.texts(css("dialog button")) == ["Not now", "Show me the route", "Take the errand"]
}

test "on her twin's errand, the card names each stop in its turn" {
  start = offers.beside_giver(:twin)
  offer = Offer.find(:twin, start) else panic("it wasn't offered")
  var run = Run(:twin, 22, start), news = Set<Text>()
  for controls in offer.route {
    run = run.after(controls) else break
    news.add(news_of(run, false))
  }

  expect news.keys() == [
    "Hurry to the South End. Follow the green pin.",
    "Hurry to your twin. Follow the green pin.",
    "She's the older twin now, and up goes the balloon.",
  ]
}

// She takes the errand at its giver's doorstep, stands for a while, and follows the checked route.
fn run_after_standing(errand: Errand, ticks: Int) -> Run {
  start = at_doorstep(errand).walker
  offer = Offer.find(errand, start) else panic("it wasn't offered")
  var run = Run(errand, errand.watch_deadline, start)
  for controls in List.filled(ticks, Controls {}) + offer.route {
    run = run.after(controls) else break
  }

  run
}

test "if a wait makes her late in town on the checked route, she's told not to linger" {
  late = run_after_standing(:ice, 4_640 / 4)
  expect in_seconds(late.watch_taken()) == "10.9 s"
  expect news_of(late, false)
    == "Too late: the water is shut off. Don't linger, and take the shortest way."
  expect run_after_standing(:ice, 4_400 / 4).outcome == :arrived
}

// She stands for some ticks, sprints toward the south-west corner for some, and then does her best.
fn run_with_mistakes(errand: Errand, start: Walker, standing: Int, straying: Int) -> Run {
  var run = Run(errand, errand.watch_deadline, start)
  for _ in 0..standing { run = run.after(Controls {}) else break }
  astray = Guide(Vector(-44.0, 0.0), top_pace, :pass)
  for _ in 0..straying { run = run.after(astray.controls(run.latest)) else break }
  for stop in errand.stops() {
    guide = Guide(stop, top_pace, :pass)
    while run.next_stop() == stop { run = run.after(guide.controls(run.latest)) else break }
  }

  run
}

test "however she came to be late in town, the advice names her mistake, and following it works" {
  set_time_limit(120s)
  var causes = Set<(Bool, Bool)>()
  for errand in Errand.all {
    start = at_doorstep(errand).walker
    expect run_with_mistakes(errand, start, 0, 0).outcome == :arrived
    for standing in 0..2_000 by 40 {
      for straying in [0, 600, 1_200] {
        run = run_with_mistakes(errand, start, standing, straying)
        if run.outcome != :late_in_town { continue }
        causes.add((standing > 0, straying > 0))
        advice = news_of(run, false)
        if standing > 0 { expect advice.contains("Don't linger") }
        if straying > 0 { expect advice.contains("take the shortest way") }
      }
    }
  }

  // Each mistake was enough by itself, and they were tried together too.
  expect causes.size == 3
}
