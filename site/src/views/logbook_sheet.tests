import test_tabs { BrowserTab, css, in_row, role, wait }
import ../helpers {
  ask_to_erase, first_run, open_town, open_with_full_logbook, spot_on_map, text_of,
}

with test_tabs

// At 46% of light speed she catches the blueshift and reads the first poster, and nothing else.
fn walk_briskly(tab: BrowserTab) {
  tab.type("Pace", "5000")
  wait(3s)
}

test "an empty logbook has hints, and no explanations" {
  tab = open_town()
  tab.press("l")
  expect tab.texts(role(:tab)) == ["Effects 0/14", "Posters 0/4", "Sights 0/4"]
  expect tab.count(css("article .hint")) == 14 and tab.count(css("article canvas")) == 0
  expect tab.is_enabled("Erase the logbook")
  expect text_of(tab, ".preface")
    == "Effects are caught one at a time, two seconds apart, so a short dash may miss some."
  tab.click("Posters 0/4")
  expect tab.count(css(".preface")) == 0
  expect tab.texts(css("article .hint"))[2..] == [
    "Walk toward it at 90% to 96% of light speed.",
    "Pass under it and look back, at 45% to 77% of light speed.",
  ]
}

test "a full logbook is counted, leaves nothing to hint at, and explains each poster and sight" {
  set_time_limit(120s)
  tab = open_with_full_logbook()
  expect text_of(tab, "#finds") == "22/22"
  expect text_of(tab, "#hint p")
    == "Your logbook is full, and you're younger than you should be. Enjoy the evening."
  tab.press("l")
  tab.click("Posters 4/4")
  (titles, pages) = (tab.texts(css("article h3")), tab.texts(css("article p")))
  expect titles[1] == "The West Lane poster" and titles[3] == "The North End poster"
  expect pages[1]
    == "Its ink glows at 1600 nm, and eyes see only from 400 to 700. Walking toward it squeezes its waves into that range at 69% to 88% of light speed."
  expect pages[3]
    == "Its ink glows at 250 nm, and eyes see only from 400 to 700. Walking away stretches its waves into that range at 45% to 77% of light speed."
  tab.click("Sights 4/4")
  expect tab.texts(css("article p"))[3]
    .starts_with("You had 58 seconds of town time, and only 22 of your own.")
}

test "what she catches is announced once, explained, and kept after a reload" {
  tab = open_town()
  walk_briskly(tab)
  expect tab.count(css(".toast"), showing: "Blueshift") == 1 and text_of(tab, "#finds") == "2/22"
  tab.reload()
  tab.press("l")
  expect tab.texts(role(:tab)) == ["Effects 1/14", "Posters 1/4", "Sights 0/4"]
  expect tab.has_text(css("article"), "This is the Doppler effect.")

  // She passes 25% in the third frame, by when her rapidity is 0.36.
  expect text_of(tab, "article small") == "At 34.5% of light speed, 6:00:01 town time"
  sky = tab.color_at(css("article canvas"), 160.0, 3.0)
  expect sky.a == 255 and sky.r + sky.g + sky.b > 60
  tab.click("Posters 1/4")
  expect text_of(tab, ".frame.poster") == "WELCOME, WALKER!"
}

test "effects that show together are announced two seconds apart, and each is explained" {
  tab = open_town()
  tab.type("Pace", "8000")

  // The blueshift is caught after 0.6 s, and the crowding shows from 1.2 s.
  wait(2300ms)
  expect tab.count(css(".toast"), showing: "Blueshift") == 1
  expect tab.count(css(".toast"), showing: "The crowded view") == 0
  wait(600ms)
  expect tab.count(css(".toast"), showing: "The crowded view") == 1

  // Each gets its own explanation.
  tab.press("l")
  pages = tab.texts(css("article p"))
  expect pages[0].ends_with("This is the Doppler effect.")
  expect pages[1].ends_with("This is called aberration.")
}

test "the logbook is erased only if she says so" {
  tab = open_town()
  walk_briskly(tab)
  tab.press("l")
  tab.click("Erase the logbook")
  expect tab.is_visible("Erase your logbook and start over?")
  tab.click("Cancel")
  expect text_of(tab, "#finds") == "2/22"
  tab.click("Erase the logbook")
  tab.click("Erase")
  expect text_of(tab, "#finds") == "0/22" and tab.count(css("article canvas")) == 0
}

test "erasing an empty logbook starts the visit over" {
  tab = open_town()
  tab.type("Pace", "1000")
  wait(3s)
  expect text_of(tab, "#finds") == "0/22" and spot_on_map(tab).1 > 25.0
  ask_to_erase(tab, "Erase")
  expect text_of(tab, "#watch, #speed") == "6:00:00.0 | 0.0%" and spot_on_map(tab) == (0.0, 24.0)
}

test "a hint's button walks her to where it can be followed" {
  set_time_limit(120s)
  tab = open_town()
  tab.press("l")
  tab.click(in_row("The wave of lanterns", "Walk me there"))
  wait(8s)
  expect (spot_on_map(tab).1 - 60.0).abs() < 1.1 and text_of(tab, "#speed") == "0.0%"
  expect test_tabs.becomes_true(
    12s,
    () => tab.count(css(".toast"), showing: "The wave of lanterns") == 1,
  )
}

test "the page of a sight that she has earned still walks her to its giver" {
  set_time_limit(120s)
  tab = first_run()
  tab.press("l")
  tab.click("Sights 1/4")
  tab.click("Walk me to the florist")
  wait(19s)
  tab.press("e")
  expect tab.is_visible("Take the errand")
}

test "the button for the clocks that disagree works before she has taken a step" {
  set_time_limit(120s)
  tab = open_town()
  tab.press("l")
  tab.click(in_row("Clocks that disagree", "Walk me there"))
  expect test_tabs.becomes_true(
    12s,
    () => tab.count(css(".toast"), showing: "Clocks that disagree") == 1,
  )
}

test "a key that's held as the logbook opens isn't stuck when it closes" {
  tab = open_town()
  tab.key_down("up")
  wait(1s)
  tab.press("l")
  tab.key_up("up")
  tab.click("Close the logbook")
  wait(2s)
  expect text_of(tab, "#speed") == "53.7%"
}

test "a saved logbook that can't be read gives an empty one" {
  tab = open_town()
  tab.store(:local, "logbook", `{"entries":[{"find":"dragon"}]}`)
  tab.reload()
  expect text_of(tab, "#finds") == "0/22"
  walk_briskly(tab)
  expect text_of(tab, "#finds") == "2/22"
}

test "with no room to save, a find is still announced just once" {
  tab = open_town(width: 1280, height: 800)
  tab.set_storage_full(true)
  walk_briskly(tab)
  expect tab.count(css(".toast"), showing: "Poster read") == 1
  expect tab.count(css(".toast"), showing: "Blueshift") == 1
}

test "news of a find doesn't cover a dialog" {
  tab = open_town(width: 1280, height: 800)
  walk_briskly(tab)
  expect tab.texts(css(".toast")).size == 2
  tab.press("?")
  expect tab.texts(css(".toast")).is_empty()
}
