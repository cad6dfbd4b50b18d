import test_tabs { css, wait }
import ./helpers {
  blooms_shown, hold, open_town, seconds_on, sixty_on_the_slider, spot_on_map, text_of,
}

with test_tabs

test "the first walk in README.md goes as it says" {
  set_time_limit(240s)
  tab = open_town(width: 1280, height: 720)
  expect text_of(tab, "[data-clock='Gate Tower'] small, #poster p")
    == "light 22.8 s old | Too red to see. Walk toward it faster."

  hold(tab, "up", 1s)
  expect text_of(tab, "#finds, #poster p, #speed") == "2/22 | “WELCOME, WALKER!” | 53.7%"

  wait(9s)
  expect not tab.is_visible("Talk to the florist")
  wait(2s)
  expect tab.is_visible("Talk to the florist")
  tab.press("e")
  expect text_of(tab, "dialog dd")
    == "11 s until the bud opens in your hand | 32 s until the gardener goes home"

  tab.click("Take the errand")
  hold(tab, "up", 7s)
  expect text_of(tab, "#errand p, #errand b")
    == "It's planted just in time. Watch it grow! | 5.5 s of 11 | 26.0 s of 32"
  wait(15s)
  expect blooms_shown(tab, css("#street"), spot_on_map(tab).1) == 5

  tab.press("l")
  tab.click("Sights 1/4")
  expect tab.texts(css("article p"))[0]
    .starts_with("You had 32 seconds of town time, and only 11 of your own.")
}

test "while she stands, her watch keeps town time" {
  tab = open_town()
  before = seconds_on(text_of(tab, "#watch"))
  wait(3s)
  expect seconds_on(text_of(tab, "#watch")).is_near(before + 3.0, 0.11)
  expect text_of(tab, "#watch") == text_of(tab, "#town-time")
  expect text_of(tab, "#speed, #lag, #gamma") == "0.0 s behind | 0.0% | 1.00× your watch"
}

test "at 60% of light speed, four seconds on her watch are five in town" {
  tab = open_town()
  tab.type("Pace", sixty_on_the_slider)
  wait(2s)
  expect text_of(tab, "#speed, #gamma") == "60.0% | 1.25× your watch"
  (watch, town) = (seconds_on(text_of(tab, "#watch")), seconds_on(text_of(tab, "#town-time")))
  wait(4s)
  expect seconds_on(text_of(tab, "#watch")).is_near(watch + 4.0, 0.11)
  expect seconds_on(text_of(tab, "#town-time")).is_near(town + 5.0, 0.11)

  // She lost a tenth of a second in getting up to speed, and a quarter of each second since.
  expect text_of(tab, "#lag") == "1.3 s behind"
}

test "a hidden tab doesn't carry her off" {
  tab = open_town()
  before = seconds_on(text_of(tab, "#watch"))
  tab.hide()
  wait(1m)
  tab.show()
  wait(400ms)
  expect seconds_on(text_of(tab, "#watch")) < before + 1.0
}

test "the tower's tag is 22.8 seconds behind town time, and races once she walks toward it" {
  tab = open_town()
  tag = "[data-clock='Gate Tower']"
  behind = seconds_on(text_of(tab, "#town-time")) - seconds_on(text_of(tab, "{tag} b"))
  expect behind.is_near(22.84, 0.1)
  expect text_of(tab, "{tag} small") == "light 22.8 s old"

  tab.type("Pace", sixty_on_the_slider)
  wait(2s)
  expect text_of(tab, "{tag} small") == "ticking at 1.99×"
  before = seconds_on(text_of(tab, "{tag} b"))
  wait(2s)
  expect seconds_on(text_of(tab, "{tag} b")).is_near(before + 3.97, 0.11)
}

test "the first poster is blank at rest, reads at a brisk pace, and is blank again at a sprint" {
  tab = open_town()
  expect text_of(tab, "#poster .caption").lower_ascii() == "poster · ink arrives at 900 nm"
  expect text_of(tab, "#poster p") == "Too red to see. Walk toward it faster."
  tab.type("Pace", "5000")
  wait(2s)
  expect text_of(tab, "#poster p") == "“WELCOME, WALKER!”"
  tab.type("Pace", "12000")
  wait(1200ms)
  expect text_of(tab, "#poster p") == "Now it's too violet to see. Slow down."
}

test "nothing that she does at random breaks the page" {
  set_time_limit(120s)
  open_town().run_random_steps(40)
}
