import test_tabs { css, wait }
import ./helpers { degrees_on_map, hold, open_town, sixty_on_the_slider, text_of }

with test_tabs

const picture = css("#street")

test "the up arrow speeds her up, she keeps that speed, and Space stops her" {
  tab = open_town()
  hold(tab, "up", 1s)
  wait(1s)
  expect text_of(tab, "#speed") == "53.7%"  // This is tanh(0.6).
  hold(tab, "s", 200ms)
  expect text_of(tab, "#speed") == "29.1%"
  tab.press("space")
  wait(1s)
  expect text_of(tab, "#speed") == "0.0%"
}

test "Space stops her even after a button has been clicked, and doesn't press that button" {
  tab = open_town()
  tab.type("Pace", sixty_on_the_slider)
  tab.click("Look back")
  wait(1s)
  tab.press("space")
  wait(1s)
  expect text_of(tab, "#speed") == "0.0%"
  expect tab.attribute("Look back", "aria-pressed") == "true"
}

test "Space stops her even if she lets go of the up arrow a moment later" {
  tab = open_town()
  tab.key_down("up")
  wait(1s)
  tab.press("space")
  wait(200ms)
  tab.key_up("up")
  wait(1s)
  expect text_of(tab, "#speed") == "0.0%"
}

test "a pace that she sets holds, whichever key was down, until she presses a key again" {
  set_time_limit(120s)
  key = each("up", "w", "down", "right")
  tab = open_town()
  for way in ["Space", "Stop", "Pace"] {
    tab.type("Pace", "3000")
    tab.key_down(key)
    wait(400ms)
    match way {
      "Space" => tab.press("space")
      "Stop" => tab.click("Stop")
      else => tab.type("Pace", "1010")
    }

    // A key that steers goes on steering.
    heading = tab.attribute(css("#you"), "transform")?.cut_last(' ').1
    tab.key_repeat(key)
    wait(600ms)
    tab.key_up(key)
    expect text_of(tab, "#speed") == if way == "Pace" { "10.0%" } else { "0.0%" }
    expect (tab.attribute(css("#you"), "transform")?.cut_last(' ').1 != heading) == (key == "right")
  }

  hold(tab, "up", 400ms)
  expect text_of(tab, "#speed") == "32.8%"  // This is tanh(0.101 + 0.24).
}

test "keys and drags both turn her, and a drag that's interrupted turns her no further" {
  tab = open_town()
  sky = tab.color_at(picture, 500.0, 150.0)
  hold(tab, "right", 1s)
  wall = tab.color_at(picture, 500.0, 150.0)
  expect wall != sky

  // Six tenths of the view's width is the 90 degrees that the key turned her.
  tab.finger_down(picture, 800.0, 300.0)
  tab.finger_move(picture, 200.0, 300.0)
  tab.cancel_touch()
  tab.point_at(picture, 900.0, 420.0)
  wait(1s)
  expect tab.color_at(picture, 500.0, 150.0) == sky
}

test "of two keys that disagree, slowing down wins, and left and right cancel" {
  tab = open_town(width: 1280, height: 720)
  tab.key_down("up")
  wait(1s)
  hold(tab, "down", 200ms)
  tab.key_up("up")
  expect text_of(tab, "#speed") == "29.1%"
  tab.key_down("left")
  hold(tab, "right", 1s)
  tab.key_up("left")
  expect degrees_on_map(tab) == 0.0 and text_of(tab, "#speed") == "29.1%"
}

test "an arrow does nothing while Ctrl is down" {
  tab = open_town(width: 1280, height: 720)
  tab.key_down("ctrl")
  hold(tab, "up", 1s)
  expect text_of(tab, "#speed") == "0.0%"
}

test "a key that's still down as she leaves for another tab is let go" {
  tab = open_town(width: 1280, height: 720)
  tab.key_down("up")
  wait(1s)
  tab.hide()
  tab.show()
  wait(2s)
  expect text_of(tab, "#speed") == "53.7%"
}
