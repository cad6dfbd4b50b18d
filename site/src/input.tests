import test_tabs { wait }
import ./helpers { degrees_on_map, hold, open_town, text_of }

with test_tabs

test "of two keys that disagree, slowing down wins, and left and right cancel" {
  tab = open_town(width: 1280, height: 720)
  tab.key_down("up")
  wait(1s)
  hold(tab, "down", 200ms)
  tab.key_up("up")
  expect text_of(tab, "#speed") == "29.1%"
  tab.key_down("left")
  hold(tab, "right", 1s)
  tab.key_up("left")
  expect degrees_on_map(tab) == 0.0 and text_of(tab, "#speed") == "29.1%"
}

test "an arrow does nothing while Ctrl is down" {
  tab = open_town(width: 1280, height: 720)
  tab.key_down("ctrl")
  hold(tab, "up", 1s)
  expect text_of(tab, "#speed") == "0.0%"
}

test "a key that's still down as she leaves for another tab is let go" {
  tab = open_town(width: 1280, height: 720)
  tab.key_down("up")
  wait(1s)
  tab.hide()
  tab.show()
  wait(2s)
  expect text_of(tab, "#speed") == "53.7%"
}
