import test_tabs { css, wait }
import ../helpers { hold, open_town, text_of }
import ../layout { are_within }

with test_tabs

test "the help lists the keys, and they do nothing while it's open" {
  tab = open_town()
  tab.press("?")
  expect tab.has_text(css("dialog"), "Look back, or ahead")
  for words in ["Pause, or walk on", "Back 0.1 s", "Go to the present", "Standing here, or"] {
    expect tab.has_text(css("dialog"), words)
  }

  tab.press("p")
  hold(tab, "up", 1s)
  tab.press("l")
  tab.click("Back to the street")
  wait(1s)
  expect tab.count(css("dialog, #label")) == 0 and text_of(tab, "#speed") == "0.0%"
}

test "the help opens at its top, though it's taller than the window" {
  tab = open_town()
  tab.press("?")
  expect are_within(tab, tab.bounding_box(css("dialog")), "dialog h2, dialog button")
}
