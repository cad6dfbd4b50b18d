import test_tabs { css, wait }
import ../helpers { hold, open_town, pick_on_map, spot_on_map, text_of }
import ../rules/effects { Effect }
import ./explanations { explain }
import ./stories { story_of }

with test_tabs

test "a click on a house walks her to the street beside it, where she stops" {
  tab = open_town()
  expect spot_on_map(tab) == (0.0, 24.0)
  pick_on_map(tab, 9.0, 40.0)
  expect tab.count(css(".destination")) == 1
  wait(6s)
  (x, y) = spot_on_map(tab)
  expect (x - 3.0).hypot(y - 40.0) < 1.5
  expect text_of(tab, "#speed") == "0.0%" and tab.count(css(".destination")) == 0
}

test "a click in the middle of the High Street sends her to its middle" {
  tab = open_town()
  pick_on_map(tab, 0.0, 159.0)
  expect tab.attribute(css(".destination"), "cx") == "0"
  expect tab.attribute(css(".destination"), "cy") == "-159"
}

test "a key takes the controls back from the guide, and Stop does too" {
  tab = open_town()
  pick_on_map(tab, 0.0, 160.0)
  wait(1s)
  hold(tab, "left", 200ms)
  expect tab.count(css(".destination")) == 0 and text_of(tab, "#speed") == "53.7%"
  pick_on_map(tab, 0.0, 160.0)
  tab.click("Stop")
  wait(1s)
  expect tab.count(css(".destination")) == 0 and text_of(tab, "#speed") == "0.0%"
}

test "a spot that she picks is walked to, whichever key was down" {
  key = each("up", "down", "left")
  tab = open_town()
  tab.key_down(key)
  wait(200ms)
  pick_on_map(tab, 0.0, 160.0)
  tab.key_repeat(key)
  wait(400ms)
  expect tab.count(css(".destination")) == 1
}

test "the map's arrow turns the way that each key does" {
  tab = open_town()
  hold(tab, "right", 1s)
  expect tab.attribute(css("#you"), "transform")?.ends_with("rotate(90)") == true
  hold(tab, "a", 1400ms)
  expect tab.attribute(css("#you"), "transform")?.ends_with("rotate(324)") == true
}

const symbols = "You | Errand | Poster | Next stop | Houses | Your pick"

test "the map names each place that an errand or a hint mentions, and has a key" {
  var places = Poster.all.map(poster => "{poster.place}")
  for errand in Errand.all { places += story_of(errand).stops + [story_of(errand).giver] }
  prose =
    Errand.all.map(errand => story_of(errand).plea) + Effect.all.map(effect => explain(effect).hint)
  for place in ["gate", "market", "square", "bakery", "lanterns", "big wheel", "water", "tram"] {
    expect prose.any(sentence => sentence.contains(place))
    places.push(place)
  }

  tab = open_town()
  named = text_of(tab, "#map text").lower_ascii()
  for place in places {
    expect named.contains(place.replace("the ", "").lower_ascii())
  }

  expect text_of(tab, ".key li") == symbols and not tab.is_visible("Key")
  boxes = tab.bounding_boxes(css("#map text"))
  expect boxes.all(box => boxes.count(other => other.overlaps(box)) == 1)
}

test "on a phone, either way up, the names and the key take a tap, which doesn't send her off" {
  (wide, high) = each((320, 568), (640, 300))
  tab = open_town(width: wide, height: high)
  expect text_of(tab, "text, .key li") == ""
  tab.tap("Key")
  expect tab.texts(css("dialog text")).size == names.size and text_of(tab, ".key li") == symbols
  sheet = tab.bounding_box(css("dialog"))
  expect sheet.x >= 0.0 and sheet.x + sheet.width <= F64(wide)
  expect sheet.y >= 0.0 and sheet.y + sheet.height <= F64(high)
  tab.tap("Close the map")
  expect tab.count(css("dialog, .destination")) == 0
}
