import test_tabs { BrowserTab, css, wait }
import ../helpers { hold, open_town, spot_on_map, text_of, walk_by_map }
import ../rules/eye { Eye, Pose, eye_at }
import ../rules/outing { Outing }
import ../rules/pilot { Input }
import ../rules/vantages { East, North, lens_at, spot_near }
import ../rules/vector { Vector }
import ../rules/walker { Heading, Pace }

test "the tower keeps its tag all through a sprint toward it, in a window of any size" {
  (width, height) = each((320.0, 568.0), (390.0, 780.0), (640.0, 300.0), (1280.0, 800.0))
  var sprint = Outing()
  while sprint.walker.spot().y < 100.0 {
    sprint.tick(Input { throttle: :faster })
    expect tags_for(Lens(sprint.eye(), width, height)).first()?.reading.clock == clocks.tower
  }
}

test "another clock still gets no tag while it looks small" {
  in_lane = eye_at(Vector(-44.0, 20.0), north: 0)
  expect tags_for(Lens(in_lane, 1600.0, 800.0)).map(tag => tag.reading.clock.name) == ["West Lane"]
  expect tags_for(Lens(in_lane, 800.0, 400.0)).is_empty()
}

fn tags_shown(tab: BrowserTab) -> Text { text_of(tab, "[data-clock] :is(span, small)") }

test "from the east side of the square the tower has a tag, and its clock counts" with test_tabs {
  set_time_limit(120s)
  tab = open_town(width: 1280, height: 720)
  walk_by_map(tab, 44.0, 90.0)
  hold(tab, "left", 1200ms)
  wait(5s)
  expect tags_shown(tab) == "Gate Tower | light 12.7 s old | West Lane | light 23.3 s old"
  expect tab.stored(:local, "logbook")?.contains("old_light") == true
}

test "from the Quay, with houses in the way, the tower has no tag" with test_tabs {
  set_time_limit(120s)
  tab = open_town(width: 1280, height: 720)
  walk_by_map(tab, 44.0, 30.0)
  walk_by_map(tab, 44.0, 34.0)
  hold(tab, "left", 400ms)
  expect tags_shown(tab) == "The Quay | light 6.8 s old"
}

test "before the gate and under it, the clocks beyond the archway have tags" with test_tabs {
  set_time_limit(120s)
  tab = open_town(width: 1280, height: 720)
  walk_by_map(tab, 0.0, 100.0)
  expect spot_on_map(tab) == (0.0, 99.2) and tags_shown(tab) == "North End | light 13.0 s old"
  walk_by_map(tab, 0.0, 118.0)
  tab.press("b")
  wait(1s)
  expect spot_on_map(tab) == (0.0, 117.2)
  expect tags_shown(tab)
    == "The Green | light 13.3 s old | High Street | light 18.1 s old | The Quay | light 18.7 s old"
}

test "the tower has its tag from the Green, and from so near that its top is out of view" {
  for spot in [Vector(-29.0, 92.0), Vector(0.0, 86.0)] {
    lens = Lens(Eye(Pose.standing(spot, clocks.tower.center, 0)), 1280.0, 720.0)
    expect tags_for(lens).count(tag => tag.reading.clock == clocks.tower) == 1
  }
}

test "a clock in sight has one tag in the window, unless it's small or another tag is there" (
  x: East,
  y: North,
  heading: Heading,
  pace: Pace,
  window: u8,
) {
  for glance in 0..360_000 by 15_000 {
    lens = lens_at(spot_near(x, y), heading, pace, glance, window)
    tags = tags_for(lens)
    expect tags.all(tag => 66.0 <= tag.x <= lens.width - 66.0 and 48.0 <= tag.y <= lens.height)
    for reading in clocks.in_sight(lens) {
      dot = lens.project(reading.hub)
      radius = reading.clock.radius * dot.scale
      count = tags.count(tag => tag.reading == reading)
      is_crowded = tags.any(tag => (tag.x - dot.x).hypot(tag.y - dot.y) < 250.0 + 2.0 * radius)
      expect count == 1
        or (count == 0 and reading.clock != clocks.tower and (radius < 5.0 or is_crowded))
    }
  }
}
