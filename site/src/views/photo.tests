import json
import test_tabs { css }
import ../helpers {
  blooms_shown, colors_near, is_paving, is_red, is_spray, open_town, open_with_full_logbook,
}
import ../rules/effects { Effect }
import ../rules/logbook { Entry, Logbook }
import ../rules/spacetime { Point, Stride }

with test_tabs

fn photo_on_page(number: Int) -> Text { css("article:nth-of-type({number}) canvas") }

// Each has a house close behind her, as x, y and facing.
const backs_to_the_wall = [
  (0, -3_000_000, 0),
  (-47_820_899, 17_262_989, 59_932),
  (39_856_007, -3_131_479, 357_195),
  (-881_852, 148_453_469, 64_385),
]

test "a picture in the logbook shows the town ahead of her, and not the house behind" {
  set_time_limit(120s)
  var book = Logbook()
  for i, (x, y, facing) in backs_to_the_wall {
    pose = Pose { point: Point { x, y, z: 1_700_000 }, town_time: 0, stride: Stride {}, facing }
    book.add(Entry { find: :effect(Effect.all[i]), pose })
  }

  tab = open_town(width: 1280, height: 720)
  tab.store(:local, "logbook", json.encode(book))
  tab.press("l")
  for number in 1..=4 {
    photo = photo_on_page(number)
    box = tab.bounding_box(photo)
    colors = List.filled_by(35, i => {
      tab.color_at(
        photo,
        F64(1 + i % 7) / 8.0 * box.width,
        F64(1 + 2 * (i / 7)) / 10.0 * box.height,
      )
    })

    // The last of these are along the bottom.
    expect is_paving(colors[31]) and Set.of(colors).size >= 12
  }
}

test "each sight's picture shows it full grown" {
  set_time_limit(120s)
  tab = open_with_full_logbook()
  tab.press("l")
  tab.click("Sights 4/4")
  expect blooms_shown(tab, photo_on_page(1), 159.0) == 5
  expect colors_near(tab, photo_on_page(2), 0.5, 0.21).any(is_spray)

  // A green rocket and a red one are bursting, and the water is under them.
  fireworks = photo_on_page(3)
  expect colors_near(tab, fireworks, 0.25, 0.17).any(color => color.g > color.r + 50)
  expect colors_near(tab, fireworks, 0.73, 0.3).any(is_red)
  expect colors_near(tab, fireworks, 0.15, 0.62).all(color => color.b > color.r + 30)
  expect colors_near(tab, photo_on_page(4), 0.5, 0.14).any(is_red)
}
