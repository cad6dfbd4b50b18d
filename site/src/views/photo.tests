import json
import test_tabs { css }
import ../helpers { is_paving, open_town }
import ../rules/effects { Effect }
import ../rules/logbook { Entry, Logbook }
import ../rules/spacetime { Point, Stride }

with test_tabs

// Each has a house close behind her, as x, y and facing.
const backs_to_the_wall = [
  (0, -3_000_000, 0),
  (-47_820_899, 17_262_989, 59_932),
  (39_856_007, -3_131_479, 357_195),
  (-881_852, 148_453_469, 64_385),
]

test "a picture in the logbook shows the town ahead of her, and not the house behind" {
  set_time_limit(120s)
  var book = Logbook()
  for i, (x, y, facing) in backs_to_the_wall {
    pose = Pose { point: Point { x, y, z: 1_700_000 }, town_time: 0, stride: Stride {}, facing }
    book.add(Entry { find: :effect(Effect.all[i]), pose })
  }

  tab = open_town(width: 1280, height: 720)
  tab.store(:local, "logbook", json.encode(book))
  tab.press("l")
  for number in 1..=4 {
    photo = css("article:nth-of-type({number}) canvas")
    box = tab.bounding_box(photo)
    colors = List.filled_by(35, i => {
      tab.color_at(
        photo,
        F64(1 + i % 7) / 8.0 * box.width,
        F64(1 + 2 * (i / 7)) / 10.0 * box.height,
      )
    })

    // The last of these are along the bottom.
    expect is_paving(colors[31]) and Set.of(colors).size >= 12
  }
}
