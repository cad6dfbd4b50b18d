// A tag over each clock in sight, since its hands are often too small to read.
import ../rules/clocks { Reading }
import ../rules/dial { Dial, in_seconds }
import ../rules/lens { Lens }
import ../rules/spacetime { Stride }
import ../rules/vector { up }
import ../stroll

data Tag { reading: Reading, x: F64, y: F64 }

// A tag's size in pixels, with a little room round it.
const tag_width = 132.0
const tag_height = 48.0

// A clock whose radius is under this many pixels gets no tag, unless it's the tower's. That one
// looks smallest just when it races.
const smallest_clock = 5.0

// A tag is moved in from the window's edge. Where tags would overlap, the earlier clock keeps its
// own.
fn tags_for(lens: Lens) -> List<Tag> {
  var tags = List<Tag>()
  for reading in clocks.in_sight(lens) {
    looks_small = reading.clock.radius * lens.project(reading.hub).scale < smallest_clock
    if looks_small and reading.clock != clocks.tower { continue }
    top = lens.project(reading.hub + up * (reading.clock.radius * 1.3))
    x = max(tag_width / 2.0, min(top.x, lens.width - tag_width / 2.0))
    tag = Tag { reading, x, y: max(top.y, tag_height) }
    if not tags.any(other => overlaps(tag, other)) { tags.push(tag) }
  }

  tags
}

fn overlaps(a: Tag, b: Tag) -> Bool {
  (a.x - b.x).abs() < tag_width and (a.y - b.y).abs() < tag_height + 24.0
}

pub view ClockTags() {
  <ul aria-label="Clocks in sight">
    for tag in tags_for(stroll.lens) key tag.reading.clock.name {
      reading = tag.reading
      <li
        data-clock={reading.clock.name}
        style.left="{tag.x.round_to(1)}px"
        style.top="{tag.y.round_to(1)}px"
      >
        <span class="sr-only">"{reading.clock.name} "</span>
        <b>{Dial(reading.time).to_the_tenth()}</b>
        if stroll.lens.eye.pose.stride == Stride {} {
          <small>"light {in_seconds(reading.age)} old"</small>
        } else {
          <small>"ticking at {reading.rate.to_fixed(2)}×"</small>
        }
      </li>
    }
  </ul>
}
