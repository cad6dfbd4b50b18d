// The townspeople who have errands.
import ../rules/color { Color }
import ../rules/errands { Errand }
import ../rules/vector { Vector, up }
import ./shapes { Part, Prop, ball, halo, rod, spire }

table looks(errand: Errand) -> (Int, Int) {
  :moonflower => (0x3fa06c, 0x8d5a3c)
  :ice        => (0x3f6fd0, 0xf0c0a0)
  :taper      => (0xd03f4f, 0xc68a5c)
  :twin       => (0xf2b84b, 0xe0a880)
}

const marker = Color(0xff7ab8)
const boots = Color(0x1d2140)

pub fn givers() -> List<Prop> { Errand.all.map(giver) }

fn giver(errand: Errand) -> Prop {
  foot = errand.start()
  (coat, skin) = (Color(looks(errand).0), Color(looks(errand).1))
  toward = (errand.doorstep() - foot).unit()
  side = toward.turned_right()
  head = foot + up * 1.62

  var parts = List<Part>()
  for x in [-0.12, 0.12] {
    parts.push(rod(foot + side * x, foot + side * x + up * 0.5, 0.13, boots))
  }

  parts.push(rod(foot + up * 1.3, foot + up * 0.85 - side * 0.42, 0.11, coat * 0.8))
  parts.push(rod(foot + up * 1.25, foot + up * 1.75 + side * 0.5, 0.11, coat * 0.8))
  parts.push(ball(foot + up * 1.78 + side * 0.53, 0.08, skin))
  parts.append(spire(foot + up * 0.42, 0.32, 1.35, coat))
  parts.push(ball(head, 0.2, skin))
  for x in [-0.07, 0.07] {
    parts.push(ball(head + toward * 0.15 + side * x, 0.022, boots))
  }

  parts.append(spire(head + up * 0.11, 0.24, 0.26, coat * 0.7))

  // An exclamation mark floats over each of them.
  parts.push(halo(foot + up * 2.8, 1.1, marker))
  parts.push(rod(foot + up * 2.65, foot + up * 3.2, 0.15, marker))
  parts.push(ball(foot + up * 2.45, 0.09, marker))
  Prop(foot, parts)
}
