// The posters, and the frames that they hang from.
import ../rules/color { Color }
import ../rules/eye { Eye }
import ../rules/posters { Poster }
import ./lettering
import ./shapes { Part, Prop, Wall, face, north, rod, south }

const iron = Color(0x1d2140)
const gilt = Color(0xe0a63c)
const paper = Color(0x0b0a1c)

pub fn all(eye: Eye) -> List<Prop> { Poster.all.map(poster => banner(poster, eye)) }

fn banner(poster: Poster, eye: Eye) -> Prop {
  // Its words are painted only while its ink arrives as visible light.
  claim before words(_, _, _) { poster.arrives_visible(eye) }

  foot = poster.center().on_ground()
  wall = Wall.facing(foot, if eye.position.y < poster.y { south } else { north })
  bottom = poster.bottom()
  var parts = frame(poster, wall)
  parts.push(
    face(wall.rectangle(0.0, bottom - 0.12, poster.width + 0.24, poster.height() + 0.24), gilt)
  )
  parts.push(face(wall.rectangle(0.0, bottom, poster.width, poster.height()), paper))
  if poster.ink_seen(eye) is some(ink) { parts.append(words(poster, wall, ink)) }
  Prop(foot, parts)
}

// A poster across a whole street stands on posts, and a narrower one hangs from its wall.
fn frame(poster: Poster, wall: Wall) -> List<Part> {
  top = poster.bottom() + poster.height() + 0.2
  reach = if poster == :welcome { 2.5 } else { 5.8 }
  var rods: List<Part> = [rod(wall.at(-reach, top), wall.at(reach, top), 0.16, iron)]
  if poster != :welcome {
    for x in [-reach, reach] { rods.push(rod(wall.at(x, 0.0), wall.at(x, top), 0.2, iron)) }
  }

  rods
}

fn words(poster: Poster, wall: Wall, ink: Color) -> List<Part> {
  size =
    0.92 * poster.width / max(lettering.width(poster.top_line), lettering.width(poster.bottom_line))
  middle = poster.center().z
  letters = lettering.line(wall, poster.top_line, middle + 0.62 * size, size, ink)
    + lettering.line(wall, poster.bottom_line, middle - 0.62 * size, size, ink)
  letters.map(letter => Part { ..letter, is_as_seen: true })
}
