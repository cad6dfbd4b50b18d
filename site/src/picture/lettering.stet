// Words on walls. Each letter is a part of its own, so that a sign bends along with its wall.
import ../rules/color { Color }
import ./shapes { Part, Wall }

// A capital's width, as a share of the type's size.
table width_of(letter: Char) -> F64 {
  'I' or ' ' or '.' or ',' or '!' or '\'' => 0.36
  'M' or 'W'                              => 0.95
  'E' or 'F' or 'L' or 'T' or 'S' or 'P'  => 0.68
  else                                    => 0.77
}

pub fn width(text: Str) -> F64 { text.chars.list().sum(width_of) }

// A line of capitals that's centered on the wall's origin, at the height `z`.
pub fn line(wall: Wall, text: Str, z: F64, size: F64, paint: Color) -> List<Part> {
  var letters = List<Part>(), x = -width(text) * size / 2.0
  for letter in text.chars {
    room = width_of(letter) * size
    center = wall.at(x + room / 2.0, z)
    letters.push(Part { form: :letter("{letter}", wall.right), paint, center, radius: size })
    x += room
  }

  letters
}
