import ../rules/eye { eye_at }
import ../rules/vector { Vector }

fn letters_at(stride: Int) -> List<Part> {
  prop = banner(:welcome, eye_at(Vector(0.0, 30.0), north: stride))
  prop.parts.filter(part => part.form is :letter(_, _))
}

test "a poster has letters only while its ink can be seen, and they take the ink's color" {
  expect letters_at(0).is_empty() and letters_at(60_000).is_empty()
  (slow, fast) = (letters_at(5_000), letters_at(12_000))
  expect slow.size == 15 and slow.all(letter => letter.paint.red > 0.9 and letter.paint.blue < 0.3)
  expect fast.size == 15 and fast.all(letter => letter.paint.blue > 0.9 and letter.paint.red < 0.4)
}
