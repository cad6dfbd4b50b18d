import ../rules/eye { Pose, eye_at }
import ../rules/lens { Lens }
import ../rules/town
import ../rules/vector { Vector }
import ./clock_faces
import ./houses
import ./rays { is_behind }

fn letters_at(stride: Int) -> List<Part> {
  prop = banner(:welcome, eye_at(Vector(0.0, 30.0), north: stride))
  prop.parts.filter(part => part.form is :letter(_, _))
}

test "a poster has letters only while its ink can be seen, and they take the ink's color" {
  expect letters_at(0).is_empty() and letters_at(60_000).is_empty()
  (slow, fast) = (letters_at(5_000), letters_at(12_000))
  expect slow.size == 15 and slow.all(letter => letter.paint.red > 0.9 and letter.paint.blue < 0.3)
  expect fast.size == 15 and fast.all(letter => letter.paint.blue > 0.9 and letter.paint.red < 0.4)
}

test "a poster that she faces is noticed exactly when the picture has no building in its way" {
  set_time_limit(120s)
  poster = each(Poster.all)
  buildings = houses.all() + clock_faces.all(eye_at(Vector {}))
  walls = buildings.flat_map(prop => prop.parts.filter(part => part.radius > 2.0))
  var mistakes = List<(Int, Int)>(), times_noticed = 0
  for x in -48..=48 {
    for y in -4..=172 by 4 {
      spot = Vector(F64(x), F64(y))
      offset = poster.center() - spot
      is_before_it = 12.0 < offset.length() < 48.0 and offset.unit().y.abs() > 0.85
      if not (is_before_it and town.is_open_at(spot)) { continue }

      // Where the line of sight grazes a corner, either answer will do.
      eye = Eye(Pose.standing(spot, poster.center(), 0))
      is_clear = [Vector(-0.2, 0.0), Vector {}, Vector(0.2, 0.0)].map(
        aside => not is_behind(walls, eye.position + aside, poster.center() + aside)
      )
      is_noticed = posters.in_sight(Lens(eye, 1000.0, 1000.0))?.poster == poster
      if is_noticed { times_noticed += 1 }
      if not is_clear.has(is_noticed) { mistakes.push((x, y)) }
    }
  }

  expect mistakes == [] and times_noticed > 50
}
