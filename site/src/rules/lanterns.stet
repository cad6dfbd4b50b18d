// The paper lanterns, which all change color at the same moment of town time.
import ./color { Color }
import ./eye { Eye }
import ./vector { Vector }

pub const colors = [Color(0xff5d73), Color(0xffd23f), Color(0x4ee6b0)]
const seconds_a_color = 6.0

// They hang in two rows along the High Street, from one end of the square to the other.
pub const rows = [-4.9, 4.9]
pub const poles = [54.0, 64.0, 74.0, 84.0, 94.0, 104.0, 114.0]

// Where a string is, `share` of the way from one pole to the next.
pub fn on_string(x: F64, pole: F64, share: F64) -> Vector {
  Vector(x, pole + 10.0 * share, 5.2 - 4.0 * share * (1.0 - share))
}

// The lanterns between a pole and the next.
pub fn after(x: F64, pole: F64) -> List<Vector> {
  List.filled_by(5, i => on_string(x, pole, (F64(i) + 0.5) / 5.0) - Vector { z: 0.3 })
}

pub const spans = poles[..poles.size - 1].list()
pub const all = rows.flat_map(x => spans.flat_map(pole => after(x, pole)))

// The color that a lantern had when the light that she sees left it.
pub fn color_seen(lantern: Vector, eye: Eye) -> Color {
  changes = (eye.time_seen(lantern) / seconds_a_color).floor().to_int_clamped()
  colors[changes.floor_mod(colors.size)]
}
