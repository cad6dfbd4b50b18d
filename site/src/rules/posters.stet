// Posters whose ink glows at one wavelength that the eye can't see, until her speed shifts it.
import ./color { Color, red_limit, violet_limit }
import ./eye { Eye, Pose }
import ./lens { Lens }
import ./sight_lines
import ./spacetime { million }
import ./town
import ./vector { Vector }
import ./walker { eye_height }

// Each hangs across a street that runs north, and is printed on both sides. `ink` is in nanometers.
pub table Poster | place: Str | ink: F64 | x: F64 | y: F64 | width: F64 | top_line: Str
    | bottom_line: Str {
  welcome  | "High Street" | 900.0  | -3.5  | 48.0  | 4.6  | "WELCOME,"  | "WALKER!"
  hurry    | "West Lane"   | 1600.0 | -44.0 | 118.0 | 9.0  | "HURRY AND" | "STAY YOUNG"
  limit    | "Quay"        | 3000.0 | 44.0  | 124.0 | 11.0 | "LIGHT"     | "STILL WINS"
  farewell | "North End"   | 250.0  | 0.0   | 130.0 | 7.0  | "MISS YOU"  | "ALREADY"
}

// The first is hung low, where it's hard to miss.
pub fn Poster.bottom(self) -> F64 {
  if self == :welcome { 2.5 } else { 5.4 }
}

pub fn Poster.height(self) -> F64 { @width / 2.0 }
pub fn Poster.center(self) -> Vector { Vector(@x, @y, @bottom() + @height() / 2.0) }
pub fn Poster.words(self) -> Text { "{@top_line} {@bottom_line}" }
pub fn Poster.is_infrared(self) -> Bool { @ink > red_limit }

// A spot to the south, with room to get up to speed.
pub fn Poster.run_up(self) -> Vector {
  if self == :welcome {
    Vector(0.0, 24.0)
  } else {
    Vector(@x, @y - if @is_infrared() { 48.0 } else { 20.0 })
  }
}

// The wavelength at which the ink's light reaches her.
pub fn Poster.wavelength_seen(self, eye: Eye) -> F64 { @ink / eye.see(@center()).doppler }

pub spec fn Poster.arrives_visible(self, eye: Eye) -> Bool {
  400.0 <= @wavelength_seen(eye) <= 700.0
}

// No poster's ink can be seen by someone who's standing still, wherever she stands.
pub proof fn is_blank_at_rest(poster: Poster, pose: Pose) {
  require pose.stride.east == 0 and pose.stride.north == 0
  claim not poster.arrives_visible(Eye(pose))
}

// The color of its letters, or none while they can't be seen.
pub fn Poster.ink_seen(self, eye: Eye) -> Color? {
  claim (result is not none) == @arrives_visible(eye)

  color.of_wavelength(@wavelength_seen(eye))
}

// A poster hangs overhead, so it's seen at a slant, which weakens the shift. The slowest speed has
// to do from this many meters along the street.
const reading_distance = 40.0

// The slowest and the fastest speeds at which it can be read, in percent of light's, for someone
// who goes toward an infrared poster or away from an ultraviolet one.
pub fn Poster.speeds(self) -> (Int, Int) {
  (first, last) = if @is_infrared() { (red_limit, violet_limit) } else { (violet_limit, red_limit) }
  slant = (@center().z - F64(eye_height) / F64(million)).atan2(reading_distance)
  (
    speed_for(@ink / first, slant).ceil().to_int_clamped(),
    speed_for(@ink / last, 0.0).floor().to_int_clamped(),
  )
}

// This solves doppler = gamma × (1 + speed × cos slant) for the speed, in percent.
fn speed_for(doppler: F64, slant: F64) -> F64 {
  cosine = slant.cos()
  squares = doppler * doppler + cosine * cosine
  100.0 * ((doppler * (squares - 1.0).sqrt() - cosine) / squares).abs()
}

pub type Legibility = too_red | too_violet | too_small | legible

pub data Glimpse { poster: Poster, wavelength: F64, legibility: Legibility }

// She notices a poster within this many meters, and can read one that looks this many radians wide.
const notice_range = 50.0
const legible_angle = 0.09

// The nearest poster that's in view and more or less square on to her.
pub fn in_sight(lens: Lens) -> Glimpse? {
  // She's told that the ink shows exactly when it does, and otherwise which way it's out.
  claim if result is some(glimpse) {
    identical(glimpse.wavelength, glimpse.poster.wavelength_seen(lens.eye))
      and (glimpse.legibility is :legible | :too_small) == glimpse.poster.arrives_visible(lens.eye)
      and (glimpse.legibility == :too_red) == (glimpse.wavelength > 700.0)
  }

  eye = lens.eye
  noticed = Poster.all.filter(poster => is_noticed(poster, lens))
  poster = try noticed.min_by(poster => (poster.center() - eye.position).length())
  wavelength = poster.wavelength_seen(eye)
  legibility: Legibility = if poster.ink_seen(eye) is none {
    if wavelength > red_limit { :too_red } else { :too_violet }
  } else if poster.width / eye.see(poster.center()).offset.length() < legible_angle {
    :too_small
  } else {
    :legible
  }

  Glimpse { poster, wavelength, legibility }
}

// The poster that she can read just now.
pub fn being_read(lens: Lens) -> Poster? {
  claim if result is some(poster) { poster.arrives_visible(lens.eye) }

  glimpse = try in_sight(lens)
  if glimpse.legibility == :legible { glimpse.poster } else { none }
}

fn is_noticed(poster: Poster, lens: Lens) -> Bool {
  eye = lens.eye
  offset = poster.center() - eye.position
  is_square_on = offset.unit().y.abs() > 0.82
  is_before_her = offset.unit().dot(eye.forward) > 0.82
  offset.length() < notice_range
    and is_square_on
    and is_before_her
    and lens.shows(poster.center())
    and sight_lines.is_clear_on_the_plan(eye.position, poster.center())
}
