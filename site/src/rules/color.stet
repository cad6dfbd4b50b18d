// What a Doppler shift does to colors.

// Each part runs from 0 to 1, and may go beyond that in a glare.
pub data Color { red: F64, green: F64, blue: F64 }
pub Color is vector

pub fn Color.new(hex: Int) -> Color {
  Color { red: F64(hex >> 16), green: F64((hex >> 8) & 255), blue: F64(hex & 255) } / 255.0
}

pub fn Color.mixed(self, other: Color, share: F64) -> Color { self + (other - self) * share }

pub fn level(part: F64) -> u8 { u8((part * 255.0 + 0.5).to_int_clamped(0, 255)) }

// A canvas reads a color in hex faster than in any other form.
const hex_pairs = List.filled_by(256, n => n.hex(2))

pub fn Color.css(self) -> Text {
  "#{hex_pairs[level(@red)]}{hex_pairs[level(@green)]}{hex_pairs[level(@blue)]}"
}

pub fn Color.css_with_alpha(self, alpha: F64) -> Text { "{@css()}{hex_pairs[level(alpha)]}" }

// The eye is taken to sample three wavelengths, from blue to red. Each is about 16% longer than the
// last, and this is the logarithm of that ratio.
const band_spacing = 0.15

// Even the darkest things ahead are washed with this much light, for each unit of shift.
const glare = Color { red: 0.03, green: 0.055, blue: 0.09 }

// The color of a painted surface whose light arrives `doppler` times faster than it left. The eye's
// three bands then pick up parts of the spectrum that lay further toward the infrared.
// `hue_change` is less for a spectrum that's smoother than paint's, as the sky's is.
pub fn Color.shifted(self, doppler: F64, hue_change: F64 = 1.0) -> Color {
  shift = doppler.ln()
  bands = shift / band_spacing
  slid = Color {
    red: @reflectance(bands + 2.0),
    green: @reflectance(bands + 1.0),
    blue: @reflectance(bands),
  }

  (paint, light) = (@mixed(slid, hue_change), daylight(shift))
  Color {
    red: paint.red * light.red,
    green: paint.green * light.green,
    blue: paint.blue * light.blue,
  } + glare * max(shift, 0.0)
}

// How much the paint reflects in a band, where 0 is blue, 1 is green and 2 is red. A color says
// nothing about the infrared or the ultraviolet, so there its pattern is made to echo, more and
// more faintly.
fn Color.reflectance(self, band: F64) -> F64 {
  visible = band.clamp(0.0, 2.0)
  beyond = band - visible
  place = (visible + beyond * 0.6).floor_mod(3.0)
  echo = if place < 1.0 {
    @blue + (@green - @blue) * place
  } else if place < 2.0 {
    @green + (@red - @green) * (place - 1.0)
  } else {
    @red + (@blue - @red) * (place - 2.0)
  }

  gray = (@red + @green + @blue) / 3.0
  gray + (echo - gray) / (1.0 + 0.04 * beyond.abs())
}

// Shifted daylight is like that of a hotter or a cooler sun. It's also far brighter ahead and far
// dimmer behind, which is toned down here so that both can still be seen.
fn daylight(shift: F64) -> Color {
  strength = shift / (0.85 + shift.abs())
  if shift >= 0.0 {
    Color { red: 1.0 + 0.05 * strength, green: 1.0 + 0.55 * strength, blue: 1.0 + 1.5 * strength }
  } else {
    Color { red: 1.0 + 0.1 * strength, green: 1.0 + 1.15 * strength, blue: 1.0 + 1.2 * strength }
  }
}

// The wavelengths that she can see, in nanometers.
pub const violet_limit = 400.0
pub const red_limit = 700.0

// The rainbow, every 50 nanometers from one limit to the other.
const rainbow = [0xb070ff, 0x5c7cff, 0x20f0e0, 0x70ff40, 0xffc020, 0xff5030, 0xf02838]

// The color of light that has just one wavelength, or none if she can't see it.
pub fn of_wavelength(nanometers: F64) -> Color? {
  claim (result is not none) == (400.0 <= nanometers <= 700.0)

  if not (violet_limit <= nanometers <= red_limit) { return none }
  place = (nanometers - violet_limit) / 50.0
  below = place.to_int_clamped(0, rainbow.size - 2)
  Color(rainbow[below]).mixed(Color(rainbow[below + 1]), place - F64(below))
}
