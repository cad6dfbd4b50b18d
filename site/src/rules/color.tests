const red = Color(0xff0000)
const gray = Color(0x808080)

test "with no shift, every color stays as it is" (r: u8, g: u8, b: u8) {
  paint = Color((Int(r) << 16) | (Int(g) << 8) | Int(b))
  expect paint.shifted(1.0).css() == "#{Int(r).hex(2)}{Int(g).hex(2)}{Int(b).hex(2)}"
}

test "a red sign turns green and then blue as she speeds toward it" {
  slow = red.shifted(1.16)
  expect slow.green > 0.9 and slow.red < 0.5 and slow.blue < 0.1
  faster = red.shifted(1.35)
  expect faster.blue > 0.9 and faster.green < 0.6 and faster.red < 0.1
}

test "a blue sign turns green and then red as she leaves it" {
  slow = Color(0x0000ff).shifted(0.86)
  expect slow.green > 2.0 * max(slow.red, slow.blue)
  faster = Color(0x0000ff).shifted(0.74)
  expect faster.red > 2.0 * max(faster.green, faster.blue)
}

test "gray is bluer and brighter ahead, and redder and dimmer behind" {
  ahead = gray.shifted(each(1.1, 2.0, 14.0))
  expect ahead.blue > ahead.green > ahead.red > gray.red
  behind = gray.shifted(each(0.9, 0.5, 0.07))
  expect behind.blue < behind.green < behind.red < gray.red
}

test "only wavelengths from 400 to 700 nanometers have a color" {
  expect of_wavelength(each(399.0, 701.0, F64.nan())) is none
  expect of_wavelength(550.0)?.css() == "#70ff40"
  expect of_wavelength(700.0)?.css() == "#f02838"
}
