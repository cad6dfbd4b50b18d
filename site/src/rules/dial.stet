// How a time reads on a clock's face.
import ./spacetime { million }

// The stroll begins at six in the evening.
const first_hour = 6
const tenths_on_dial = 12 * 60 * 60 * 10

// Twelve o'clock has an `hour` of 0.
pub data Dial { hour: Int, minute: Int, second: Int, tenth: Int }

// A dial rounds down, so it never shows a moment before that moment has come.
pub fn Dial.new(time: Int) -> Dial {
  claim 0 <= result.hour < 12 and 0 <= result.minute < 60
  claim 0 <= result.second < 60 and 0 <= result.tenth < 10
  claim ((result.hour * 60 + result.minute) * 60 + result.second) * 10 + result.tenth
    == (time.floor_div(100_000) + 6 * 36_000).floor_mod(12 * 36_000)

  tenths = (time.floor_div(million / 10) + first_hour * 36_000).floor_mod(tenths_on_dial)
  Dial {
    hour: tenths / 36_000,
    minute: tenths / 600 % 60,
    second: tenths / 10 % 60,
    tenth: tenths % 10,
  }
}

pub fn Dial.to_the_second(self) -> Text {
  "{if @hour == 0 { 12 } else { @hour }}:{@minute.zero_pad(2)}:{@second.zero_pad(2)}"
}

pub fn Dial.to_the_tenth(self) -> Text { "{@to_the_second()}.{@tenth}" }

// A length of time, rounded down to a tenth of a second.
pub fn in_seconds(time: Int) -> Text {
  require time >= 0

  "{time / million}.{time / (million / 10) % 10} s"
}

expect Dial(0).to_the_tenth() == "6:00:00.0"
expect Dial(-1).to_the_tenth() == "5:59:59.9"
expect Dial(83_299_999).to_the_tenth() == "6:01:23.2"
expect Dial(6 * 3600 * million).to_the_second() == "12:00:00"
expect Dial(7 * 3600 * million).to_the_second() == "1:00:00"
expect in_seconds(12_399_999) == "12.3 s"
