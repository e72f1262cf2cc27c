// How fast a source plays.

part proofs/speeds

import ./timecode { Timebase }
import ./words

// Tenths of a source frame a second, so 125 is a list's 012.5. Zero is a freeze, and less than that
// plays backwards.
pub type Speed = Int where -99_999 <= it <= 99_999

// Returns the speed that plays one source frame for each record frame.
pub fn normal(timebase: Timebase) -> Speed { 10 * timebase.rate }

// Returns the source frame that plays `offset` record frames after `frame` did. The distance is
// rounded toward zero, on a clock that passes midnight in either direction.
pub spec fn frame_after(frame: Int, timebase: Timebase, speed: Int, offset: Int) -> Int {
  opaque

  day = timebase.frames_per_day()
  ((frame + offset * speed / (10 * timebase.rate)) % day + day) % day
}

// Whether the source has moved a whole number of frames, `offset` record frames in.
pub spec fn is_whole(timebase: Timebase, speed: Int, offset: Int) -> Bool {
  opaque

  offset * speed % (10 * timebase.rate) == 0
}

// Perhaps a minus, then one to four digits, then perhaps a point and one digit.
pub spec fn speed_named(text: [u8]) -> Int? {
  opaque

  (whole, fraction) = (text.strip_prefix("-") else text).cut('.')
  if whole.size > 4 { return none }

  var tenths = 10 * (try whole.parse_digits(10))
  if fraction is some(digit) {
    if digit.size != 1 { return none }
    tenths += try digit.parse_digits(10)
  }

  if text.starts_with("-") { -tenths } else { tenths }
}

pub fn parse(text: [u8]) -> Speed? {
  claim result == speed_named(text)

  (whole, fraction) = (text.strip_prefix("-") else text).cut('.')
  tenth = fraction else "0".bytes
  if whole.size > 4 or tenth.size != 1 { return none }

  tenths = 10 * (try whole.parse_digits(10)) + (try tenth.parse_digits(10))
  if text.starts_with("-") { -tenths } else { tenths }
}

// Returns the speed as an M2 line has it, such as 012.5 or -036.0.
pub fn format(speed: Speed) -> Text {
  claim speed_named(result) == speed and words.is_word(result)

  tenths = speed.abs()
  proof reads_back(speed)
  "{if speed < 0 { "-" } else { "" }}{(tenths / 10).zero_pad(3)}.{tenths % 10}"
}
