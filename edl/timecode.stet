// Converts between timecodes and frame counts.

part proofs/timecode

// How frames are numbered. Video at 29.97 frames a second is numbered as if it had 30, and
// drop-frame keeps up with the clock by skipping the first numbers of nine minutes in every ten.
// Use fps24 for 23.976, fps30 for 29.97 non-drop, and fps60 for 59.94 non-drop.
pub table Timebase | rate: Int | skipped: Int {
  fps24            | 24        | 0
  fps25            | 25        | 0
  fps30            | 30        | 0
  fps30_drop       | 30        | 2
  fps50            | 50        | 0
  fps60            | 60        | 0
  fps60_drop       | 60        | 4
}

// A count of frames since midnight. The limit is a day at the highest rate.
pub type Frame = Int where 0 <= it < 24 * 60 * 60 * 60

pub type TimecodeProblem = malformed | out_of_range | skipped_number | not_drop_frame

pub TimecodeProblem is Shown {
  fn text(self) -> Text {
    match self {
      :malformed => "a timecode has to look like 01:00:00:00"
      :out_of_range => "a day at this frame rate has no such frame"
      :skipped_number => "drop-frame timecode skips this frame number"
      :not_drop_frame => "a semicolon marks drop-frame, but the timebase is non-drop"
    }
  }
}

pub fn Timebase.is_drop_frame(self) -> Bool {
  claim result == (self is :fps30_drop | :fps60_drop)

  @skipped > 0
}

// Returns the drop-frame timebase with the same rate, if there is one.
pub fn Timebase.drop_frame(self) -> Timebase? {
  claim (result is not none) == (@rate is 30 | 60)
  claim if result is some(other) { other.rate == @rate and other.is_drop_frame() }

  match self {
    :fps30 | :fps30_drop => :fps30_drop
    :fps60 | :fps60_drop => :fps60_drop
    :fps24 | :fps25 | :fps50 => none
  }
}

pub fn Timebase.non_drop(self) -> Timebase {
  claim result.rate == @rate and not result.is_drop_frame()

  match self {
    :fps30_drop => :fps30
    :fps60_drop => :fps60
    :fps24 | :fps25 | :fps30 | :fps50 | :fps60 => self
  }
}

pub fn Timebase.frames_per_day(self) -> Int {
  claim 0 < result <= 24 * 60 * 60 * 60

  // A source that runs through midnight starts again after this many. Each hour has 54 short
  // minutes.
  claim result == 24 * 60 * 60 * @rate - 24 * 54 * @skipped

  24 * 6 * @frames_per_ten_minutes()
}

fn Timebase.frames_per_ten_minutes(self) -> Int { 10 * 60 * @rate - 9 * @skipped }

type Field = Int where 0 <= it <= 99

// The four numbers of a timecode as they're written, which may not name a frame.
pub data Timecode { hours: Field, minutes: Field, seconds: Field, frames: Field }

Timecode is Ordered

spec fn is_on_the_clock(code: Timecode, timebase: Timebase) -> Bool {
  code.hours < 24 and code.minutes < 60 and code.seconds < 60 and code.frames < timebase.rate
}

spec fn is_skipped(code: Timecode, timebase: Timebase) -> Bool {
  code.minutes % 10 != 0 and code.seconds == 0 and match timebase {
    :fps30_drop => code.frames is 0 | 1
    :fps60_drop => code.frames is 0..=3
    else => false
  }
}

// Four numbers of two digits, with a colon or a semicolon between each two.
pub spec fn looks_like_timecode(text: [u8]) -> Bool {
  text.size == 11 and every at in 0..11 {
    if at % 3 == 2 { text[at] is ':' | ';' } else { text[at] is '0'..='9' }
  }
}

pub spec fn timecodes_in(text: [u8]) -> Int {
  if text.size < 11 { return 0 }
  if looks_like_timecode(text[..11]) {
    1 + timecodes_in(text[11..])
  } else {
    timecodes_in(text[1..])
  }
}

spec fn number_at(text: [u8], at: Int) -> Int {
  require 0 <= at < text.size - 1

  (Int(text[at]) - '0') * 10 + Int(text[at + 1]) - '0'
}

pub spec fn code_in(text: [u8]) -> Timecode? {
  if not looks_like_timecode(text) { return none }

  Timecode {
    hours: number_at(text, 0),
    minutes: number_at(text, 3),
    seconds: number_at(text, 6),
    frames: number_at(text, 9),
  }
}

// Returns the frame that a text names, or none if it names no frame in this timebase.
pub spec fn frame_named(text: [u8], timebase: Timebase) -> Int? {
  opaque

  code = try code_in(text)
  if not is_on_the_clock(code, timebase) or is_skipped(code, timebase) { return none }
  if text.has(';') and not timebase.is_drop_frame() { return none }

  shown = ((code.hours * 60 + code.minutes) * 60 + code.seconds) * timebase.rate + code.frames
  short_minutes = code.hours * 54 + code.minutes - code.minutes / 10
  shown - short_minutes * timebase.skipped
}

fn Timecode.to_frames(self, timebase: Timebase) -> Frame fails TimecodeProblem {
  claim succeeds == (is_on_the_clock(self, timebase) and not is_skipped(self, timebase))
  claim if succeeds { result < timebase.frames_per_day() }

  if @hours >= 24 or @minutes >= 60 or @seconds >= 60 or @frames >= timebase.rate {
    fail :out_of_range
  }

  if @minutes % 10 != 0 and @seconds == 0 and @frames < timebase.skipped { fail :skipped_number }

  minutes = @hours * 60 + @minutes
  numbered = (minutes * 60 + @seconds) * timebase.rate + @frames
  numbered - (minutes - minutes / 10) * timebase.skipped
}

pub fn Timecode.from_frames(frame: Int, timebase: Timebase) -> Timecode {
  require 0 <= frame < timebase.frames_per_day()
  claim is_on_the_clock(result, timebase) and not is_skipped(result, timebase)

  tens = frame / timebase.frames_per_ten_minutes()
  into_ten = frame % timebase.frames_per_ten_minutes()

  // The first minute of the ten is whole, and the other nine are short.
  short_minute = 60 * timebase.rate - timebase.skipped
  minute = if into_ten < 60 * timebase.rate {
    0
  } else {
    (into_ten - timebase.skipped) / short_minute
  }

  into_minute = into_ten - minute * short_minute

  Timecode {
    hours: tens / 6,
    minutes: tens % 6 * 10 + minute,
    seconds: into_minute / timebase.rate,
    frames: into_minute % timebase.rate,
  }
}

// Reads 01:00:00:00, with a semicolon in place of any of its colons.
pub fn Timecode.from_text(text: [u8]) -> Timecode? {
  claim result == code_in(text)

  if text.size != 11 or not [2, 5, 8].all(at => text[at] is ':' | ';') { return none }

  Timecode {
    hours: try two_digits(text[0], text[1]),
    minutes: try two_digits(text[3], text[4]),
    seconds: try two_digits(text[6], text[7]),
    frames: try two_digits(text[9], text[10]),
  }
}

fn two_digits(tens: u8, units: u8) -> Field? {
  if not tens.is_digit() or not units.is_digit() { return none }
  Int(tens - '0') * 10 + Int(units - '0')
}

fn Timecode.to_text(self, timebase: Timebase) -> Text {
  claim Timecode.from_text(result) == self
  claim is_marked_drop_frame(result) == timebase.is_drop_frame()

  var text = ""
  push_two_digits(edit text, @hours)
  text.push(':')
  push_two_digits(edit text, @minutes)
  text.push(':')
  push_two_digits(edit text, @seconds)
  text.push(if timebase.is_drop_frame() { ';' } else { ':' })
  push_two_digits(edit text, @frames)
  text
}

fn push_two_digits(edit text: Text, number: Field) {
  text.push('0' + u8(number / 10))
  text.push('0' + u8(number % 10))
}

// Counts the timecodes anywhere in a text, whatever comes between them.
pub fn count_in(text: [u8]) -> Int {
  claim result == timecodes_in(text)

  var count = 0, at = 0
  while at + 11 <= text.size {
    if Timecode.from_text(text[at..at + 11]) is none {
      at += 1
    } else {
      count += 1
      at += 11
    }
  }

  count
}

// Many lists write drop-frame with colons, so only a semicolon says anything about the timebase.
pub fn is_marked_drop_frame(text: [u8]) -> Bool { text.has(';') }

pub fn parse(text: [u8], timebase: Timebase) -> Frame fails TimecodeProblem {
  claim succeeds == (frame_named(text, timebase) is not none)
  claim if succeeds { result == frame_named(text, timebase) }
  claim if succeeds { result < timebase.frames_per_day() }
  claim if succeeds { code_in(text) == Timecode.from_frames(result, timebase) } by {
    if code_in(text) is some(code) { timecodes_come_back(code, timebase) }
  }

  claim if Timecode.from_text(text) is some(code) and is_skipped(code, timebase) { fails }

  code = Timecode.from_text(text) else fail :malformed
  if is_marked_drop_frame(text) and not timebase.is_drop_frame() { fail :not_drop_frame }
  code.to_frames(timebase)
}

pub fn format(frame: Int, timebase: Timebase) -> Text {
  require 0 <= frame < timebase.frames_per_day()
  claim looks_like_timecode(result) and frame_named(result, timebase) == frame
  claim result.has(';') == timebase.is_drop_frame()
  claim code_in(result) == Timecode.from_frames(frame, timebase)

  proof frames_come_back(frame, timebase)
  Timecode.from_frames(frame, timebase).to_text(timebase)
}

// Only a colon or a semicolon may differ.
pub spec fn have_same_digits(a: [u8], b: [u8]) -> Bool {
  a.size == 11 and b.size == 11 and every at in 0..11 { at % 3 == 2 or a[at] == b[at] }
}
