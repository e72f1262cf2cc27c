// Reads and writes CMX 3600 edit decision lists, and cuts them into reels.

pub module

// A panic would end the studio's program.
must not panic

import ./edl/timecode

pub type Timebase = timecode.Timebase
pub type TimecodeProblem = timecode.TimecodeProblem

// Returns how many frames come before a timecode such as 01:00:00;00, counting from midnight.
export fn timecode_to_frames(text: Str, timebase: Timebase) -> Int fails TimecodeProblem {
  timecode.parse(text, timebase)
}

// Returns the timecode of a frame. In drop-frame, it has a semicolon before its last number.
export fn frames_to_timecode(frames: Int, timebase: Timebase) -> Text fails TimecodeProblem {
  if not 0 <= frames < timebase.frames_per_day() { fail :out_of_range }
  timecode.format(frames, timebase)
}
