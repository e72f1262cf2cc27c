// Lemmas about how frames are numbered and written.

part of timecode

pub proof fn text_without_digits_adds_none(before: [u8], text: [u8]) {
  require every byte in before { byte is not '0'..='9' }
  claim timecodes_in(before + text) == timecodes_in(text)

  if before.size > 0 {
    text_without_digits_adds_none(before[1..], text)
    prove (before + text)[1..] == before[1..] + text
  }
}

pub proof fn frames_come_back(frame: Int, timebase: Timebase) {
  require 0 <= frame < timebase.frames_per_day()
  claim Timecode.from_frames(frame, timebase).to_frames(timebase) == frame
}

pub proof fn timecodes_come_back(code: Timecode, timebase: Timebase) {
  require is_on_the_clock(code, timebase), not is_skipped(code, timebase)
  claim Timecode.from_frames(code.to_frames(timebase), timebase) == code

  frame = code.to_frames(timebase)
  back = Timecode.from_frames(frame, timebase)
  later_timecodes_are_later_frames(code, back, timebase)
}

// With the two round trips, this leaves only one way to number the frames.
pub proof fn later_timecodes_are_later_frames(a: Timecode, b: Timecode, timebase: Timebase) {
  require is_on_the_clock(a, timebase), not is_skipped(a, timebase)
  require is_on_the_clock(b, timebase), not is_skipped(b, timebase)
  claim (a < b) == (a.to_frames(timebase) < b.to_frames(timebase))
}

pub proof fn digits_come_back(text: [u8], timebase: Timebase) {
  claim if parse(text, timebase) returns frame { have_same_digits(format(frame, timebase), text) }
}

// What drop-frame is for. Frames last 1001/30000 or 1001/60000 of a second, and all day the
// timecode stays within 0.15 s of the time that has really passed.
pub proof fn drop_frame_follows_the_clock(code: Timecode, timebase: Timebase) {
  require timebase is :fps30_drop | :fps60_drop
  require is_on_the_clock(code, timebase), not is_skipped(code, timebase)

  spec rate = if timebase is :fps30_drop { 30 } else { 60 }
  spec shown = ((code.hours * 60 + code.minutes) * 60 + code.seconds) * rate + code.frames
  claim (shown * 1000 - code.to_frames(timebase) * 1001).abs() <= 150 * rate
}
