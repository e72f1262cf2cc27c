// Lemmas about where a speed takes a source, and about its digits.

part of speeds

pub proof fn starts_in_place(frame: Int, timebase: Timebase, speed: Int) {
  require 0 <= frame < timebase.frames_per_day()
  claim frame_after(frame, timebase, speed, 0) == frame and is_whole(timebase, speed, 0)
}

pub proof fn normal_keeps_step(frame: Int, timebase: Timebase, offset: Int) {
  require frame >= 0, offset >= 0
  claim frame_after(frame, timebase, 10 * timebase.rate, offset)
    == (frame + offset) % timebase.frames_per_day()
}

// A source that's started again from a whole frame plays what it would have played anyway.
pub proof fn carries_on(frame: Int, timebase: Timebase, speed: Int, cut: Int, offset: Int) {
  require cut >= 0, offset >= 0, is_whole(timebase, speed, cut)
  claim frame_after(frame_after(frame, timebase, speed, cut), timebase, speed, offset)
    == frame_after(frame, timebase, speed, cut + offset)

  (cycle, day) = (10 * timebase.rate, timebase.frames_per_day())
  distances_add_up(cut * speed, offset * speed, timebase)
  wraps_once(frame + cut * speed / cycle, offset * speed / cycle, timebase)
}

proof fn distances_add_up(a: Int, b: Int, timebase: Timebase) {
  spec cycle = 10 * timebase.rate

  require a % cycle == 0, (a >= 0 and b >= 0) or (a <= 0 and b <= 0)

  claim (a + b) / cycle == a / cycle + b / cycle
}

proof fn wraps_once(a: Int, b: Int, timebase: Timebase) {
  spec day = timebase.frames_per_day()
  claim (((a % day + day) % day + b) % day + day) % day == ((a + b) % day + day) % day
}

pub proof fn repeats_each_cycle(timebase: Timebase, speed: Int, offset: Int) {
  claim is_whole(timebase, speed, offset + 10 * timebase.rate) == is_whole(timebase, speed, offset)
}

pub proof fn stays_whole(timebase: Timebase, speed: Int, offset: Int) {
  about is_whole(timebase, speed, offset)

  require is_whole(timebase, speed, 1)

  claim is_whole(timebase, speed, offset)
}

proof fn reads_back(speed: Speed) {
  spec tenths = if speed < 0 { -speed } else { speed }
  spec unsigned = zero_padded(tenths / 10, 3) + ".".bytes + signed_decimal(tenths % 10)
  spec text = if speed < 0 { "-".bytes + unsigned } else { unsigned }
  claim speed_named(text) == speed and words.is_word(text)

  number_reads_back(tenths / 10, 3)
  number_reads_back(tenths % 10, 0)
  prove zero_padded(tenths / 10, 3).size <= 4 and signed_decimal(tenths % 10).size == 1
  prove unsigned.cut('.') == (zero_padded(tenths / 10, 3), some(signed_decimal(tenths % 10)))
}
