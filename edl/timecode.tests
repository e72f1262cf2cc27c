import ./samples

test parse {
  "00:00:00;00", :fps30_drop => 0
  "00:00:59;29", :fps30_drop => 1799
  "00:01:00;02", :fps30_drop => 1800
  "00:10:00;00", :fps30_drop => 17_982
  "01:00:00;00", :fps30_drop => 107_892
  "01;00;00;00", :fps30_drop => 107_892
  "01:00:00:00", :fps30_drop => 107_892
  "23:59:59;29", :fps30_drop => 2_589_407
  "00:01:00;04", :fps60_drop => 3600
  "01:00:00;00", :fps60_drop => 215_784
  "00:01:00:00", :fps30      => 1800
  "01:00:00:00", :fps24      => 86_400
  "01:00:00:00", :fps25      => 90_000
  "01:00:00:00", :fps50      => 180_000
  "01:00:00:00", :fps60      => 216_000
}

test "skipped frame numbers are refused" {
  expect parse(each("00:01:00;00", "00:01:00;01", "23:59:00:01"), :fps30_drop) fails :skipped_number
  expect parse("00:09:00;03", :fps60_drop) fails :skipped_number
}

test "numbers that aren't on the clock are refused" {
  text = each("24:00:00:00", "00:60:00:00", "00:00:60:00", "00:00:00:24")
  expect parse(text, :fps24) fails :out_of_range
}

test "text that isn't a timecode is refused" {
  text = each("", "1:00:00:00", "01:00:00:000", "01:00:00.00", "+1:00:00:00", "01:00:00:é")
  expect parse(text, :fps30) fails :malformed
}

expect parse("01:00:00;00", :fps30) fails :not_drop_frame

test "any frame's timecode reads back" (frame: Frame, timebase: Timebase) {
  in_day = frame % timebase.frames_per_day()
  expect parse(format(in_day, timebase), timebase) == in_day
}

test "timecodes agree with a counter that passes over the skipped numbers" {
  (timebase, rate, skipped) = each((Timebase.fps30_drop, 30, 2), (:fps60_drop, 60, 4))
  var frame = 0
  for minute in 0..21 {
    for second in 0..60 {
      for number in 0..rate {
        text = "00:{minute.zero_pad(2)}:{second.zero_pad(2)};{number.zero_pad(2)}"
        if minute % 10 != 0 and second == 0 and number < skipped {
          expect parse(text, timebase) fails :skipped_number
          continue
        }

        expect format(frame, timebase) == text
        expect parse(text, timebase) == frame
        frame += 1
      }
    }
  }
}

test "a day ends with the last frame of 23:59:59" {
  timebase = each(Timebase.all)
  expect timebase.frames_per_day() == samples.frames_in_a_day(timebase)
  expect format(timebase.frames_per_day() - 1, timebase).replace(";", ":")
    == "23:59:59:{timebase.rate - 1}"
}
