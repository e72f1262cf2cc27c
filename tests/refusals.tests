// Which lists and lengths are refused and in what words, and the near misses that are accepted.

import dubbing { Timebase, events, explain_list, explain_split, parse, split_by_length, write }
import ../edl/written { read_back }
import ./fixtures {
  comments_by_event, from_street, kitchen_cut, kitchen_dissolve, list_of, street_at_half_speed,
  street_at_uneven_speed, street_cut, street_lead,
}

fn refusal(text: Str, timebase: Timebase = :fps24) -> Text {
  _ = parse(text, timebase) catch problem { return explain_list(problem) }
  "accepted"
}

test "each way that a list can be refused is put into words" {
  times = "00:00:00:00 00:00:01:00 01:00:00:00 01:00:01:00"
  cases: List<(Text, Str)> = [
    ("TITLE: U", "there's a second title, as if two lists were joined"),
    ("FCM: SOMETIMES", "FCM has to be DROP FRAME or NON-DROP FRAME"),
    ("002", "an event needs a number, a source, tracks, a transition and four timecodes"),
    ("002 X Q C {times}", "the event's tracks are missing or unknown"),
    ("002 X V K {times}", "wipes, keys and split edits aren't supported"),
    ("002 X V C {times.replace(":01:", ":00:")}", "the event has to end after it starts"),
    (
      "002 X V C {times.replace(" 00:00:01", " 00:00:02")}",
      "the source and record timecodes give different lengths",
    ),
    (
      "002 X V C {times.replace(":", ";")}",
      "a semicolon marks drop-frame, but the timebase is non-drop",
    ),
    (
      "002 X A D 030 {times}",
      "a dissolve has to follow a line on the same tracks that ends where it starts",
    ),
    ("M2 X 012.0", "an M2 line needs just a source, a speed such as 012.5 and a timecode"),
    ("M2 Y 012.0 00:00:00:00", "the M2 line's source and timecode don't fit the event above it"),
    ("002 X V D 031 {times}", "the dissolve is longer than its event"),
  ]
  above = "TITLE: T\n001 X V C 00:00:00:00 00:00:01:00 00:59:59:00 01:00:00:00"
  for (line, message) in cases {
    expect refusal("{above}\n{line}", :fps30) == "line 3: {message}"
  }
}

test "a bad M2 line is refused at its own line, and the reason says what's wrong" {
  expect refusal("{street_cut}\n{each("M2 BL 012.0 00:00:10:00", "M2 CALLE 012.0 00:00:10:01")}")
    == "line 2: the M2 line's source and timecode don't fit the event above it"
  expect refusal("{street_cut}\nM2 CALLE 12.55 00:00:10:00")
    == "line 2: an M2 line needs just a source, a speed such as 012.5 and a timecode"
  expect refusal("{street_cut}\n{street_at_half_speed}\n{street_at_half_speed}")
    == "line 3: there's one M2 line too many for this source"
}

test "an M2 line at normal speed excuses a source out, and isn't written" {
  short = street_cut.replace("00:00:20:00", "00:00:15:00")
  expect refusal(short) == "line 1: the source and record timecodes give different lengths"
  expect write(list_of([short, "M2 CALLE 24 00:00:10:00"])) == write(list_of([street_cut]))
}

const too_high = "the highest audio channel is 999"

test "the highest audio channel is 999, in an event's letters or in an AUD line" {
  expect events(list_of([street_cut.replace(" V ", " A999 ")]))[0].tracks == [:audio(999)]
  expect events(list_of([street_cut, "AUD 999"]))[0].tracks == [:video, :audio(999)]
  expect refusal(street_cut.replace(" V ", " V/A1000 ")) == "line 1: {too_high}"
  expect refusal("{street_cut}\nAUD 3 1000") == "line 2: {too_high}"
}

test "thousands of audio channels under a dissolve are refused at the first that's too high" {
  var text = "{street_lead}\n{kitchen_dissolve}\n"
  for channel in 3..=20_002 { text.add("AUD {channel}\n") }
  expect refusal(text) == "line 1000: {too_high}"
}

type Digit = Int where 0 <= it <= 9

// The number may have leading zeros, or be too long for an Int.
test "a channel of any length is accepted up to 999, wherever it stands" (digits: List<Digit>) {
  numeral = digits.map(digit => "{digit}").join("") + each("1", "999", "1000", "9".repeat(20))
  (text, line) = each(
    (street_cut.replace(" V ", " A{numeral} "), 1),
    (street_cut.replace(" V ", " A2/A{numeral}/V "), 1),
    ("{street_cut}\nAUD {numeral} 3", 2),
    ("{street_lead}\n{kitchen_dissolve}\nAUD 3\nAUD 4 {numeral}", 4),
  )
  is_too_high = numeral.trim_start_chars("0").size > 3
  expect refusal(text) == if is_too_high { "line {line}: {too_high}" } else { "accepted" }
}

const run_on = "an event seems to have run on to the end of this line, as if a line end were lost"

test "an event that has run on to the end of a comment or a title is refused" {
  expect refusal("{street_cut}\n{from_street}{kitchen_cut}") == "line 2: {run_on}"
  expect refusal("TITLE: CAP 12{street_cut}\n{kitchen_cut}") == "line 1: {run_on}"
}

test "an event that has run on to a comment with no asterisk is refused as a damaged event" {
  expect refusal("{street_cut}\nnota {kitchen_cut}")
    == "line 2: an event needs a number, a source, tracks, a transition and four timecodes"
}

// README.md gives this limit.
test "an event that has run on to an asterisk and a number looks commented out, and is lost" {
  line = "* 2 tomas {kitchen_cut}"
  expect comments_by_event(list_of([street_cut, line])) == [[line]]
}

test "an event may be commented out, and a comment may have timecodes before its last word" {
  line = each(
    "* {kitchen_cut}",
    "**{kitchen_cut}",
    "* pausas 01:00:01:00 01:00:02:00 01:00:03:00 01:00:04:00 fin",
  )
  expect comments_by_event(read_back(list_of([street_cut, line]))) == [[line]]
}

fn damaged(keyword: Str) -> Text {
  "this seems to be a damaged {keyword} line, but if it's a comment, put an asterisk before it"
}

test "a damaged keyword is refused, and the reason names it" {
  (line, keyword) = each(
    ("m2 CALLE 012.0 00:00:10:00", "M2"),
    ("M2CALLE 012.0 00:00:10:00", "M2"),
    ("M2\u{a0}CALLE\u{a0}012.0\u{a0}00:00:10:00", "M2"),
    ("M20", "M2"),
    ("AUD3", "AUD"),
    ("aud 3", "AUD"),
    ("AUD\u{a0}3", "AUD"),
    ("split: audio delay=00:00:01:00", "SPLIT:"),
  )
  expect refusal("{street_cut}\n{line}") == "line 2: {damaged(keyword)}"
}

test "a damaged FCM line is refused" {
  line = each("FCM DROP FRAME", "FCM : DROP FRAME", "fcm: drop frame")
  expect refusal("{line}\n001 AX V C 03:00:30:00 03:10:30:00 01:00:00:00 01:10:00:00", :fps30)
    == "line 1: {damaged("FCM")}"
}

test "a keyword after an asterisk is a comment, and so is a word that only begins like one" {
  line = each("* m2 CALLE 012.0 00:00:10:00", "AUDIO 3", "audífonos", "SPLIT SCREEN", "title: T")
  expect comments_by_event(read_back(list_of([street_cut, line]))) == [[line]]
}

fn length_refusal(lines: [Str], longest: Int) -> Text {
  edits = list_of(lines)
  _ = split_by_length(edits, longest) catch problem { return explain_split(problem) }
  "accepted"
}

test "a length below 1 is refused, and so is a list with no events" {
  expect length_refusal([street_cut], each(0, -1, Int.min_value()))
    == "the length has to be at least 1 frame"
  expect length_refusal(["TITLE: CAP 1"], 288) == "the list has no events"
}

test "a length that can't hold a dissolve or a source frame is refused, with one that can" {
  why = "since dissolves or speed changes allow no cut between"
  expect length_refusal([street_cut, kitchen_dissolve], 23)
    == "the length has to be at least 24 frames, {why} 01:00:10:00 and 01:00:11:00"
  expect length_refusal([street_cut, kitchen_dissolve], 24) == "accepted"

  expect length_refusal([street_cut, street_at_uneven_speed], 59)
    == "the length has to be at least 60 frames, {why} 01:00:00:00 and 01:00:02:12"
  expect length_refusal([street_cut, street_at_uneven_speed], 60) == "accepted"
}
