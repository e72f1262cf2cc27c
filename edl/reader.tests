import ./list { Dissolve, Event, Source }
import ./problem { Reason }

const one_second = "00:00:00:00 00:00:01:00 01:00:00:00 01:00:01:00"

fn refusal(text: Str, timebase: Timebase = :fps30) -> BadList? {
  _ = parse(text, timebase) catch problem { return problem }
  none
}

test "a list of cuts is read with its title and comments" {
  text = """
    TITLE:   Episodio 12
    FCM: DROP FRAME
    * para doblaje

    001  TAPE1  AA/V  C  00:00:59:28 00:01:00:04 01:00:00:00 01:00:00:04
    * FROM CLIP NAME: La canción
    no asterisk here
    002  TAPE2  NONE  C  00:00:00:00 00:00:01:00 01:00:00:04 01:00:01:04
    AUD  4  3
    """
  list = parse(text, :fps30)
  expect list.title == "Episodio 12".bytes and list.timebase == :fps30_drop
  expect list.comments == [copy "* para doblaje".bytes]
  expect list.events.size == 2
  expect list.events[0] == Event {
    number: 1,
    tracks: [:video, :audio(1), :audio(2)],
    start: 107_892,
    end: 107_896,
    source: Source { name: copy "TAPE1".bytes, timebase: :fps30_drop, frame: 1798, speed: 300 },
    dissolve: none,
    comments: [copy "* FROM CLIP NAME: La canción".bytes, copy "no asterisk here".bytes],
  }

  expect list.events[1].tracks == [:audio(3), :audio(4)]
}

test "an event or a keyword that's commented out is a comment" {
  line = each("*", "* ")
    + each("002 X V C {one_second}", "AUD 3", "M2 X", "SPLIT:", "FCM: DROP FRAME", "TITLE: T")
  list = parse("{line}\n001 X V C {one_second}\n{line}", :fps30)
  expect list.title.is_empty() and list.timebase == :fps30 and list.comments == [copy line.bytes]
  expect list.events.map(event => (event.tracks, event.comments)) == [([:video], [copy line.bytes])]
}

test "a line that only looks a little like an event or a keyword is a comment" {
  line = each(
    "2nd take",
    "LOC 01:00:00:00 01:00:01:00 01:00:02:00",
    "ID 00:11:22:33:44:55:66:77",
    "AUDIO 3",
    "M 20",
    "SPLIT SCREEN",
    "title: T",
  )
  expect parse("001 X V C {one_second}\n \t{line} ", :fps30).events.map(event => event.comments)
    == [[copy line.bytes]]
}

test "any system's line ends are read" {
  end = each("\n", "\r\n", "\r")
  text = "\u{feff}TITLE: T{end}001 X V C {one_second}{end}"
  expect parse("{text}\u{1a}", :fps30).events.size == 1
  expect parse(text, :fps30).title == "T".bytes
  expect refusal("{text}002") == BadList { line: 3, reason: :bad_event }
}

test "two files that were joined are refused, whichever marks they had" {
  marks = each("\u{feff}", "\u{1a}", "\u{1a}\u{feff}")
  list = "TITLE: T\n001 X V C {one_second}\n"
  expect refusal("{list}{marks}{list}") == BadList { line: 3, reason: :second_title }
}

test "the mark at a file's end isn't a comment, even if it's repeated or has a line end" {
  text = "001 X V C {one_second}\r\n\u{1a}{each("\r\n", "\u{1a}\u{1a}")}"
  expect parse(text, :fps30).events[0].comments.is_empty()
}

table Mark    | text: Str {
  byte_order  | "\u{feff}"
  end_of_file | "\u{1a}"
  blank       | " "
}

test "what can't be seen before a line doesn't change what the list means" (marks: List<Mark>) {
  lines = [
    "TITLE: T",
    "FCM: DROP FRAME",
    "* nota",
    "001 X V C {one_second}",
    "AUD 3",
    "",
    each("toma 2", "TITLE: U", "M2 X 059.9 00:00:00:00", "SPLIT: AUDIO DELAY= 00:00:00:05"),
  ]
  at = each(0..lines.size)
  before = lines[..at].map(line => "{line}\n").join("")
  after = lines[at..].join("\n")
  marked = before + marks.map(mark => mark.text).join("") + after
  expect refusal(marked) == refusal(before + after)
  if refusal(marked) is none {
    expect parse(marked, :fps30) == parse(before + after, :fps30)
  }
}

test "a title that isn't UTF-8 keeps its bytes" {
  expect parse(concat(["TITLE: a", [0xf1], "o"]), :fps24).title == ['a', 0xf1, 'o']
}

test "the caller's timebase applies until the list says otherwise" {
  expect parse("001 X V C {one_second}", :fps30_drop).timebase == :fps30_drop
  expect parse("FCM: NON-DROP FRAME", :fps30_drop).timebase == :fps30
  expect parse("FCM: DROP FRAME", :fps60).timebase == :fps60_drop
  expect parse("001 X V C {one_second.replace(":", ";")}", :fps30).timebase == :fps30_drop
}

test "an FCM line turns drop-frame on or off, at either rate that has it" {
  (non_drop, drop) = each((Timebase.fps30, Timebase.fps30_drop), (:fps60, :fps60_drop))
  (mode, timebase) = each(("NON-DROP", non_drop), ("DROP", drop))
  list = parse("FCM: {mode} FRAME\n001 X V C {one_second}", each(non_drop, drop))
  expect list.timebase == timebase and list.events[0].source.timebase == timebase
}

test "a later FCM line is only about sources" {
  list = parse(
    "FCM: DROP FRAME\n1 X V C {one_second}\nFCM: NON DROP FRAME\n2 X A C {one_second}",
    :fps30,
  )
  expect list.events.map(event => event.source.timebase) == [:fps30_drop, :fps30]
  expect list.events.map(event => event.start) == [107_892, 107_892]
}

test "a source with colons beside record timecodes with semicolons is non-drop" {
  text = "FCM: DROP FRAME\n1 X V C 00:01:00:00 00:01:01:00 01:00:00;00 01:00:01;00"
  expect parse(text, :fps30).events[0].source.frame == 1800
  expect parse(text, :fps60).events[0].source.frame == 3600
}

test "a source may run through midnight" {
  text = "1 X V C 23:59:59:00 00:00:01:00 01:00:00:00 01:00:02:00"
  expect parse(text, :fps24).events[0].length() == 48
}

test "a bad line is refused with its number" {
  cases: List<(Text, Reason)> = [
    ("T\u{0}I\u{0}", :not_text),
    ("TITLE: again", :second_title),
    ("FCM: SOMETIMES", :bad_frame_mode),
    ("002 X V C 00:00:00:00 00:00:01:00 01:00:00:00", :bad_event),
    ("O02 X V C {one_second}", :bad_event),
    ("002 X V Z {one_second}", :bad_event),
    ("002 X Q C {one_second}", :bad_tracks),
    ("002 X NONE C {one_second}", :bad_tracks),
    ("AUD three", :bad_tracks),
    ("AUD 0", :bad_tracks),
    ("002 X A/1000 C {one_second}", :bad_tracks),
    ("AUD 1000", :channel_too_high),
    ("002 X V W001 030 {one_second}", :unsupported_effect),
    ("002 X V K B {one_second}", :unsupported_effect),
    ("M2", :bad_speed_change),
    ("M2 X 059.9", :bad_speed_change),
    ("M2 X 059.9 00:00:00:00 00:00:01:00", :bad_speed_change),
    ("M2 X 59.94 00:00:00:00", :bad_speed_change),
    ("M2 X 059.9 0:00:00:00", :bad_speed_change),
    ("M2 x 059.9 00:00:00:00", :speed_fits_no_line),
    ("M2 X 059.9 00:00:01:00", :speed_fits_no_line),
    ("SPLIT: AUDIO DELAY= 00:00:00:05", :unsupported_effect),
    ("002 X V C 00:01:00:00 00:01:01:00 01:00:00:00 01:00:01:00", :bad_timecode(:skipped_number)),
    ("002 X V C 00:00:00:00 00:00:01:00 01:00:59:01 01:01:00:01", :bad_timecode(:skipped_number)),
    ("002 X V C 00:00:00:00 00:00:01:00 01:00:01:00 01:00:00:00", :no_frames),
    ("002 X V C 00:00:00:00 00:00:00:00 01:00:01:00 01:00:01:00", :no_frames),
    ("002 X V C 00:00:00:00 00:00:02:00 01:00:00:00 01:00:01:00", :lengths_differ),
  ]
  for (line, reason) in cases {
    expect refusal("TITLE: T\n001 X V C {one_second}\n{line}", :fps30_drop)
      == BadList { line: 3, reason }
  }
}

test "lengths that differ are named only if every line can be read, and before other faults" {
  short = "002 X V C {one_second.replace(" 00:00:01", " 00:00:02")}"
  expect refusal("{short}\n003") == BadList { line: 2, reason: :bad_event }
  expect refusal("001 X NONE C {one_second}\n{short}\n{short}")
    == BadList { line: 2, reason: :lengths_differ }
  expect refusal("{lead.replace("00:00:05:00 01", "00:00:06:00 01")}\n002 NEW V D 012 {one_second}")
    == BadList { line: 1, reason: :lengths_differ }
}

test "an event with something else in place of its spaces is refused" {
  line = "002 X V C {one_second}".replace(" ", each("\u{a0}", ",", ";"))
  expect refusal("001 X V C {one_second}\n{line}") == BadList { line: 2, reason: :bad_event }
}

// This doesn't go by format.stet, so it can tell if that takes an event for a comment too.
test "an event is read or refused, whatever comes between its fields" (gaps: List<List<u8>>) {
  var line = copy "002".bytes
  for at, field in "X V C {one_second}".words().list() {
    gap = gaps.get(at % max(gaps.size, 1)) else " ".bytes
    line += concat([gap.filter(byte => byte is not '\n' | '\r'), field])
  }

  list = parse(concat(["001 X V C {one_second}\n", line]), :fps30) catch problem {
    expect problem.line == 2
    return
  }

  expect list.events.size == 2
}

// Nor does this. None of these comments begins with a number, so none comments the event out.
test "an event that has run on to any other line is refused there" (noise: List<u8>) {
  ending = noise.filter(byte => byte is not '\n' | '\r')
  above = each("TITLE:", "TITLE: T", "* nota", "**2nd", "nota", "FCM: DROP FRAME", "AUD 3", lead)
  event = each("", " ", "\u{1a}\u{feff}") + "002 X V C {one_second}"
  text = concat(["001 X V C {one_second}\n", above, ending, event])
  expect parse(text, :fps30) fails BadList { line: 2, .. }
}

test "a keyword line is obeyed or refused, in any case and whatever follows its keyword" (
  is_lower: [Bool; 6],
  noise: List<u8>,
) {
  (keyword, proper_gap, rest) = each(
    ("FCM", ": ", "DROP FRAME"),
    ("M2", " ", "X 012.0 00:00:00:00"),
    ("AUD", " ", "3"),
    ("SPLIT:", " ", "AUDIO DELAY= 00:00:00:05"),
  )
  var spelling = copy keyword.bytes
  for at, byte in keyword.bytes {
    if is_lower[at] { spelling[at] = byte.lower_ascii() }
  }

  marks = noise.filter(byte => not (byte.is_letter() or byte.is_digit() or byte is '\n' | '\r'))
  gap = each(copy proper_gap.bytes, marks)
  (above, below) = ("001 X V C {one_second}\n", "\n002 X A C {one_second}")
  list = parse(concat([above, spelling, gap, rest, below]), :fps30) catch problem {
    expect problem.line == 2
    return
  }

  expect list == parse(concat([above, keyword, proper_gap, rest, below]), :fps30)
}

test "the episode can't turn to drop-frame partway" {
  text = "1 X V C {one_second}\n2 X V C {one_second.replace(":", ";")}"
  expect refusal(text) == BadList { line: 2, reason: :bad_timecode(:not_drop_frame) }
}

expect refusal(
  each("FCM: DROP FRAME", "1 X V C 00:00:00;00 00:00:01;00 01:00:00:00 01:00:01:00"),
  each(:fps24, :fps25, :fps50),
) == BadList { line: 1, reason: :no_drop_frame_at_this_rate }

expect refusal(each("", "Dear studio,")) == BadList { line: 1, reason: :not_an_edit_list }

const lead = "002 OLD V C 00:00:05:00 00:00:05:00 01:00:00:00 01:00:00:00"

test "a dissolve's two lines are one event" {
  events = parse("{lead}\n* a\n002 NEW V D 012 {one_second}\n* b", :fps24).events
  outgoing = Source { name: copy "OLD".bytes, timebase: :fps24, frame: 120, speed: 240 }
  expect events.size == 1 and events[0].source.name == "NEW".bytes
  expect events[0].dissolve == Dissolve { outgoing, frames: 12 }
  expect events[0].comments == [copy "* a".bytes, copy "* b".bytes]
}

test "a dissolve may carry on from a cut that has frames" {
  cut = "{each("001", "002")} OLD V C 00:00:04:00 00:00:05:00 00:59:59:00 01:00:00:00"
  events = parse("{cut}\n002 NEW V D 024 {one_second}", :fps24).events
  expect events.size == 2 and events[1].dissolve?.outgoing.frame == 120
}

test "an AUD line serves both lines of a dissolve" {
  text = "{lead.replace(" V ", " NONE ")}\n{each("", "AUD 3 4")}\n002 NEW NONE D 012 {one_second}\nAUD 3 4"
  expect parse(text, :fps24).events.map(event => event.tracks) == [[:audio(3), :audio(4)]]
}

test "an AUD line serves the line before only if they're one event" {
  cut = "OLD V C 00:00:04:00 00:00:05:00 00:59:59:00 01:00:00:00"
  dissolve = "002 NEW V D 012 {one_second}\nAUD 3"
  expect parse("002 {cut}\n{dissolve}", :fps24).events.map(event => event.tracks)
    == [[:video, :audio(3)], [:video, :audio(3)]]

  // Event 001 has no sound, so the dissolve on A3 has nothing to come from.
  expect refusal("001 {cut}\n{dissolve}", :fps24)
    == BadList { line: 2, reason: :dissolve_from_nothing }
  expect parse("002 {cut}\n002 NEW V C {one_second}\nAUD 3", :fps24).events
      .map(event => event.tracks)
    == [[:video], [:video, :audio(3)]]
}

// This is done in a moment, unless each line costs more than the one before.
test "an AUD line may be repeated any number of times" {
  text = "{lead}\n002 NEW V D 012 {one_second}\n" + "AUD 3 4\n".repeat(100_000)
  expect parse(text, :fps24).events.map(event => event.tracks) == [[:video, :audio(3), :audio(4)]]
}

expect refusal("TITLE: T\nAUD 3") == BadList { line: 2, reason: :bad_tracks }

test "a cut of no frames is refused unless a dissolve follows" {
  expect refusal("{lead}\n{each("", "002 NEW V C {one_second}")}")
    == BadList { line: 1, reason: :no_frames }
}

test "a dissolve of no frames is a cut" {
  expect parse("{lead}\n002 NEW V D 000 {one_second}", :fps24).events[0].dissolve is none
}

test "a dissolve that doesn't fit is refused" {
  expect refusal("{lead}\n002 NEW V D 031 {one_second}")
    == BadList { line: 2, reason: :dissolve_too_long }
  expect refusal("{lead}\n002 NEW V D {one_second}") == BadList { line: 2, reason: :bad_event }

  before = each("TITLE: T", lead.replace(" V ", " A "), lead.replace("01:00:00:00", "01:00:00:01"))
  expect refusal("{before}\n002 NEW V D 012 {one_second}")
    == BadList { line: 2, reason: :dissolve_from_nothing }
}

// Returns the speed of each event, after that of any source that it fades out.
fn speeds_in(lines: [Str], timebase: Timebase = :fps24) -> List<Int> {
  parse(lines.join("\n"), timebase).events.flat_map(event => {
    var found = List<Int>()
    if event.dissolve is some(mix) { found.push(mix.outgoing.speed) }
    found + [event.source.speed]
  })
}

const old_cut = "001 OLD V C 00:00:04:00 00:00:05:00 00:59:59:00 01:00:00:00"
const new_mix = "002 NEW V D 012 {one_second}"
const twin_mix = "002 OLD V D 012 00:00:04:00 00:00:05:00 01:00:00:00 01:00:01:00"
const old_slow = "M2 OLD 012.0 00:00:04:00"
const old_fast = "M2 OLD 048.0 00:00:04:00"
const new_back = "M2 NEW -24 00:00:00:00"

test "an M2 line may stand anywhere under its event line, and isn't a comment" {
  var lines: List<Str> = [old_cut, "* a", "AUD 3", "", "FCM: NON-DROP FRAME", "* b"]
  lines.insert(each(1..=6), old_slow)
  expect speeds_in(lines) == [120]
  expect parse(lines.join("\n"), :fps24).events[0].comments.join(" ") == "* a * b".bytes
}

test "under a dissolve, M2 lines go to whichever line they fit, in either order" {
  expect speeds_in([old_cut, new_mix, old_slow]) == [120, 120, 240]
  expect speeds_in([old_cut, new_mix, new_back]) == [240, 240, -240]
  expect speeds_in([old_cut, new_mix, old_slow, new_back]) == [120, 120, -240]
  expect speeds_in([old_cut, new_mix, new_back, old_slow]) == [120, 120, -240]
  expect speeds_in([old_cut, old_slow, new_mix, new_back]) == [120, 120, -240]
  expect speeds_in([old_cut, new_mix.replace("D 012", "D 000"), old_slow]) == [120, 240]
}

test "where they fit both, a lone one is the dissolve's, and the first of two is the other's" {
  expect speeds_in([old_cut, twin_mix, old_slow]) == [240, 240, 120]
  expect speeds_in([old_cut, twin_mix, old_slow, "* a", old_fast]) == [120, 120, 480]
  expect speeds_in([old_cut, old_slow, twin_mix, old_fast]) == [120, 120, 480]
}

test "an M2 line that fits no line that it could belong to, or is one too many, is refused" {
  cases: List<(List<Str>, Reason)> = [
    (["TITLE: T", old_slow], :speed_fits_no_line),
    ([old_cut, "002 NEW V C {one_second}", old_slow], :speed_fits_no_line),
    ([old_cut, lead, new_mix, old_slow], :speed_fits_no_line),
    ([old_cut, "M2 OLD 24 00:00:04:00", old_slow], :too_many_speeds),
    ([old_cut, old_slow, new_mix, old_slow], :too_many_speeds),
    ([old_cut, new_mix, new_back, new_back], :too_many_speeds),
    ([old_cut, twin_mix, old_slow, old_fast, old_slow], :too_many_speeds),
    ([old_cut, old_slow, twin_mix, old_slow, old_fast], :too_many_speeds),
  ]
  for (lines, reason) in cases {
    expect refusal(lines.join("\n"), :fps24) == BadList { line: lines.size, reason }
  }
}

test "an M2 line fits by its four numbers, whichever of the sources are drop-frame" {
  lines: List<Str> = [
    "001 AX V C     00:10:00;00 00:10:00;00 01:00:00;00 01:00:00;00",
    "001 AX V D 012 00:10:00:00 00:10:01:00 01:00:00;00 01:00:01;00",
    "M2 AX 015.0 {each("00:10:00:00", "00:10:00;00", "00;10;00;00")}",
  ]
  expect speeds_in(lines, :fps30) == [300, 150]
  expect speeds_in(lines + ["M2 AX 060.0 00:10:00:00"], :fps30) == [150, 600]
}

test "a line with an M2 line may have any valid source out, which changes nothing" {
  out = each("00:00:00:00", "00:00:04:00", "23:59:59:23")
  expect parse([old_cut.replace("00:00:05:00", out), new_mix, old_slow].join("\n"), :fps24)
    == parse([old_cut, new_mix, old_slow].join("\n"), :fps24)
  expect parse(
    "{lead.replace("00:00:05:00 01", "{out} 01")}\n{new_mix}\nM2 OLD 0 00:00:05:00",
    :fps24,
  ).events[0].dissolve?.outgoing.frame == 120
  expect refusal("{old_cut.replace("00:00:05:00", "00:00:05:24")}\n{old_slow}", :fps24)
    == BadList { line: 1, reason: :bad_timecode(:out_of_range) }
}

test "an M2 line excuses only its own line's source out" {
  expect refusal(
    [old_cut.replace("00:00:05:00", "00:00:06:00"), twin_mix, old_slow].join("\n"),
    :fps24,
  ) == BadList { line: 1, reason: :lengths_differ }
}

test "a title's words are counted after its keyword, and a number doesn't comment it out" {
  expect refusal("TITLE:{each("", " ", " 002 X V C ")}{one_second}")
    == BadList { line: 1, reason: :hidden_event }
}

test "only asterisks and blanks may stand before the number of an event that's commented out" {
  expect refusal("TITLE: T\n{each("* * 002", "* -002", "* no 002", "*002b")} X V C {one_second}")
    == BadList { line: 2, reason: :hidden_event }
}
