import ./list { Dissolve }
import ./reader
import ./samples { PacedSketch, Sketch }
import ./speeds { Speed }
import ./timecode { Timebase }

test "a list in the standard layout is written as it was read" {
  text = """
    TITLE: Episodio 12
    FCM: DROP FRAME
    * para doblaje

    001  TAPE1    AA/V  C        00:00:59;28 00:01:00;04 01:00:00;00 01:00:00;04
    * FROM CLIP NAME: La canción

    002  TAPE1    V     C        00:01:00;04 00:01:00;04 01:00:00;04 01:00:00;04
    FCM: NON-DROP FRAME
    002  A_LONG_NAME V     D    015 00:01:00:00 00:01:01:00 01:00:00;04 01:00:01;04

    003  MUSICA   NONE  C        00:00:00:00 00:00:01:00 01:00:00;00 01:00:01;00
    AUD  3  4
    003  BL       NONE  D    030 00:00:00:00 00:00:01:00 01:00:01;00 01:00:02;00
    AUD  3  4

    """.replace("\n", "\r\n")
  expect write(reader.parse(text, :fps30)).utf8() == text
}

test "the FCM line says whether the episode is drop-frame, at every rate" {
  timebase = each(Timebase.all)
  mode = if timebase.name.ends_with("_drop") { "DROP" } else { "NON-DROP" }
  expect write(samples.build([], timebase)).utf8()
    == "TITLE: Prueba\r\nFCM: {mode} FRAME\r\n* nota\r\n"
}

test "any list reads back the same, whichever mode the caller expects" (sketches: List<Sketch>) {
  for timebase in Timebase.all {
    list = samples.build(sketches, timebase)
    for given in Timebase.all.filter(other => other.rate == timebase.rate) {
      expect reader.parse(write(list), given) == list
    }
  }
}

// Generated events seldom follow on from each other, so this tries each way that they can fail to.
test "an event stands as a dissolve's first line only if the dissolve carries on from it" {
  choices = [samples.Tracks.video, :video_and_third, :third_and_fourth]
  sketch = Sketch {
    is_renumbered: false,
    tracks: each(choices),
    start: 0,
    length: 4,
    tape: :near_midnight,
    outgoing: each(none, some(samples.Tape.non_drop)),
    dissolve_length: 2,
    has_comment: true,
  }

  next = Sketch {
    ..sketch,
    is_renumbered: each(false, true),
    tracks: each(choices),
    start: each(4, 5),
  }

  var events = samples.build([sketch, next]).events
  frames_on = each(4, 5)
  events[1].dissolve = Dissolve { outgoing: events[0].source.after(frames_on), frames: 2 }

  list = EditList.new([], :fps30_drop, [], events)
  expect reader.parse(write(list), :fps30) == list

  carries_on =
    not next.is_renumbered and next.tracks == sketch.tracks and next.start == 4 and frames_on == 4
  expect write(list).utf8_lossy().lines().count(line => line.starts_with("00"))
    == (if sketch.outgoing is none { 1 } else { 2 }) + if carries_on { 1 } else { 2 }
}

test "a cut of no frames stays before a dissolve only if a name would be copied without it" {
  (above, below) = (each("", "* FROM CLIP: a"), each("", "* FROM CLIP: b"))
  text = """
    001 AX V C     00:00:00:00 00:00:10:00 01:00:00:00 01:00:10:00
    {above}
    001 AX V C     00:00:10:00 00:00:10:00 01:00:10:00 01:00:10:00
    001 AX V D 024 00:01:00:00 00:01:10:00 01:00:10:00 01:00:20:00
    {below}
    """
  list = reader.parse(text, :fps24)
  expect reader.parse(write(list), :fps24) == list
  expect write(list).utf8_lossy().lines().count(line => line.starts_with("001"))
    == if above.is_empty() == below.is_empty() { 2 } else { 3 }
}

// Returns a dissolve from AX at 00:00:10:00, as it's written at these speeds.
fn written_dissolve(outgoing: Speed, incoming: Speed, source_in: Str) -> List<Text> {
  source_out = source_in.replace(":10:", ":12:")
  text = """
    001 AX V C     00:00:10:00 00:00:10:00 01:00:00:00 01:00:00:00
    001 AX V D 012 {source_in} {source_out} 01:00:00:00 01:00:02:00
    * toma 1
    """
  var events = copy reader.parse(text, :fps24).events
  events[0].source.speed = incoming
  if edit events[0].dissolve is some(mix) { mix.outgoing.speed = outgoing }
  write(EditList.new([], :fps24, [], events)).utf8_lossy().lines()[3..].map(line => "{line}")
}

test "each speed that isn't normal gets an M2 line, and the source out is what would play next" {
  expect written_dissolve(480, -125, "00:01:10:00") == [
    "001  AX       V     C        00:00:10:00 00:00:10:00 01:00:00:00 01:00:00:00",
    "001  AX       V     D    012 00:01:10:00 00:01:08:23 01:00:00:00 01:00:02:00",
    "M2   AX       048.0          00:00:10:00",
    "M2   AX       -012.5          00:01:10:00",
    "* toma 1",
  ]
}

test "a normal speed gets an M2 line only where the outgoing source's would be taken for it" {
  cases: List<(Speed, Speed, Str, List<Str>)> = [
    (480, 240, "00:00:10:00", ["048.0", "024.0"]),
    (480, 240, "00:01:10:00", ["048.0"]),
    (240, 480, "00:00:10:00", ["048.0"]),
    (240, 240, "00:00:10:00", []),
  ]
  for (outgoing, incoming, source_in, expected) in cases {
    lines = written_dissolve(outgoing, incoming, source_in).filter(line => line.starts_with("M2"))
    expect lines.map(line => line.words().list()[2]) == expected
  }
}

test "a list reads back the same at any speeds" (sketches: List<PacedSketch>) {
  list = samples.build_paced(sketches, each(Timebase.all))
  expect reader.parse(write(list), list.timebase) == list
}

// Every line has one name and one source in, so each M2 line under a dissolve fits both lines.
test "speeds read back where only their order tells them apart" {
  var text = ""
  for at, transition in ["C", "D 002", "D 002"] {
    (start, end) = ("01:00:0{at}:00", "01:00:0{at + 1}:00")
    if at > 0 and each(false, true) {
      text.add("1 AX V C 00:00:10:00 00:00:10:00 {start} {start}\n")
      text.add("M2 AX {each("0", "24")} 00:00:10:00\n")
    }

    text.add("1 AX V {transition} 00:00:10:00 00:00:10:00 {start} {end}\n")
    text.add("M2 AX {each("0", "24", "-12")} 00:00:10:00\n")
  }

  list = reader.parse(text, :fps24)
  expect reader.parse(write(list), :fps24) == list
}
