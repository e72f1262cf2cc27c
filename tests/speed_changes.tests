// How events with M2 lines are read, played and cut.

import dubbing {
  Event, OutsideEvent, Timebase, events, frame_faded, frame_played, frames_to_timecode, parse,
  timecode_to_frames,
}
import ../edl/written { read_back }
import ./fixtures {
  as_ax, cut_and_read_back, from_kitchen, from_street, kitchen_dissolve, lines_below_heading,
  list_of, music, street_at_half_speed, street_at_uneven_speed, street_cut, to_kitchen,
}

fn frame_of(text: Str) -> Int { timecode_to_frames(text, :fps24) }

// Describes what an event plays at a record timecode, and what it fades out.
fn shown_at(event: Event, text: Str) -> Text {
  played = frames_to_timecode(frame_played(event, frame_of(text)), :fps24)
  faded = frame_faded(event, frame_of(text)) else return played
  "{played} over {frames_to_timecode(faded, :fps24)}"
}

test "a slow shot plays each frame twice, and is cut between two of them" {
  edits = list_of([street_cut, street_at_half_speed, from_street])
  expect [0, 1, 2, 3].map(at => shown_at(events(edits)[0], "01:00:00:0{at}"))
    == ["00:00:10:00", "00:00:10:00", "00:00:10:01", "00:00:10:01"]
  expect shown_at(events(edits)[0], "01:00:10:00") fails OutsideEvent { .. }
  expect cut_and_read_back(edits, ["01:00:04:01"]).map(lines_below_heading) == [
    [
      "001 CALLE V C 00:00:10:00 00:00:12:00 01:00:00:00 01:00:04:00",
      street_at_half_speed,
      from_street,
    ],
    [
      "001 CALLE V C 00:00:12:00 00:00:15:00 01:00:04:00 01:00:10:00",
      "M2 CALLE 012.0 00:00:12:00",
      from_street,
    ],
  ]
}

test "a freeze is cut anywhere, and both parts hold its frame" {
  reels = cut_and_read_back(list_of([street_cut, "M2 CALLE 0 00:00:10:00"]), ["01:00:04:01"])
  freeze = "M2 CALLE 000.0 00:00:10:00"
  expect reels.map(lines_below_heading) == [
    ["001 CALLE V C 00:00:10:00 00:00:10:00 01:00:00:00 01:00:04:01", freeze],
    ["001 CALLE V C 00:00:10:00 00:00:10:00 01:00:04:01 01:00:10:00", freeze],
  ]
}

test "a shot that plays backwards may pass midnight" {
  edits = list_of([street_cut, "M2 CALLE -036.0 00:00:10:00"])
  expect shown_at(events(edits)[0], "01:00:00:01") == "00:00:09:23"
  expect lines_below_heading(cut_and_read_back(edits, ["01:00:08:00"])[1]) == [
    "001 CALLE V C 23:59:58:00 23:59:55:00 01:00:08:00 01:00:10:00",
    "M2 CALLE -036.0 23:59:58:00",
  ]
}

test "a boundary goes to a frame that the events on every track allow" {
  alone = list_of([street_cut, street_at_uneven_speed])
  expect lines_below_heading(cut_and_read_back(alone, ["01:00:03:00"])[1]) == [
    "001 CALLE V C 00:00:14:23 00:00:29:20 01:00:02:12 01:00:10:00",
    "M2 CALLE 047.6 00:00:14:23",
  ]

  edits = list_of([street_cut, street_at_uneven_speed, music, "M2 MUSICA 025.0 00:00:00:00"])
  expect lines_below_heading(cut_and_read_back(edits, ["01:00:03:00"])[1]) == [
    "001 CALLE V C 00:00:19:22 00:00:29:20 01:00:05:00 01:00:10:00",
    "M2 CALLE 047.6 00:00:19:22",
    "002 MUSICA A C 00:00:05:05 00:00:10:10 01:00:05:00 01:00:10:00",
    "M2 MUSICA 025.0 00:00:05:05",
  ]
}

test "a slow drop-frame source passes over the skipped numbers" {
  text = "001 CALLE V C 00:00:59;20 00:00:59;21 01:00:00;00 01:00:02;00\nM2 CALLE 015.0 00:00:59:20"
  expect lines_below_heading(cut_and_read_back(parse(text, :fps30), ["01:00:00;21"])[1]) == [
    "001 CALLE V C 00:01:00;02 00:01:00;22 01:00:00;20 01:00:02;00",
    "M2 CALLE 015.0 00:01:00;02",
  ]
}

test "a source out that's otherwise ignored still says whether its source is drop-frame" {
  (source_out, timebase, first) =
    each(("00:01:05;00", Timebase.fps30_drop, 1800), ("00:01:05:00", :fps30, 1802))
  line = "001 AX V C 00:01:00:02 {source_out} 01:00:00:00 01:00:02:00"
  edits = parse("{line}\nM2 AX 015.0 00:01:00:02", :fps30)
  expect events(edits)[0].source.timebase == timebase and events(edits)[0].source.frame == first
  expect edits.timebase == :fps30
}

test "a dissolve has two speeds, and a boundary may move past its end" {
  lines: List<Str> = [
    "002 AX V C 00:00:15:00 00:00:15:00 01:00:10:00 01:00:10:00",
    "002 AX V D 025 00:01:00:00 00:01:10:00 01:00:10:00 01:00:20:00",
    "M2 AX 048.0 00:00:15:00",
    "M2 AX 012.0 00:01:00:00",
    from_street,
    to_kitchen,
  ]
  edits = list_of([as_ax(street_cut), lines.join("\n")])
  expect shown_at(events(edits)[1], "01:00:10:05") == "00:01:00:02 over 00:00:15:10"
  expect lines_below_heading(cut_and_read_back(edits, ["01:00:10:13"])[1])
    == lines.map(line => line.replace("00:01:10:00", "00:01:05:00"))
  expect lines_below_heading(cut_and_read_back(edits, ["01:00:10:20"])[1]) == [
    "002 AX V C 00:01:00:13 00:01:05:00 01:00:11:02 01:00:20:00",
    "M2 AX 012.0 00:01:00:13",
    from_kitchen,
  ]
}

test "a dissolve fades out from what the line above would play next, at that line's speed" {
  event = events(list_of([street_cut, street_at_half_speed, kitchen_dissolve]))[1]
  expect event.dissolve?.outgoing.frame == frame_of("00:00:15:00")
  expect event.dissolve?.outgoing.speed == 120
  expect shown_at(event, "01:00:10:05") == "00:01:00:05 over 00:00:15:02"
}

test "an M2 line that fits both lines is the dissolve's, until another follows it" {
  twin = "002 CALLE V D 025 00:00:10:00 00:00:20:00 01:00:10:00 01:00:20:00"
  (second, shot_speed, fades_from, mix_speed) =
    each(("", 240, "00:00:20:00", 480), ("M2 CALLE 024.0 00:00:10:00", 480, "00:00:30:00", 240))
  edits = read_back(list_of([street_cut, twin, "M2 CALLE 048.0 00:00:10:00", second]))
  expect events(edits).map(event => event.source.speed) == [shot_speed, mix_speed]
  expect events(edits)[1].dissolve?.outgoing.frame == frame_of(fades_from)
  expect events(edits)[1].dissolve?.outgoing.speed == shot_speed
}
