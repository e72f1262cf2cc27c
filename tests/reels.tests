// Where reels start and end, whether they're cut at boundaries or by length.

import dubbing {
  Reel, events, find_flaws, frames_to_timecode, parse, split, split_by_length, write,
}
import ../edl/written { read_back }
import ./fixtures {
  cut_and_read_back, fade_to_black, from_kitchen, kitchen_after_gap, kitchen_cut, kitchen_dissolve,
  lines_below_heading, list_of, music, street_cut,
}

test "a boundary that moves to the episode's start or end leaves an empty reel there" {
  text = """
    001  BL  V  C      00:00:00:00 00:00:00:00 01:00:00:00 01:00:00:00
    001  AX  V  D 030  00:10:00:00 00:10:20:00 01:00:00:00 01:00:20:00
    002  BL  V  D 030  00:00:00:00 00:00:01:00 01:00:20:00 01:00:21:00
    """
  reels = cut_and_read_back(parse(text, :fps30), ["01:00:00:05", "01:00:20:25"])
  expect reels.map(reel => events(reel).size) == [0, 2, 0]
}

// Returns the first reel's start, and then each one's end.
fn edges(cut: [Reel]) -> List<Text> {
  frames = [cut[0].start] + cut.map(reel => reel.end)
  frames.map(frame => frames_to_timecode(frame, cut[0].edits.timebase))
}

test "a cut by length gives the reels that its boundaries would, and the last has what's left" {
  edits = list_of(["TITLE: CAP 1", "* nota", street_cut, kitchen_cut, from_kitchen, "* toma 2"])
  cut = split_by_length(edits, 288)
  expect edges(cut) == ["01:00:00:00", "01:00:12:00", "01:00:24:00", "01:00:25:00"]
  expect lines_below_heading(read_back(cut[1].edits))[1]
    == "002 COCINA V C 00:01:02:00 00:01:14:00 01:00:12:00 01:00:24:00"
  expect cut.map(reel => write(reel.edits))
    == cut_and_read_back(edits, ["01:00:12:00", "01:00:24:00"]).map(write)
}

test "an episode that fits in the length gives one reel" {
  edits = list_of([street_cut, kitchen_cut])
  expect split_by_length(edits, each(600, Int.max_value())).map(reel => reel.edits.events)
    == [edits.events]
}

test "the last reel has at least a frame, and may have just one" {
  cut = split_by_length(list_of([street_cut, kitchen_cut]), 599)
  expect edges(cut) == ["01:00:00:00", "01:00:24:23", "01:00:25:00"]
  expect lines_below_heading(read_back(cut[1].edits))
    == ["002 COCINA V C 00:01:14:23 00:01:15:00 01:00:24:23 01:00:25:00"]
  expect edges(split_by_length(list_of([street_cut, kitchen_cut]), 300))
    == ["01:00:00:00", "01:00:12:12", "01:00:25:00"]
}

test "the length counts gaps, and a reel that lies in one is still returned" {
  edits = list_of([street_cut, kitchen_after_gap])
  cut = split_by_length(edits, 120)
  expect cut.map(reel => (reel.end - reel.start, reel.edits.events.size))
    == [(120, 1), (120, 1), (120, 0), (120, 0), (120, 1)]
  expect cut[4].edits.events == [edits.events[1]]
}

test "the length counts from the earliest event, on any track" {
  early_music = music.replace("01:00:00:00 01:00:10:00", "00:59:58:00 01:00:08:00")
  cut = split_by_length(list_of([street_cut, early_music]), 144)
  expect edges(cut) == ["00:59:58:00", "01:00:04:00", "01:00:10:00"]
  expect lines_below_heading(read_back(cut[1].edits)) == [
    "001 CALLE V C 00:00:14:00 00:00:20:00 01:00:04:00 01:00:10:00",
    "002 MUSICA A C 00:00:06:00 00:00:10:00 01:00:04:00 01:00:08:00",
  ]
}

test "twenty minutes of drop-frame are 35,964 frames" {
  edits = parse("001 CALLE V C 02:00:00;00 02:45:00;02 01:00:00;00 01:45:00;02", :fps30)
  expect edges(split_by_length(edits, 35_964))
    == ["01:00:00;00", "01:20:00;00", "01:40:00;00", "01:45:00;02"]
}

test "a reel stops short of a dissolve, and the next one's length counts from there" {
  expect edges(split_by_length(list_of([street_cut, kitchen_dissolve, fade_to_black]), 263))
    == ["01:00:00:00", "01:00:10:00", "01:00:20:00", "01:00:21:00"]
}

test "a written reel doesn't state its start, so it loses a gap that it opened on" {
  cut = split_by_length(list_of(["TITLE: CAP 1", street_cut, kitchen_after_gap]), 360)
  expect edges(cut) == ["01:00:00:00", "01:00:15:00", "01:00:25:00"]

  second = read_back(cut[1].edits)
  expect find_flaws(second).is_empty()

  again = split(second, [])
  expect edges(again) == ["01:00:20:00", "01:00:25:00"]
  expect again[0].edits.title.utf8() == "CAP 1 REEL 2 REEL 1"
}
