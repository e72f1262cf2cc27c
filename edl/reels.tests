import ./list { Source }
import ./reader
import ./samples { PacedSketch, Sketch }
import ./timecode { Timebase }
import ./written { lines_of, read_back }

const episode = """
  TITLE: Piloto
  FCM: DROP FRAME
  * nota
  001 UNO V C 00:00:00;00 00:00:10;00 01:00:00;00 01:00:10;00
  002 UNO V C 00:00:10;00 00:00:10;00 01:00:10;00 01:00:10;00
  002 DOS V D 030 00:00:59;00 00:01:09;02 01:00:10;00 01:00:20;00
  * toma 2
  003 VOZ A C 00:00:50;00 00:01:10;02 01:00:00;00 01:00:20;00
  """

fn split_episode(timecodes: [Str]) -> List<Reel> {
  split(reader.parse(episode, :fps30), timecodes.map(text => timecode.parse(text, :fps30_drop)))
}

test "a boundary early in a dissolve gives the whole dissolve to the next reel" {
  expect lines_of(split_episode(["01:00:10;14"])[1].edits) == [
    "TITLE: Piloto REEL 2",
    "FCM: DROP FRAME",
    "* nota",
    "002 UNO V C 00:00:10;00 00:00:10;00 01:00:10;00 01:00:10;00",
    "002 DOS V D 030 00:00:59;00 00:01:09;02 01:00:10;00 01:00:20;00",
    "* toma 2",
    "003 VOZ A C 00:01:00;02 00:01:10;02 01:00:10;00 01:00:20;00",
  ]
}

test "a boundary late in a dissolve leaves it whole, and the next reel begins with a cut" {
  reels = split_episode(["01:00:10;16"])
  expect lines_of(reels[0].edits)[5]
    == "002 DOS V D 030 00:00:59;00 00:01:00;02 01:00:10;00 01:00:11;00"
  expect lines_of(reels[1].edits)[3..5]
    == ["002 DOS V C 00:01:00;02 00:01:09;02 01:00:11;00 01:00:20;00", "* toma 2"]
}

test "boundaries that move to one frame leave an empty reel between them" {
  reels = split_episode(["01:00:10;01", "01:00:10;02"])
  expect reels.map(reel => (reel.end - reel.start, reel.edits.events.size))
    == [(300, 2), (0, 0), (300, 2)]
}

test "boundaries have to be inside the episode, and in order" {
  expect split_episode([each("00:00:05;00", "01:00:00;00", "01:00:20;00")]) fails :outside_episode(
    0
  )
  expect split_episode(["01:00:05;00", each("01:00:05;00", "01:00:04;00")]) fails :out_of_order(1)
  expect split(samples.build([]), []) fails :no_events
}

test "a refusal names the first boundary that's wrong" {
  expect split_episode(["01:00:05;00", "01:00:20;00", "01:00:01;00"]) fails :outside_episode(1)
  expect split_episode([
    "01:00:05;00", "01:00:07;00", "01:00:06;00", "02:00:00;00",
  ]) fails :out_of_order(2)
}

test "the reels of a list with no title are still numbered" {
  list = reader.parse(episode.replace("TITLE: Piloto", ""), :fps30)
  expect split(list, [107_900]).map(reel => reel.edits.title.utf8_lossy()) == ["REEL 1", "REEL 2"]
}

// Plays a list one frame at a time, and describes each frame of each track.
fn play(list: EditList) -> List<Text> {
  var frames = List<Text>()
  for event in list.events {
    played = samples.frames_of(event.source, event.length())
    for at, source in played {
      var shown = "{event.number} {event.comments} {describe(event.source)} {source}"
      if event.dissolve is some(mix) and at < mix.frames {
        outgoing = samples.frames_of(mix.outgoing, mix.frames)[at]
        shown.add(" {at}/{mix.frames} {describe(mix.outgoing)} {outgoing}")
      }

      for track in event.tracks { frames.push("{event.start + at} {track} {shown}") }
    }
  }

  frames
}

fn describe(source: Source) -> Text {
  "{source.name.utf8_lossy()} {source.timebase} {source.speed}"
}

type Sketches = List<Sketch> where 1 <= it.size <= 8

test "the written reels play what the episode did" (
  sketches: Sketches,
  offsets: List<samples.Offset>,
) {
  timebase = each(Timebase.all)
  list = samples.build(sketches, timebase)
  played = split_at(list, offsets).flat_map(reel => play(read_back(reel)))
  expect played.sorted() == play(list).sorted()
}

type PacedSketches = List<PacedSketch> where 1 <= it.size <= 8

// Cuts at the given distances from the list's start, where those are inside it.
fn split_at(list: EditList, offsets: [samples.Offset]) -> List<EditList> {
  span = list.span() else return []
  wanted =
    Set.of(offsets.map(offset => span.start + 1 + offset)).keys().filter(frame => frame < span.end)
  split(list, wanted.sorted()).map(reel => reel.edits)
}

test "at any speeds, reels play what the episode did, even once they're read back and cut again" (
  sketches: PacedSketches,
  first: List<samples.Offset>,
  second: List<samples.Offset>,
) {
  list = samples.build_paced(sketches, each(Timebase.all))
  parts = split_at(list, first).flat_map(reel => split_at(read_back(reel), second))
  expect parts.flat_map(part => play(read_back(part))).sorted() == play(list).sorted()
}

test "reels that are cut by length fit it, and are just as if their boundaries were given" (
  sketches: PacedSketches,
  longest: samples.Length,
) {
  list = samples.build_paced(sketches, each(Timebase.all))
  var length = Int(longest)
  reels = split_by_length(list, length) catch :too_short(uncut) {
    length = uncut.end - uncut.start
    expect length > longest
    split_by_length(list, length)
  }

  expect reels.all(reel => 0 < reel.end - reel.start <= length)
  expect reels == split(list, reels[1..].map(reel => Int(reel.start)))
  expect reels.flat_map(reel => play(read_back(reel.edits))).sorted() == play(list).sorted()
}
