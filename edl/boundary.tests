import ./list { Source }
import ./reader
import ./samples { PacedSketch, Sketch }
import ./speeds { Speed }
import ./timecode { Timebase }

// The picture dissolves over frames 10 to 20.
const picture = """
  001 A V C 00:00:00:00 00:00:00:00 00:00:00:10 00:00:00:10
  001 B V D 010 00:00:00:00 00:00:01:00 00:00:00:10 00:00:01:10
  """

test "a boundary inside a dissolve moves to its nearer end, or back from its middle" {
  list = reader.parse(picture, :fps30)
  expect place_all(list, [9, 10, 11, 14, 15, 16, 19, 20, 21]) == [9, 10, 10, 10, 10, 20, 20, 20, 21]
}

test "dissolves that overlap count as one, but those that only touch don't" {
  sound = """
    002 A A C 00:00:00:00 00:00:00:00 00:00:00:18 00:00:00:18
    002 B A D 010 00:00:00:00 00:00:00:10 00:00:00:18 00:00:00:28
    003 C A D 006 00:00:00:00 00:00:00:10 00:00:00:28 00:00:01:08
    """
  list = reader.parse("{sound}\n{picture}", :fps30)
  expect place_all(list, [17, 19, 20, 28, 29, 33]) == [10, 10, 28, 28, 28, 34]
}

// Steps outward from `wanted`, trying the earlier side first.
fn search(list: EditList, wanted: Int) -> Int {
  var found = wanted, step = 0
  while list.events.any(event => forbids(event, found, list.timebase.rate)) {
    step += 1
    found += if step % 2 == 1 { -step } else { step }
  }

  found
}

fn forbids(event: Event, frame: Int, rate: Int) -> Bool {
  k = frame - event.start
  0 < k < event.length()
    and (k < (event.dissolve?.frames else 0) or k * event.source.speed % (10 * rate) != 0)
}

test "boundaries agree with a search outward, frame by frame" (sketches: List<Sketch>) {
  list = samples.build(sketches)
  for wanted in samples.first_frame..samples.last_frame {
    expect place_all(list, [wanted]) == [search(list, wanted)]
  }
}

test "boundaries agree with that search at any speeds" (sketches: List<PacedSketch>) {
  list = samples.build_paced(sketches)
  for wanted in samples.first_frame..samples.last_frame {
    expect place_all(list, [wanted]) == [search(list, wanted)]
  }
}

data Shot { start: Frame, end: Frame, speed: Speed }

fn list_of(shots: [Shot], timebase: Timebase = :fps24) -> EditList {
  EditList.new([], timebase, [], shots.map(shot => Event {
    number: 1,
    tracks: [:video],
    start: shot.start,
    end: shot.end,
    source: Source { name: copy "AX".bytes, timebase, frame: 0, speed: shot.speed },
    dissolve: none,
    comments: [],
  }))
}

test "a boundary moves to a whole source frame, or to an event's end, and back on a tie" {
  list = list_of([Shot { start: 101, end: 112, speed: each(60, -60, 300) }])
  expect place_all(list, [100, 101, 102, 103, 104, 105, 110, 111, 112])
    == [100, 101, 101, 101, 105, 105, 109, 112, 112]
}

test "a freeze and a whole multiple of the normal speed can be cut anywhere" {
  list = list_of([Shot { start: 0, end: 9, speed: each(0, 480, -240) }])
  expect place_all(list, [1, 2, 7]) == [1, 2, 7]
}

test "two events that never agree carry a boundary to where only one of them plays" {
  list =
    list_of([Shot { start: 0, end: 9000, speed: 120 }, Shot { start: 1, end: 8001, speed: 120 }])
  expect place_all(list, [4001, 4002]) == [0, 8002]
}

type Stretch = Int where 0 <= it <= 700
type LongShots = List<(Stretch, Stretch, Speed)> where it.size <= 4

// These last for several of the cycles that `partway_spans` goes by.
test "boundaries in long events agree with that search" (shots: LongShots) {
  list = list_of(
    shots.map(((start, length, speed)) => Shot { start, end: start + 2 * length + 1, speed }),
    each(:fps24, :fps25, :fps30_drop, :fps60),
  )
  wanted = List.filled_by(40, at => Frame(53 * at))
  expect place_all(list, wanted) == wanted.map(frame => search(list, frame))
}

fn edges_of(list: EditList, longest: Int) -> List<Frame> {
  edges_by_length(list, list.span() else panic("the list has events"), longest)
}

test "a reel ends before a dissolve that it can't hold, however near the dissolve's end is" {
  list =
    reader.parse("000 A V C 00:00:00:00 00:00:00:10 00:00:00:00 00:00:00:10\n{picture}", :fps30)
  expect edges_of(list, 19) == [0, 10, 29, 40]
  expect edges_of(list, 20) == [0, 20, 40]
  expect edges_of(list, 10) == [0, 10, 20, 30, 40]
  expect edges_of(list, 9) fails Uncut { start: 10, end: 20, .. }
}

test "a reel ends on the last whole source frame that it can reach" {
  list = list_of([Shot { start: 101, end: 112, speed: each(60, -60, 300) }])
  expect edges_of(list, 7) == [101, 105, 112]
  expect edges_of(list, 6) == [101, 105, 109, 112]
  expect edges_of(list, 3) fails Uncut { start: 101, end: 105, .. }
}

test "a length that's too short fails with the longest stretch, and not the first" {
  list = list_of([Shot { start: 0, end: 8, speed: 60 }, Shot { start: 20, end: 44, speed: 20 }])
  expect edges_of(list, each(1, 11)) fails Uncut { start: 20, end: 32, .. }
  expect edges_of(list, 12) == [0, 12, 20, 32, 44]
}

// Lists every frame that can be cut at, and walks along them.
fn expect_walk(list: EditList, longest: Int) {
  span = list.span() else return
  places = List
    .filled_by(span.end - span.start + 1, at => Frame(span.start + at))
    .filter(frame => not list.events.any(event => forbids(event, frame, list.timebase.rate)))

  var ends = List<Frame>(), widest = Span { start: 0, end: 0 }
  for at in 1..places.size {
    (before, here) = (places[at - 1], places[at])
    if here - before > widest.end - widest.start { widest = Span { start: before, end: here } }
    if here - (ends.last() else span.start) > longest { ends.push(before) }
  }

  found = edges_by_length(list, span, longest) catch stretch {
    expect widest.end - widest.start > longest
    expect stretch == Uncut { timebase: list.timebase, start: widest.start, end: widest.end }
    return
  }

  expect widest.end - widest.start <= longest and found == [span.start] + ends + [span.end]
}

test "the ends for each length agree with a walk, frame by frame" (sketches: List<PacedSketch>) {
  for list in [samples.build(sketches.map(paced => paced.sketch)), samples.build_paced(sketches)] {
    for longest in 1..=samples.last_frame - samples.first_frame { expect_walk(list, longest) }
  }
}
