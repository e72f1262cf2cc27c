import ./list { Source }
import ./reader
import ./samples { PacedSketch, Sketch }
import ./speeds { Speed }
import ./timecode { Timebase }

// The picture dissolves over frames 10 to 20.
const picture = """
  001 A V C 00:00:00:00 00:00:00:00 00:00:00:10 00:00:00:10
  001 B V D 010 00:00:00:00 00:00:01:00 00:00:00:10 00:00:01:10
  """

test "a boundary inside a dissolve moves to its nearer end, or back from its middle" {
  list = reader.parse(picture, :fps30)
  expect place_all(list, [9, 10, 11, 14, 15, 16, 19, 20, 21]) == [9, 10, 10, 10, 10, 20, 20, 20, 21]
}

test "dissolves that overlap count as one, but those that only touch don't" {
  sound = """
    002 A A C 00:00:00:00 00:00:00:00 00:00:00:18 00:00:00:18
    002 B A D 010 00:00:00:00 00:00:00:10 00:00:00:18 00:00:00:28
    003 C A D 006 00:00:00:00 00:00:00:10 00:00:00:28 00:00:01:08
    """
  list = reader.parse("{sound}\n{picture}", :fps30)
  expect place_all(list, [17, 19, 20, 28, 29, 33]) == [10, 10, 28, 28, 28, 34]
}

// Steps outward from `wanted`, trying the earlier side first.
fn search(list: EditList, wanted: Int) -> Int {
  var found = wanted, step = 0
  while list.events.any(event => forbids(event, found, list.timebase.rate)) {
    step += 1
    found += if step % 2 == 1 { -step } else { step }
  }

  found
}

fn forbids(event: Event, frame: Int, rate: Int) -> Bool {
  k = frame - event.start
  0 < k < event.length()
    and (k < (event.dissolve?.frames else 0) or k * event.source.speed % (10 * rate) != 0)
}

test "boundaries agree with a search outward, frame by frame" (sketches: List<Sketch>) {
  list = samples.build(sketches)
  for wanted in samples.first_frame..samples.last_frame {
    expect place_all(list, [wanted]) == [search(list, wanted)]
  }
}

test "boundaries agree with that search at any speeds" (sketches: List<PacedSketch>) {
  list = samples.build_paced(sketches)
  for wanted in samples.first_frame..samples.last_frame {
    expect place_all(list, [wanted]) == [search(list, wanted)]
  }
}

data Shot { start: Frame, end: Frame, speed: Speed }

fn list_of(shots: [Shot], timebase: Timebase = :fps24) -> EditList {
  EditList.new([], timebase, [], shots.map(shot => Event {
    number: 1,
    tracks: [:video],
    start: shot.start,
    end: shot.end,
    source: Source { name: copy "AX".bytes, timebase, frame: 0, speed: shot.speed },
    dissolve: none,
    comments: [],
  }))
}

test "a boundary moves to a whole source frame, or to an event's end, and back on a tie" {
  list = list_of([Shot { start: 101, end: 112, speed: each(60, -60, 300) }])
  expect place_all(list, [100, 101, 102, 103, 104, 105, 110, 111, 112])
    == [100, 101, 101, 101, 105, 105, 109, 112, 112]
}

test "a freeze and a whole multiple of the normal speed can be cut anywhere" {
  list = list_of([Shot { start: 0, end: 9, speed: each(0, 480, -240) }])
  expect place_all(list, [1, 2, 7]) == [1, 2, 7]
}

test "two events that never agree carry a boundary to where only one of them plays" {
  list =
    list_of([Shot { start: 0, end: 9000, speed: 120 }, Shot { start: 1, end: 8001, speed: 120 }])
  expect place_all(list, [4001, 4002]) == [0, 8002]
}

type Stretch = Int where 0 <= it <= 700
type LongShots = List<(Stretch, Stretch, Speed)> where it.size <= 4

// These last for several of the cycles that `partway_spans` goes by.
test "boundaries in long events agree with that search" (shots: LongShots) {
  list = list_of(
    shots.map(((start, length, speed)) => Shot { start, end: start + 2 * length + 1, speed }),
    each(:fps24, :fps25, :fps30_drop, :fps60),
  )
  wanted = List.filled_by(40, at => Frame(53 * at))
  expect place_all(list, wanted) == wanted.map(frame => search(list, frame))
}
