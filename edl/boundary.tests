import ./reader
import ./samples { Sketch }

// The picture dissolves over frames 10 to 20.
const picture = """
  001 A V C 00:00:00:00 00:00:00:00 00:00:00:10 00:00:00:10
  001 B V D 010 00:00:00:00 00:00:01:00 00:00:00:10 00:00:01:10
  """

test "a boundary inside a dissolve moves to its nearer end, or back from its middle" {
  events = reader.parse(picture, :fps30).events
  expect place_all(events, [9, 10, 11, 14, 15, 16, 19, 20, 21])
    == [9, 10, 10, 10, 10, 20, 20, 20, 21]
}

test "dissolves that overlap count as one, but those that only touch don't" {
  sound = """
    002 A A C 00:00:00:00 00:00:00:00 00:00:00:18 00:00:00:18
    002 B A D 010 00:00:00:00 00:00:00:10 00:00:00:18 00:00:00:28
    003 C A D 006 00:00:00:00 00:00:00:10 00:00:00:28 00:00:01:08
    """
  events = reader.parse("{sound}\n{picture}", :fps30).events
  expect place_all(events, [17, 19, 20, 28, 29, 33]) == [10, 10, 28, 28, 28, 34]
}

test "boundaries agree with a search outward, frame by frame" (sketches: List<Sketch>) {
  events = samples.build(sketches).events
  for wanted in samples.first_frame..samples.last_frame {
    var found = wanted, step = 0
    while events.any(event => event.start < found < event.start + (event.dissolve?.frames else 0)) {
      step += 1
      found += if step % 2 == 1 { -step } else { step }
    }

    expect place_all(events, [wanted]) == [found]
  }
}
