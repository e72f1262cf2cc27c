import ./list { Dissolve, Source }
import ./samples
import ./speeds { Speed }
import ./timecode { Timebase }

fn source_at(frame: Frame, speed: Speed, timebase: Timebase = :fps24) -> Source {
  Source { name: copy "AX".bytes, timebase, frame, speed }
}

// The event fills record frames 100 to 300.
fn event_of(take source: Source, take dissolve: Dissolve? = none) -> Event {
  Event { number: 1, tracks: [:video], start: 100, end: 300, source, dissolve, comments: [] }
}

test "the distance that a source has moved is rounded toward zero" {
  cases: List<(Speed, List<Int>)> = [
    (240, [50, 51, 52, 53]),
    (120, [50, 50, 51, 51]),
    (476, [50, 51, 53, 55]),
    (0, [50, 50, 50, 50]),
    (-120, [50, 50, 49, 49]),
    (-360, [50, 49, 47, 46]),
  ]
  for (speed, frames) in cases {
    for at, frame in frames {
      expect frame_played(event_of(source_at(50, speed)), 100 + at) == frame
    }
  }
}

test "a dissolve's outgoing source has its own speed, and plays only while it fades" {
  event = event_of(source_at(50, 120), Dissolve { outgoing: source_at(900, 480), frames: 10 })
  expect [100, 105, 109, 110].map(frame => frame_faded(event, frame)) == [900, 910, 918, none]
  expect frame_played(event, 105) == 52
  expect frame_faded(event_of(source_at(50, 120)), 100) is none
}

test "a frame outside the event is an error" {
  frame = each(Int.min_value(), 99, 300, Int.max_value())
  expect frame_played(event_of(source_at(50, 240)), frame) fails OutsideEvent { .. }
  expect frame_faded(event_of(source_at(50, 240)), frame) fails OutsideEvent { .. }
}

test "a source plays what counting gives, through midnight in either direction" (speed: Speed) {
  timebase = each(Timebase.all)
  source = source_at(each(3, samples.frames_in_a_day(timebase) - 3), speed, timebase)
  event = event_of(source)
  for at, frame in samples.frames_of(source, 200) { expect frame_played(event, 100 + at) == frame }
}
