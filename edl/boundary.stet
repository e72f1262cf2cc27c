// Moves reel boundaries out of dissolves. A boundary is the first frame of the reel that it begins.

import ./list { Event, Span }
import ./timecode { Frame }

pub spec fn splits_dissolve(event: Event, boundary: Int) -> Bool {
  event.dissolve is some(mix) and event.start < boundary < event.start + mix.frames
}

pub spec fn is_clear(events: [Event], boundary: Int) -> Bool {
  every event in events { not splits_dissolve(event, boundary) }
}

// No clear place is nearer to `wanted` than `chosen` is, and none that's as near is earlier.
pub spec fn is_nearest_clear(events: [Event], wanted: Int, chosen: Int) -> Bool {
  is_clear(events, chosen) and every other: Int {
    if is_clear(events, other) {
      (chosen - wanted).abs() < (other - wanted).abs()
        or ((chosen - wanted).abs() == (other - wanted).abs() and chosen <= other)
    }
  }
}

pub fn place_all(events: [Event], wanted: [Frame]) -> List<Frame> {
  claim result.size == wanted.size
  claim every at in 0..wanted.size { is_nearest_clear(events, wanted[at], result[at]) }

  dissolves = events.filter_map(dissolve_span).sorted_by(span => span.start)
  prove every frame: Int { is_clear(events, frame) == is_outside(dissolves, frame) }
  wanted.map(frame => place(dissolves, frame))
}

fn dissolve_span(event: Event) -> Span? {
  mix = try event.dissolve
  Span { start: event.start, end: event.start + mix.frames }
}

spec fn is_outside(spans: [Span], frame: Int) -> Bool {
  every span in spans { not span.start < frame < span.end }
}

// One dissolve's end may be inside another, on another track. They're sorted, so one pass in each
// direction gets clear of them all.
fn place(dissolves: [Span], wanted: Frame) -> Frame {
  proved require dissolves.is_sorted_by(span => span.start)
  claim is_outside(dissolves, result)
  claim every other: Int {
    if is_outside(dissolves, other) {
      (result - wanted).abs() < (other - wanted).abs()
        or ((result - wanted).abs() == (other - wanted).abs() and result <= other)
    }
  }

  var before = wanted, after = wanted
  for span in reverse dissolves {
    invariant every frame in before + 1..=wanted { not is_outside(dissolves, frame) }

    if span.start < before < span.end { before = span.start }
  }

  for span in dissolves {
    invariant every frame in wanted..after { not is_outside(dissolves, frame) }

    if span.start < after < span.end { after = span.end }
  }

  if wanted - before <= after - wanted { before } else { after }
}

pub proof fn stays_between(events: [Event], wanted: Int, chosen: Int, low: Int, high: Int) {
  require is_nearest_clear(events, wanted, chosen)
  require is_clear(events, low), is_clear(events, high), low <= wanted <= high
  claim low <= chosen <= high
}

pub proof fn keeps_order(events: [Event], a: Int, chosen_a: Int, b: Int, chosen_b: Int) {
  require a <= b, is_nearest_clear(events, a, chosen_a), is_nearest_clear(events, b, chosen_b)
  claim chosen_a <= chosen_b
}
