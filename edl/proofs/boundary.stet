// Shows that the marks of each event's first cycle, carried on, bar just the frames that it splits,
// that no stretch without a cut is longer than the longest barred span, and that boundaries keep
// their order as they move.

part of boundary

spec fn is_outside(spans: [Span], frame: Int) -> Bool {
  every span in spans { not span.start < frame < span.end }
}

spec fn are_apart(spans: [Span]) -> Bool {
  every later in 0..spans.size {
    spans[later].start <= spans[later].end
      and every earlier in 0..later { spans[earlier].end <= spans[later].start }
  }
}

spec fn is_split(events: [Event], frame: Int) -> Bool {
  events.any(event => splits_frame(event, frame))
}

// An event that's always on a whole frame may be anywhere.
spec fn is_within(event: Event, span: Span) -> Bool {
  speeds.is_whole(event.source.timebase, event.source.speed, 1)
    or (span.start <= event.start and event.end <= span.end)
}

// The event began fewer than `reach` frames ago, and unless it has ended, it's partway through one.
spec fn is_partway(event: Event, frame: Int, reach: Int) -> Bool {
  0 <= frame - event.start < reach
    and not speeds.is_whole(event.source.timebase, event.source.speed, frame - event.start)
}

// Of the events that are partway at `frame`, the last ends at `end`. If there are none, that's no
// later than the frame.
spec fn is_latest_end(end: Int, events: [Event], frame: Int, reach: Int) -> Bool {
  (every event in events {
    if is_partway(event, frame, reach) { event.end <= max(end, frame) }
  }) and (end <= frame or events.any(event => is_partway(event, frame, reach) and event.end == end))
}

proof fn carries_marks(
  events: [Event],
  frame: Int,
  timebase: Timebase,
  own: Int,
  carried: Int,
  reach: Int,
) {
  spec cycle = 10 * timebase.rate

  require reach >= 0, every event in events { event.source.timebase.rate == timebase.rate }
  require is_latest_end(own, events, frame, cycle),
    is_latest_end(carried, events, frame - cycle, reach)

  claim is_latest_end(max(own, carried), events, frame, reach + cycle)

  // An event that's past its first cycle is partway just if it was a cycle ago.
  prove every event in events {
    is_partway(event, frame, reach + cycle)
      == (is_partway(event, frame, cycle) or is_partway(event, frame - cycle, reach))
  } by {
    speeds.repeats_each_cycle(
      event.source.timebase,
      event.source.speed,
      frame - cycle - event.start,
    )
  }
}

proof fn marks_split_frames(end: Int, events: [Event], frame: Int, reach: Int) {
  require is_latest_end(end, events, frame, reach)
  require every event in events {
    if splits_frame(event, frame) { frame - event.start < reach }
  }

  claim (frame < end) == is_split(events, frame)
  claim if frame < end { frame > 0 }
}

proof fn runs_hold_stretches(events: [Event], barred: [Span], length: Int) {
  require length > 0, are_apart(barred), every run in barred { run.end - run.start <= length }
  require every frame: Int { is_outside(barred, frame) == is_clear(events, frame) }
  claim stretches_fit(events, length)

  // If a stretch's second frame is barred, the end of the span that bars it is a place to cut.
  prove every run in barred { is_clear(events, run.end) }
  prove every start: Frame { not has_no_cut(events, start, start + length + 1) } by {
    cases is_clear(events, start + 1)
  }
}

pub proof fn stays_between(events: [Event], wanted: Int, chosen: Int, low: Int, high: Int) {
  require is_nearest_clear(events, wanted, chosen)
  require is_clear(events, low), is_clear(events, high), low <= wanted <= high
  claim low <= chosen <= high

  // Each end is clear, so `chosen` is at least as near as it is.
  prove (chosen - wanted).abs() <= wanted - low
  prove (chosen - wanted).abs() <= high - wanted
}

pub proof fn keeps_order(events: [Event], a: Int, chosen_a: Int, b: Int, chosen_b: Int) {
  require a <= b, is_nearest_clear(events, a, chosen_a), is_nearest_clear(events, b, chosen_b)
  claim chosen_a <= chosen_b
}
