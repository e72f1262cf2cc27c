// Moves reel boundaries to where a list can be cut. A boundary is the first frame of the reel that
// it begins.

part proofs/boundary

import ./list { EditList, Event, Span }
import ./speeds
import ./timecode { Frame, Timebase }

pub spec fn splits_dissolve(event: Event, boundary: Int) -> Bool {
  event.dissolve is some(mix) and event.start < boundary < event.start + mix.frames
}

// A list can't say that an event begins partway through a source frame.
pub spec fn splits_frame(event: Event, boundary: Int) -> Bool {
  event.start < boundary < event.end
    and not speeds.is_whole(event.source.timebase, event.source.speed, boundary - event.start)
}

pub spec fn is_clear(events: [Event], boundary: Int) -> Bool {
  every event in events {
    not splits_dissolve(event, boundary) and not splits_frame(event, boundary)
  }
}

// No clear place is nearer to `wanted` than `chosen` is, and none that's as near is earlier.
pub spec fn is_nearest_clear(events: [Event], wanted: Int, chosen: Int) -> Bool {
  is_clear(events, chosen) and every other: Int {
    if is_clear(events, other) {
      (chosen - wanted).abs() < (other - wanted).abs()
        or ((chosen - wanted).abs() == (other - wanted).abs() and chosen <= other)
    }
  }
}

// `chosen` is the last clear place that's no later than `limit`.
pub spec fn is_last_clear(events: [Event], limit: Int, chosen: Int) -> Bool {
  chosen <= limit and is_clear(events, chosen) and has_no_cut(events, chosen, limit + 1)
}

pub spec fn has_no_cut(events: [Event], start: Int, end: Int) -> Bool {
  every frame: Int {
    if start < frame < end { not is_clear(events, frame) }
  }
}

// No stretch that can't be cut is longer than `length`.
pub spec fn stretches_fit(events: [Event], length: Int) -> Bool {
  every start: Frame { not has_no_cut(events, start, start + length + 1) }
}

pub fn place_all(list: EditList, wanted: [Frame]) -> List<Frame> {
  claim result.size == wanted.size
  claim every at in 0..wanted.size { is_nearest_clear(list.events, wanted[at], result[at]) }

  barred = barred_spans(list)
  wanted.map(frame => place(barred, frame))
}

// A stretch that has to stay in one reel, from `start` up to but not including `end`.
pub data Uncut { timebase: Timebase, start: Frame, end: Frame }
  where start < end < timebase.frames_per_day()

pub spec fn is_longest_uncut(list: EditList, uncut: Uncut) -> Bool {
  uncut.timebase == list.timebase
    and has_no_cut(list.events, uncut.start, uncut.end)
    and stretches_fit(list.events, uncut.end - uncut.start)
}

// Returns the episode's start and then each reel's end, if each is as long as it can be within
// `longest` frames. If a stretch that can't be cut is longer than that, it fails with the longest.
internal fn edges_by_length(list: EditList, episode: Span, longest: Int) -> List<Frame>
    fails Uncut {
  proved require longest > 0, episode.start < episode.end
  proved require is_clear(list.events, episode.start), is_clear(list.events, episode.end)
  claim succeeds == stretches_fit(list.events, longest)
  claim if fails uncut { is_longest_uncut(list, uncut) }
  claim if succeeds {
    result.size > 1
      and result[0] == episode.start
      and result.last() == episode.end
      and episode.end - result[result.size - 2] <= longest
      and (every at in 1..result.size { result[at - 1] < result[at] })
      and every at in 1..result.size - 1 {
        is_last_clear(list.events, result[at - 1] + longest, result[at])
      }
  }

  barred = barred_spans(list)
  if barred.max_by(span => span.end - span.start) is some(run) and run.end - run.start > longest {
    prove has_no_cut(list.events, run.start, run.end)
    prove has_no_cut(list.events, run.start, run.start + longest + 1)
    prove is_clear(list.events, list.timebase.frames_per_day() - 1)
    prove not is_clear(list.events, run.end - 1)
    proof runs_hold_stretches(list.events, barred, run.end - run.start)
    fail Uncut { timebase: list.timebase, start: run.start, end: run.end }
  }

  proof runs_hold_stretches(list.events, barred, longest)
  var edges: List<Frame> = [episode.start], start = episode.start
  while episode.end - start > longest {
    invariant edges.first() == episode.start and edges.last() == start and start < episode.end
    invariant every at in 1..edges.size {
      edges[at - 1] < edges[at] and is_last_clear(list.events, edges[at - 1] + longest, edges[at])
    }

    decreases episode.end - start

    prove not has_no_cut(list.events, start, start + longest + 1)
    start = place_back(barred, start + longest)
    edges.push(start)
  }

  edges + [episode.end]
}

// Returns the spans that can't be cut, in order. Each can be cut at its own start and end.
fn barred_spans(list: EditList) -> List<Span> {
  claim are_apart(result)
  claim every frame: Int { is_outside(result, frame) == is_clear(list.events, frame) }

  spans = list.events.filter_map(dissolve_span) + partway_spans(list)
  joined(spans.sorted_by(span => span.start))
}

fn dissolve_span(event: Event) -> Span? {
  mix = try event.dissolve
  Span { start: event.start, end: event.start + mix.frames }
}

// Returns a span around each frame at which some event is partway through a source frame.
//
// At any speed, a source moves a whole number of frames in ten seconds, so an event bars the same
// frames in each such cycle. It marks only its first, and then one pass carries all the marks on.
// That way, long events cost little however many of them overlap.
fn partway_spans(list: EditList) -> List<Span> {
  claim every span in result { span.start <= span.end }
  claim every frame: Int {
    is_outside(result, frame) == not is_split(list.events, frame)
  }

  uneven = list.events.filter_map(uneven_span)
  first = uneven.min_by(span => span.start)?.start else return []
  last = uneven.max_by(span => span.end)?.end else return []
  cycle = 10 * list.timebase.rate

  var ends = first_marks(list.events, Span { start: first, end: last }, cycle), spans = List<Span>()
  spec marks = ends
  for at in 0..ends.size {
    invariant ends.size == marks.size
      and every later in at..ends.size { ends[later] == marks[later] }

    // Each frame so far has the marks of every event, however long ago that began.
    invariant every done in 0..at {
      is_latest_end(ends[done], list.events, first + done, done + 1)
    }

    invariant every frame: Int {
      is_outside(spans, frame) == not (first <= frame < first + at and is_split(list.events, frame))
    }

    if at >= cycle {
      proof carries_marks(
        list.events,
        first + at,
        list.timebase,
        ends[at],
        ends[at - cycle],
        at + 1 - cycle,
      )
      ends[at] = max(ends[at], ends[at - cycle])
    }

    frame = first + at
    proof marks_split_frames(ends[at], list.events, frame, at + 1)
    if frame < ends[at] { spans.push(Span { start: frame - 1, end: frame + 1 }) }
  }

  spans
}

// Returns the frames of an event whose speed isn't a whole multiple of the normal one.
fn uneven_span(event: Event) -> Span? {
  if event.source.is_whole_after(1) { none } else { Span { start: event.start, end: event.end } }
}

// Returns, for each frame of `within`, the latest end of an event whose first cycle bars it.
fn first_marks(events: [Event], within: Span, cycle: Int) -> List<Frame> {
  proved require within.start <= within.end
  proved require every event in events { is_within(event, within) }
  claim result.size == within.end - within.start
  claim every at in 0..result.size { is_latest_end(result[at], events, within.start + at, cycle) }

  var ends = List.filled(within.end - within.start, Frame(0))
  for event in events { mark(edit ends, within, event, cycle) }
  ends
}

// Marks the frames that the event bars in its first cycle with its end.
fn mark(edit ends: [Frame], within: Span, event: Event, cycle: Int) {
  proved require ends.size == within.end - within.start, is_within(event, within)
  claim every at in 0..ends.size {
    frame = within.start + at
    ends[at]
      == if frame < event.end and is_partway(event, frame, cycle) {
        max((old ends)[at], event.end)
      } else {
        (old ends)[at]
      }
  }

  if event.source.is_whole_after(1) { return }
  for offset in 0..min(event.length(), cycle) {
    at = event.start + offset - within.start
    if not event.source.is_whole_after(offset) { ends[at] = max(ends[at], event.end) }
  }
}

// One span's end may be inside another, from another track, and then they count as one.
fn joined(spans: [Span]) -> List<Span> {
  proved require spans.is_sorted_by(span => span.start)
  proved require every span in spans { span.start <= span.end }
  claim are_apart(result)
  claim every frame: Int { is_outside(result, frame) == is_outside(spans, frame) }

  var runs = List<Span>()
  for at, span in spans {
    invariant every run in runs { at > 0 and run.start <= spans[at - 1].start }

    if edit runs.last() is some(run) and span.start < run.end {
      run.end = max(run.end, span.end)
    } else {
      runs.push(span)
    }
  }

  runs
}

fn place(barred: [Span], wanted: Frame) -> Frame {
  proved require are_apart(barred)
  claim is_outside(barred, result)
  claim every other: Int {
    if is_outside(barred, other) {
      (result - wanted).abs() < (other - wanted).abs()
        or ((result - wanted).abs() == (other - wanted).abs() and result <= other)
    }
  }

  run = barred.get(barred.partition_point(span => span.end <= wanted)) else return wanted
  if wanted <= run.start { return wanted }
  if wanted - run.start <= run.end - wanted { run.start } else { run.end }
}

fn place_back(barred: [Span], wanted: Frame) -> Frame {
  proved require are_apart(barred)
  claim result <= wanted and is_outside(barred, result)
  claim every other: Int {
    if result < other <= wanted { not is_outside(barred, other) }
  }

  run = barred.get(barred.partition_point(span => span.end <= wanted)) else return wanted
  min(wanted, run.start)
}
