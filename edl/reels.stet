// Cuts a list into reels.

part proofs/reels

import ./assignment { frame_ahead }
import ./boundary { Uncut, is_clear, is_nearest_clear, splits_dissolve, splits_frame }
import ./contents { Content, times_held, times_in, times_within }
import ./labels
import ./list { EditList, Event }
import ./marker { Marker, copies_of, frame_in }
import ./naming
import ./speeds
import ./timecode { Frame, Timebase }
import ./writable

// The episode's frames from `start` up to but not including `end`, and the events that fill them.
pub data Reel { start: Frame, end: Frame, edits: EditList }

// Each number is a position in the boundaries that were asked for, counting from 0. The last two
// cases refuse a length: one below 1, or one that won't hold the longest stretch that can't be cut.
pub type BadSplit =
  | no_events
  | outside_episode(Size)
  | out_of_order(Size)
  | no_length
  | too_short(Uncut)

pub BadSplit is Shown {
  fn text(self) -> Text {
    match self {
      :no_events => "the list has no events"
      :outside_episode(at) => "boundary {at + 1} isn't inside the episode"
      :out_of_order(at) => "boundary {at + 1} isn't later than the one before it"
      :no_length => "the length has to be at least 1 frame"
      :too_short(uncut) => {
        start = timecode.format(uncut.start, uncut.timebase)
        end = timecode.format(uncut.end, uncut.timebase)
        "the length has to be at least {uncut.end - uncut.start} frames, "
          + "since dissolves or speed changes allow no cut between {start} and {end}"
      }
    }
  }
}

// There has to be some of the episode on each side of a boundary.
spec fn is_inside(events: [Event], frame: Int) -> Bool {
  events.any(event => event.start < frame) and events.any(event => frame < event.end)
}

pub spec fn can_split(events: [Event], wanted: [Int]) -> Bool {
  not events.is_empty()
    and (every frame in wanted { is_inside(events, frame) })
    and every at in 1..wanted.size { wanted[at - 1] < wanted[at] }
}

// Each reel ends where the next one starts, as near to the wanted boundary as the events allow.
pub spec fn meet_near(reels: [Reel], events: [Event], wanted: [Int]) -> Bool {
  reels.size == wanted.size + 1 and every at in 0..wanted.size {
    reels[at].end == reels[at + 1].start and is_nearest_clear(events, wanted[at], reels[at].end)
  }
}

pub spec fn can_split_by_length(events: [Event], longest: Int) -> Bool {
  not events.is_empty() and longest >= 1 and boundary.stretches_fit(events, longest)
}

// Each reel ends where the next one starts, as late as the length and the events allow.
pub spec fn meet_late(reels: [Reel], events: [Event], longest: Int) -> Bool {
  every at in 1..reels.size {
    reels[at - 1].end == reels[at].start
      and boundary.is_last_clear(events, reels[at - 1].start + longest, reels[at].start)
  }
}

// The first reel starts with the earliest event, and the last one ends with the latest.
pub spec fn span_episode(reels: [Reel], events: [Event]) -> Bool {
  first = reels.first() else return false
  last = reels.last() else return false
  (every event in events { first.start <= event.start and event.end <= last.end })
    and events.any(event => event.start == first.start)
    and events.any(event => event.end == last.end)
}

// Neither end is inside a dissolve, or where an event is partway through a source frame.
pub spec fn has_clear_ends(reel: Reel, events: [Event]) -> Bool {
  reel.start <= reel.end and is_clear(events, reel.start) and is_clear(events, reel.end)
}

// The reel has what the episode holds at the reel's own frames, and nothing else.
pub spec fn is_share(reel: Reel, list: EditList) -> Bool {
  every content: Content {
    times_held(reel.edits.events, list.timebase, content)
      == times_within(list.events, list.timebase, content, reel.start, reel.end)
  }
}

pub spec fn times_in_reels(reels: [Reel], timebase: Timebase, content: Content) -> Int {
  reels.sum(reel => times_held(reel.edits.events, timebase, content))
}

// This and `split_by_length` choose where reels meet. What else they promise, which dubbing.stet
// spells out, follows from `cut_at`.
pub fn split(list: EditList, wanted: [Int]) -> List<Reel> fails BadSplit {
  claim succeeds == can_split(list.events, wanted)
  claim if succeeds { meet_near(result, list.events, wanted) }

  span = list.span() else fail :no_events
  for at, frame in wanted {
    if not span.start < frame < span.end { fail :outside_episode(at) }
    if at > 0 and frame <= wanted[at - 1] { fail :out_of_order(at) }
  }

  placed = boundary.place_all(list, wanted.map(frame => Frame(frame)))
  prove is_clear(list.events, span.start) and is_clear(list.events, span.end)

  // The episode's own ends are clear, so no boundary moves past them.
  prove every at in 0..placed.size { span.start <= placed[at] <= span.end } by {
    boundary.stays_between(list.events, wanted[at], placed[at], span.start, span.end)
  }

  // Two boundaries may move to the same frame, but never past each other.
  prove every at in 1..placed.size { placed[at - 1] <= placed[at] } by {
    boundary.keeps_order(list.events, wanted[at - 1], placed[at - 1], wanted[at], placed[at])
  }

  cut_at(list, [span.start] + placed + [span.end])
}

pub fn split_by_length(list: EditList, longest: Int) -> List<Reel> fails BadSplit {
  claim succeeds == can_split_by_length(list.events, longest)
  claim if fails :too_short(uncut) { boundary.is_longest_uncut(list, uncut) }
  claim if succeeds { meet_late(result, list.events, longest) }

  span = list.span() else fail :no_events
  if longest < 1 { fail :no_length }

  edges = boundary.edges_by_length(list, span, longest) catch uncut { fail :too_short(uncut) }
  cut_at(list, edges)
}

// Returns a reel from each edge to the next.
fn cut_at(list: EditList, edges: [Frame]) -> List<Reel> {
  proved require edges.size > 1, every at in 1..edges.size { edges[at - 1] <= edges[at] }
  proved require every edge in edges { is_clear(list.events, edge) }
  claim result.size == edges.size - 1
  claim every at, reel in result { reel.start == edges[at] and reel.end == edges[at + 1] }
  claim every reel in result {
    reel.edits.timebase == list.timebase
      and reel.edits.comments == list.comments
      and is_share(reel, list)
  }

  claim every content: Content {
    times_in_reels(result, list.timebase, content)
      == times_within(list.events, list.timebase, content, edges[0], edges[result.size])
  }

  var reels = List<Reel>()
  shares = share_out(list, edges)
  for at, events in take shares {
    invariant reels.size == at and edges[0] <= edges[at]
    invariant every content: Content {
      times_in_reels(reels, list.timebase, content)
        == times_within(list.events, list.timebase, content, edges[0], edges[at])
    }

    title = concat([list.title, " REEL {at + 1}"])
    proof writable.reels_have_titles(list.title, signed_decimal(at + 1))
    edits = EditList.new(copy title.trim(), list.timebase, list.comments, events)
    reels.push(Reel { start: edges[at], end: edges[at + 1], edits })
  }

  reels
}

// Returns the events of each reel. An event visits only the reels that it reaches, since a short
// length can give as many reels as there are frames.
fn share_out(list: EditList, edges: [Frame]) -> List<List<Event>> {
  proved require edges.size > 1,
    edges.is_sorted(),
    every edge in edges { is_clear(list.events, edge) }
  claim are_shares(result, list.events, list.timebase, edges)

  var shares = List.filled(edges.size - 1, List<Event>())
  for done, event in list.events {
    invariant are_shares(shares, list.events[..done], list.timebase, edges)

    share(edit shares, event, list.timebase, edges)
  }

  shares
}

// Adds each part of the event to its reel's share.
fn share(edit shares: [List<Event>], event: Event, timebase: Timebase, edges: [Frame]) {
  proved require edges.size == shares.size + 1, edges.is_sorted()
  proved require every edge in edges { is_clear([event], edge) }
  claim every at in 0..shares.size {
    gains_part(shares[at], (old shares)[at], event, timebase, edges[at], edges[at + 1])
  }

  for at in edges[1..].partition_point(end => end <= event.start)..shares.size {
    invariant every done in 0..at {
      gains_part(shares[done], (old shares)[done], event, timebase, edges[done], edges[done + 1])
    }

    if edges[at] >= event.end {
      prove every later in at..edges.size { event.end <= edges[later] }
      return
    }

    if trim(event, timebase, edges[at], edges[at + 1]) is some(part) { shares[at].push(part) }
  }
}

// Returns the part of an event that lies in a reel. A part that begins later than its event begins
// with a cut, since the dissolve is over by then.
fn trim(event: Event, timebase: Timebase, reel_start: Frame, reel_end: Frame) -> Event? {
  proved require not splits_dissolve(event, reel_start), not splits_dissolve(event, reel_end)
  proved require not splits_frame(event, reel_start)
  claim if result is some(part) { part.end <= event.end }
  claim if result is some(part) and writable.is_event(event, timebase) {
    writable.is_event(part, timebase)
  }

  claim every content: Content {
    (if result is some(part) { times_in(part, timebase, content) } else { 0 })
      == if reel_start <= content.frame() < reel_end {
        times_in(event, timebase, content)
      } else {
        0
      }
  }

  start = max(event.start, reel_start)
  end = min(event.end, reel_end)
  if start >= end { return none }

  spec source = event.source

  // The part begins on a whole source frame, so it rounds just as its event did.
  prove every frame in start..end {
    frame_ahead(source.after(start - event.start), frame - start)
      == frame_ahead(source, frame - event.start)
  } by {
    speeds.carries_on(
      source.frame,
      source.timebase,
      source.speed,
      start - event.start,
      frame - start,
    )
  }

  comments = comments_within(event, timebase, start, end)
  proof writable.cuts_keep_comments(comments)
  proof marker.cuts_keep_markers(comments, timebase)
  loses_dissolve = event.dissolve is not none and start > event.start
  Event {
    ..event,
    start,
    end,
    source: event.source.after(start - event.start),
    dissolve: if loses_dissolve { none } else { event.dissolve },
    comments: if loses_dissolve { labels.for_cut(comments) } else { comments },
  }
}

// Returns an event's comments without the markers that go with its other parts.
fn comments_within(event: Event, timebase: Timebase, start: Frame, end: Frame) -> List<List<u8>> {
  claim naming.have_same_names_and_files(result, event.comments)
  claim if writable.are_event_comments(event.comments) { writable.are_event_comments(result) }
  claim every marker: Marker {
    if frame_in(event, timebase, marker.comment) is some(frame) {
      copies_of(marker, result)
        == if start <= frame < end { copies_of(marker, event.comments) } else { 0 }
    }
  }

  var kept = List<List<u8>>()
  for at, comment in event.comments {
    invariant naming.have_same_names_and_files(kept, event.comments[..at])
    invariant if writable.are_event_comments(event.comments) { writable.are_event_comments(kept) }
    invariant every marker: Marker {
      if frame_in(event, timebase, marker.comment) is some(frame) {
        copies_of(marker, kept)
          == if start <= frame < end { copies_of(marker, event.comments[..at]) } else { 0 }
      }
    }

    proof marker.markers_name_nothing(comment, timebase)

    // One that's outside its event goes with the nearer end.
    is_elsewhere = labels.marked_frame(comment, timebase) is some(frame)
      and not start <= frame.clamp(event.start, event.end - 1) < end
    if not is_elsewhere { kept.push(copy comment) }
  }

  kept
}
