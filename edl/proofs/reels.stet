// Terms for how events are shared among reels, and lemmas that compare a cut by length with any
// other whose reels fit in that length.

part of reels

spec fn fit_a_list(events: [Event], timebase: Timebase) -> Bool {
  every event in events {
    writable.is_event(event, timebase) and event.end < timebase.frames_per_day()
  }
}

// Each share holds just what the events do from its edge to the next, and can be a list's events.
spec fn are_shares(shares: [[Event]], events: [Event], timebase: Timebase, edges: [Frame]) -> Bool {
  edges.size == shares.size + 1 and every at in 0..shares.size {
    fit_a_list(shares[at], timebase) and every content: Content {
      times_held(shares[at], timebase, content)
        == times_within(events, timebase, content, edges[at], edges[at + 1])
    }
  }
}

spec fn gains_part(
  after: [Event],
  before: [Event],
  event: Event,
  timebase: Timebase,
  start: Int,
  end: Int,
) -> Bool {
  (if fit_a_list(before, timebase) and fit_a_list([event], timebase) {
    fit_a_list(after, timebase)
  })
    and every content: Content {
      times_held(after, timebase, content)
        == times_held(before, timebase, content)
          + times_within([event], timebase, content, start, end)
    }
}

pub spec fn is_cut_within(cut: [Reel], events: [Event], longest: Int) -> Bool {
  span_episode(cut, events)
    and (every at in 1..cut.size { cut[at - 1].end == cut[at].start })
    and every reel in cut {
      has_clear_ends(reel, events) and reel.end - reel.start <= longest
    }
}

// A stretch that can't be cut lies in one of the reels, so it's no longer than they are.
pub proof fn fits_stretches(cut: [Reel], events: [Event], longest: Int) {
  require is_cut_within(cut, events, longest)
  claim can_split_by_length(events, longest)

  prove every start: Frame { not boundary.has_no_cut(events, start, start + longest + 1) } by {
    prove cut[0].start <= start < cut[cut.size - 1].end or is_clear(events, start + 1)
    finds_a_cut(cut, events, longest, start, cut.size - 1)
  }
}

proof fn finds_a_cut(cut: [Reel], events: [Event], longest: Int, start: Frame, at: Int) {
  require is_cut_within(cut, events, longest), 0 <= at < cut.size
  claim if cut[0].start <= start < cut[at].end {
    not boundary.has_no_cut(events, start, start + longest + 1)
  }

  if at > 0 { finds_a_cut(cut, events, longest, start, at - 1) }
}

// Reel for reel, the cut whose reels are as long as they can be is never behind the other.
pub proof fn stays_ahead(cut: [Reel], others: [Reel], events: [Event], longest: Int, at: Int) {
  require span_episode(cut, events), meet_late(cut, events, longest)
  require is_cut_within(others, events, longest), 0 <= at < min(cut.size, others.size)
  claim others[at].start <= cut[at].start
  claim if at + 1 < cut.size { others[at].end <= cut[at].end }

  if at > 0 { stays_ahead(cut, others, events, longest, at - 1) }
}
