// Says what a list's events hold, for the claims that reels keep all of it. None of it is built.

import ./assignment { Assignment, assigns }
import ./list { Event }
import ./marker { Marker, times_marked }
import ./timecode { Timebase }

// Something that belongs to one record frame, and so to the one reel that has that frame.
pub type Content = assignment(Assignment) | marker(Marker)

pub spec fn Content.frame(self) -> Int {
  match self {
    :assignment(assignment) => assignment.frame
    :marker(marker) => marker.frame
  }
}

pub spec fn times_in(event: Event, timebase: Timebase, content: Content) -> Int {
  claim result == 0 or event.start <= content.frame() < event.end

  match content {
    :assignment(assignment) => if assigns(event, assignment) { 1 } else { 0 }
    :marker(marker) => times_marked(event, timebase, marker)
  }
}

pub spec fn times_held(events: [Event], timebase: Timebase, content: Content) -> Int {
  events.sum(event => times_in(event, timebase, content))
}

// Counts only what belongs to the frames from `start` up to but not including `end`.
pub spec fn times_within(
  events: [Event],
  timebase: Timebase,
  content: Content,
  start: Int,
  end: Int,
) -> Int {
  if start <= content.frame() < end { times_held(events, timebase, content) } else { 0 }
}
