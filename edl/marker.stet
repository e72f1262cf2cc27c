// Says where a list's markers stand, for the claims about reels. None of it is built.

import ./assignment { after_label }
import ./list { Event }
import ./timecode { Timebase }

// A LOC comment, and the frame of its event that it goes with.
pub data Marker { comment: List<u8>, frame: Int }

pub spec fn times_marked(events: [Event], timebase: Timebase, marker: Marker) -> Int {
  events.sum(event => times_in(event, timebase, marker))
}

pub spec fn times_in(event: Event, timebase: Timebase, marker: Marker) -> Int {
  if frame_in(event, timebase, marker.comment) != marker.frame { return 0 }
  event.comments.count(comment => comment == marker.comment)
}

// One that's before its event goes with the first frame, and one that's after it with the last.
pub spec fn frame_in(event: Event, timebase: Timebase, comment: [u8]) -> Int? {
  frame = try frame_named(comment, timebase)
  if frame < event.start { event.start } else if frame >= event.end { event.end - 1 } else { frame }
}

// Returns none for a comment that isn't a marker.
pub spec fn frame_named(comment: [u8], timebase: Timebase) -> Int? {
  rest = try after_label("LOC:", comment)
  timecode.frame_named(try rest.word_list().first(), timebase)
}
