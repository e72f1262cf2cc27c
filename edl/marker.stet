// Says where a list's markers stand, for the claims about reels. None of it is built.

part proofs/marker

import ./list { Event }
import ./naming { after_label, cut_comment, cut_comments, is_source_file, name_after }
import ./timecode { Timebase }

// A LOC comment, and the frame of its event that it goes with.
pub data Marker { comment: List<u8>, frame: Int }

pub spec fn times_marked(event: Event, timebase: Timebase, marker: Marker) -> Int {
  claim result == 0 or event.start <= marker.frame < event.end

  if frame_in(event, timebase, marker.comment) != marker.frame { return 0 }
  copies_of(marker, event.comments)
}

pub spec fn copies_of(marker: Marker, comments: [[u8]]) -> Int {
  comments.count(comment => comment == marker.comment)
}

// One that's before its event goes with the first frame, and one that's after it with the last.
pub spec fn frame_in(event: Event, timebase: Timebase, comment: [u8]) -> Int? {
  frame = try frame_named(comment, timebase)
  if frame < event.start { event.start } else if frame >= event.end { event.end - 1 } else { frame }
}

// Returns none for a comment that isn't a marker.
pub spec fn frame_named(comment: [u8], timebase: Timebase) -> Int? {
  opaque

  rest = try after_label("LOC:", comment)
  timecode.frame_named(try rest.word_list().first(), timebase)
}
