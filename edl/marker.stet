// Says where a list's markers stand, for the claims about reels. None of it is built.

import ./assignment { after_label, cut_comment, cut_comments, is_source_file, name_after }
import ./list { Event }
import ./timecode { Timebase }

// A LOC comment, and the frame of its event that it goes with.
pub data Marker { comment: List<u8>, frame: Int }

pub spec fn times_marked(event: Event, timebase: Timebase, marker: Marker) -> Int {
  claim result == 0 or event.start <= marker.frame < event.end

  if frame_in(event, timebase, marker.comment) != marker.frame { return 0 }
  copies_of(marker, event.comments)
}

pub spec fn copies_of(marker: Marker, comments: [[u8]]) -> Int {
  comments.count(comment => comment == marker.comment)
}

// One that's before its event goes with the first frame, and one that's after it with the last.
pub spec fn frame_in(event: Event, timebase: Timebase, comment: [u8]) -> Int? {
  frame = try frame_named(comment, timebase)
  if frame < event.start { event.start } else if frame >= event.end { event.end - 1 } else { frame }
}

// Returns none for a comment that isn't a marker.
pub spec fn frame_named(comment: [u8], timebase: Timebase) -> Int? {
  opaque

  rest = try after_label("LOC:", comment)
  timecode.frame_named(try rest.word_list().first(), timebase)
}

pub proof fn markers_name_nothing(comment: [u8], timebase: Timebase) {
  claim if frame_named(comment, timebase) is not none {
    name_after("FROM ", comment) is none
      and name_after("TO ", comment) is none
      and not is_source_file(comment)
  }
}

pub proof fn cuts_keep_markers(comments: [[u8]], timebase: Timebase) {
  claim every marker: Marker {
    if frame_named(marker.comment, timebase) is not none {
      copies_of(marker, cut_comments(comments)) == copies_of(marker, comments)
    }
  }

  if comments.last() is some(last) {
    cuts_keep_markers(comments[..comments.size - 1], timebase)
    assignment.copy_keeps_name(last, "TO ", "FROM ")
  }
}
