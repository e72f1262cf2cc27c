// Says what a list may hold, so that it can be written and read again. None of it is built.

part proofs/writable

import ./format { Entry, Listing, after_mark, content_of, kind_of }
import ./list { Event, Source }
import ./naming { copied_comment, copied_comments, cut_comments, is_direction }
import ./timecode { Timebase }
import ./tracks
import ./words { has_no_break, is_line, is_word }

// It mustn't be taken for an event or a keyword, or lose a mark at its start.
pub spec fn is_comment(text: [u8]) -> Bool {
  opaque

  is_line(text) and after_mark(text) is none and kind_of(text) == :comment
}

pub spec fn are_comments(comments: [[u8]]) -> Bool {
  every comment in comments { is_comment(comment) }
}

// A line of the source table would be read back as the list's own.
pub spec fn are_event_comments(comments: [[u8]]) -> Bool {
  every comment in comments { is_event_comment(comment) }
}

pub spec fn is_event_comment(text: [u8]) -> Bool {
  is_comment(text) and not format.is_table_line(text)
}

// It mustn't be taken for a title with an event on its end.
pub spec fn is_title(text: [u8]) -> Bool {
  is_line(text) and not format.end_in_timecodes(text.word_list())
}

pub spec fn is_source(source: Source, timebase: Timebase) -> Bool {
  is_word(source.name) and source.timebase.rate == timebase.rate
}

pub spec fn is_event(event: Event, timebase: Timebase) -> Bool {
  event.number >= 0
    and not event.tracks.is_empty()
    and tracks.is_in_order(event.tracks)
    and is_source(event.source, timebase)
    and (if event.dissolve is some(mix) { is_source(mix.outgoing, timebase) })
    and are_event_comments(event.comments)
}

pub spec fn is_list(title: [u8], timebase: Timebase, comments: [[u8]], events: [Event]) -> Bool {
  is_title(title) and are_comments(comments) and every event in events { is_event(event, timebase) }
}
