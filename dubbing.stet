// Reads and writes CMX 3600 edit decision lists, and cuts them into reels.

pub module

// A panic would end the studio's program.
must not panic

import ./edl/assignment
import ./edl/boundary
import ./edl/contents { Content, times_held }
import ./edl/coverage
import ./edl/format
import ./edl/list
import ./edl/playing
import ./edl/problem
import ./edl/reader
import ./edl/reels
import ./edl/speeds
import ./edl/timecode
import ./edl/tracks
import ./edl/writer

pub type BadList = problem.BadList
pub type BadSplit = reels.BadSplit
pub type Channel = tracks.Channel
pub type Clash = coverage.Clash
pub type Dissolve = list.Dissolve
pub type EditList = list.EditList
pub type Event = list.Event
pub type Finding = coverage.Finding
pub type Flaw = coverage.Flaw
pub type Frame = timecode.Frame
pub type Keyword = problem.Keyword
pub type OutsideEvent = playing.OutsideEvent
pub type Reason = problem.Reason
pub type Reel = reels.Reel
pub type Source = list.Source
pub type Speed = speeds.Speed
pub type Timebase = timecode.Timebase
pub type TimecodeProblem = timecode.TimecodeProblem
pub type Track = tracks.Track
pub type Uncut = boundary.Uncut

// Returns how many frames come before a timecode such as 01:00:00;00, counting from midnight.
export fn timecode_to_frames(text: [u8], timebase: Timebase) -> Int fails TimecodeProblem {
  claim succeeds == (timecode.frame_named(text, timebase) is not none)
  claim if succeeds { result == timecode.frame_named(text, timebase) }

  timecode.parse(text, timebase)
}

// Returns the timecode of a frame. In drop-frame, it has a semicolon before its last number.
export fn frames_to_timecode(frames: Int, timebase: Timebase) -> Text fails TimecodeProblem {
  claim succeeds == (0 <= frames < timebase.frames_per_day())
  claim if succeeds {
    timecode.frame_named(result, timebase) == frames and result.has(';') == timebase.is_drop_frame()
  }

  if not 0 <= frames < timebase.frames_per_day() { fail :out_of_range }
  timecode.format(frames, timebase)
}

// Reads a list. A list never states its frame rate, so `timebase` gives that. It also says whether
// the timecodes are drop-frame, unless the list has an FCM line or semicolons.
export fn parse(text: [u8], timebase: Timebase) -> EditList fails BadList {
  claim succeeds == format.is_edit_list(text, timebase)
  claim if succeeds { format.describes(text, timebase, result) }
  claim if fails bad { format.is_at_fault(text, timebase, bad.line) }

  // **No line's frames are lost, repeated or made up.**
  claim if succeeds { format.has_every_line(text, result) } by {
    format.no_line_is_lost(text, timebase, result)
  }

  // **No clip loses its name or its source file, or gets another's.** `split` keeps those too.
  claim if succeeds { format.has_every_name_and_file(text, timebase, result) } by {
    format.no_name_or_file_is_lost(text, timebase, result)
  }

  // **The source table belongs to the whole list.** `split` gives each reel the list's comments.
  claim if succeeds { format.has_source_table(text, result) } by {
    format.no_table_line_is_lost(text, timebase, result)
  }

  reader.parse(text, timebase)
}

// Returns the list as CMX 3600 text.
export fn write(edits: EditList) -> List<u8> {
  claim every given: Timebase {
    if given.rate == edits.timebase.rate {
      format.is_edit_list(result, given) and format.describes(result, given, edits)
    }
  }

  writer.write(edits)
}

// Returns the gaps and overlaps in each track that the list uses, in order of time.
export fn find_flaws(edits: EditList) -> List<Finding> {
  claim every track: Track { coverage.is_reported(result, events(edits), track) }
  claim result.is_sorted_by(finding => finding.start)

  coverage.find_flaws(edits)
}

// What reels promise, whichever way they were cut. A Content is a marker, or one frame of one track
// with all that it plays and fades out.
spec fn are_reels_of(cut: [Reel], edits: EditList) -> Bool {
  // They run from the episode's start to its end, and each has its timebase and its own comments.
  reels.span_episode(cut, events(edits))
    and (every reel in cut {
      timebase(reel.edits) == edits.timebase and comments(reel.edits) == edits.comments
    })
    // **No dissolve is cut in two,** and nor is a source frame.
    and (every reel in cut { reels.has_clear_ends(reel, events(edits)) })
    // **Each reel has just the frames and markers of its own stretch of the episode.**
    and (every reel in cut { reels.is_share(reel, edits) })
    // **No frame or marker is lost, repeated or made up.**
    and every content: Content {
      reels.times_in_reels(cut, edits.timebase, content)
        == times_held(events(edits), edits.timebase, content)
    }
}

// Cuts a list into one more reel than there are boundaries. Each boundary is the record frame at
// which a reel should begin, and moves to the nearest frame that's inside no dissolve, and where no
// event is partway through a source frame.
export fn split(edits: EditList, boundaries: [Int]) -> List<Reel> fails BadSplit {
  claim succeeds == reels.can_split(events(edits), boundaries)
  claim if succeeds { are_reels_of(result, edits) }
  claim if succeeds { reels.meet_near(result, events(edits), boundaries) }

  reels.split(edits, boundaries)
}

// Cuts a list into as few reels as it can, of at most `longest` record frames each. A reel ends at
// the last frame in its reach that's inside no dissolve, and where no event is partway through a
// source frame.
export fn split_by_length(edits: EditList, longest: Int) -> List<Reel> fails BadSplit {
  claim succeeds == reels.can_split_by_length(events(edits), longest)
  claim if fails :too_short(uncut) { boundary.is_longest_uncut(edits, uncut) }
  claim if succeeds { are_reels_of(result, edits) }
  claim if succeeds { reels.meet_late(result, events(edits), longest) }

  // **No reel is too long,** and each has at least a frame.
  claim if succeeds {
    every reel in result { 0 < reel.end - reel.start <= longest }
  }

  reels.split_by_length(edits, longest)
}

// Returns the frame of `event.source` that plays at one of the event's record frames.
export fn frame_played(event: Event, record_frame: Int) -> Int fails OutsideEvent {
  claim succeeds == (event.start <= record_frame < event.end)
  claim if succeeds {
    result == assignment.frame_ahead(event.source, record_frame - event.start)
  }

  playing.frame_played(event, record_frame)
}

// Returns the frame of the outgoing source that fades out at one of the event's record frames, or
// none if that frame isn't in a dissolve.
export fn frame_faded(event: Event, record_frame: Int) -> Frame? fails OutsideEvent {
  spec offset = record_frame - event.start
  claim succeeds == (event.start <= record_frame < event.end)
  claim if succeeds {
    if event.dissolve is some(mix) and offset < mix.frames {
      result == assignment.frame_ahead(mix.outgoing, offset)
    } else {
      result is none
    }
  }

  playing.frame_faded(event, record_frame)
}

// The next four borrow from the list, and are good for as long as it is.
export fn title(edits: EditList) -> [u8] { edits.title }
export fn timebase(edits: EditList) -> Timebase { edits.timebase }
export fn comments(edits: EditList) -> [List<u8>] { edits.comments }
export fn events(edits: EditList) -> [Event] { edits.events }

// These put a failure into words.
export fn explain_timecode(failure: TimecodeProblem) -> Text { "{failure}" }
export fn explain_list(failure: BadList) -> Text { "{failure}" }
export fn explain_split(failure: BadSplit) -> Text { "{failure}" }
export fn explain_frame(failure: OutsideEvent) -> Text { "{failure}" }
