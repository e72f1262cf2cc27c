// An edit list and its events.
//
// Names, titles and comments are bytes, since a list doesn't say how it's encoded, and one from an
// older system is seldom in UTF-8.

import ./speeds { Speed }
import ./timecode { Frame, Timebase, Timecode }
import ./tracks { Track }
import ./writable

// A place in a tape or a file, and the speed that it plays at from there. Its timebase may differ
// from the episode's in being drop-frame. The speed is in tenths of a source frame a second, so at
// 24 frames a second, 240 is normal, 0 is a freeze and -240 plays backwards.
pub data Source { name: List<u8>, timebase: Timebase, frame: Frame, speed: Speed }
  where frame < timebase.frames_per_day()

internal fn Source.is_at_normal_speed(self) -> Bool { @speed == speeds.normal(@timebase) }

internal fn Source.timecode(self) -> Timecode { Timecode.from_frames(@frame, @timebase) }

// Whether an M2 line with this name and timecode fits an event line that begins here.
internal fn Source.fits(self, name: [u8], code: Timecode) -> Bool {
  @name == name and @timecode() == code
}

// Returns the frame that plays some record frames later. It may pass midnight in either direction.
internal fn Source.frame_after(self, frames: Frame) -> Frame {
  claim result == speeds.frame_after(@frame, @timebase, @speed, frames)
  claim result < @timebase.frames_per_day()

  (@frame + frames * @speed / speeds.normal(@timebase)).floor_mod(@timebase.frames_per_day())
}

pub fn Source.after(self, frames: Frame) -> Source {
  Source { ..self, frame: @frame_after(frames) }
}

// Whether it has moved a whole number of frames, some record frames later.
internal fn Source.is_whole_after(self, frames: Frame) -> Bool {
  claim result == speeds.is_whole(@timebase, @speed, frames)

  frames * @speed % speeds.normal(@timebase) == 0
}

// The event's source fades in over its first `frames`, while `outgoing` plays on and fades out.
pub data Dissolve { outgoing: Source, frames: Frame } where frames > 0

// Fills the episode's frames from `start` up to but not including `end`, beginning at `source`.
pub data Event {
  number: Int,
  tracks: List<Track>,
  start: Frame,
  end: Frame,
  source: Source,
  // An event without one begins with a cut.
  dissolve: Dissolve?,
  // The lines that followed the event, each with its asterisk if it had one, and any clip names
  // that were copied from the line above or below. FROM CLIP NAME names `source` under a cut. Under
  // a dissolve it names the outgoing one, and TO CLIP NAME `source`. The source table's lines
  // aren't here, and nor are the markers that went with the event's other parts.
  comments: List<List<u8>>,
} where start < end, if dissolve is some(mix) { start + mix.frames <= end }

pub fn Event.length(self) -> Frame { @end - @start }

// Returns where its source would go on from.
pub fn Event.source_end(self) -> Source { @source.after(@length()) }

pub type EditList {
  pub readonly title: List<u8>,
  pub readonly timebase: Timebase,
  // The comments that came before the first event, and the source table's lines wherever they were.
  pub readonly comments: List<List<u8>>,
  pub readonly events: List<Event>,
}
  claim every event in @events { event.end < @timebase.frames_per_day() }
  claim writable.is_list(@title, @timebase, @comments, @events)

// A caller gets a list only by reading or cutting one, so that every list can be written.
internal fn EditList.new(
  take title: List<u8>,
  timebase: Timebase,
  take comments: List<List<u8>>,
  take events: List<Event>,
) -> EditList {
  proved require every event in events { event.end < timebase.frames_per_day() }
  proved require writable.is_list(title, timebase, comments, events)

  EditList { title, timebase, comments, events }
}

// The frames from `start` up to but not including `end`.
internal data Span { start: Frame, end: Frame }

// Returns the frames from the earliest event to the latest, or none if there are no events.
internal fn EditList.span(self) -> Span? {
  claim (result is none) == @events.is_empty()
  claim if result is some(span) {
    (every event in @events { span.start <= event.start and event.end <= span.end })
      and @events.any(event => event.start == span.start)
      and @events.any(event => event.end == span.end)
  }

  first = try @events.min_by(event => event.start)
  last = try @events.max_by(event => event.end)
  Span { start: first.start, end: last.end }
}
