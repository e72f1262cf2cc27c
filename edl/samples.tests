// Builds lists for tests from a few generated numbers. The ranges are small, so that events often
// overlap, and they lie across a minute's skipped numbers and across midnight.

import ./list { Dissolve, EditList, Event, Source }
import ./timecode
import ./tracks { Track }

pub type Offset = Int where 0 <= it <= 24
pub type Length = Int where 1 <= it <= 12
pub type Tape = non_drop | drop_frame | near_midnight
pub type Tracks = video | first | both | third | third_and_fourth | video_and_third

pub data Sketch {
  is_renumbered: Bool,
  tracks: Tracks,
  start: Offset,
  length: Length,
  tape: Tape,
  outgoing: Tape?,
  dissolve_length: Length,
  has_comment: Bool,
}

pub const first_frame = 1790
pub const last_frame = first_frame + 24 + 12
pub const all_tracks: List<Track> = [:video, :audio(1), :audio(2), :audio(3), :audio(4)]

pub fn build(sketches: [Sketch], is_drop_frame: Bool = true) -> EditList {
  var events = List<Event>(), number = 1
  for sketch in sketches {
    if sketch.is_renumbered { number += 1 }
    events.push(Event {
      number,
      tracks: tracks_of(sketch.tracks),
      start: first_frame + sketch.start,
      end: first_frame + sketch.start + sketch.length,
      source: source_of(sketch.tape, 0),
      dissolve: sketch.outgoing.map(tape => Dissolve {
        outgoing: source_of(tape, 1),
        frames: min(sketch.dissolve_length, sketch.length),
      }),
      comments: if sketch.has_comment { [copy "* toma {events.size}".bytes] } else { [] },
    })
  }

  timebase = if is_drop_frame { timecode.Timebase.fps30_drop } else { :fps30 }
  EditList.new(copy "Prueba".bytes, timebase, [copy "* nota".bytes], events)
}

fn tracks_of(choice: Tracks) -> List<Track> {
  match choice {
    :video => [:video]
    :first => [:audio(1)]
    :both => [:video, :audio(1)]
    :third => [:audio(3)]
    :third_and_fourth => [:audio(3), :audio(4)]
    :video_and_third => [:video, :audio(3)]
  }
}

fn source_of(tape: Tape, offset: Int) -> Source {
  name = copy tape.name.bytes
  match tape {
    :non_drop => Source { name, timebase: :fps30, frame: 1795 + offset }
    :drop_frame => Source { name, timebase: :fps30_drop, frame: 1795 + offset }
    :near_midnight => Source { name, timebase: :fps30_drop, frame: 2_589_403 + offset }
  }
}
