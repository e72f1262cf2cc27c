// Builds lists for tests from a few generated numbers. The ranges are small, so that events often
// overlap, and they lie across a minute's skipped numbers and across midnight.

import ./list { Dissolve, EditList, Event, Source }
import ./timecode { Timebase }
import ./tracks { Track }

pub type Offset = Int where 0 <= it <= 24
pub type Length = Int where 1 <= it <= 12
pub type Tape = non_drop | drop_frame | near_midnight
pub type Tracks = video | first | both | third | third_and_fourth | video_and_third

pub data Sketch {
  is_renumbered: Bool,
  tracks: Tracks,
  start: Offset,
  length: Length,
  tape: Tape,
  outgoing: Tape?,
  dissolve_length: Length,
  has_comment: Bool,
}

// The frames that a list at 30 may use.
pub const first_frame = 1790
pub const last_frame = first_frame + 24 + 12
pub const all_tracks: List<Track> = [:video, :audio(1), :audio(2), :audio(3), :audio(4)]

pub fn build(sketches: [Sketch], timebase: Timebase = :fps30_drop) -> EditList {
  first = 60 * timebase.rate - 10
  var events = List<Event>(), number = 1
  for sketch in sketches {
    if sketch.is_renumbered { number += 1 }
    events.push(Event {
      number,
      tracks: tracks_of(sketch.tracks),
      start: first + sketch.start,
      end: first + sketch.start + sketch.length,
      source: source_of(sketch.tape, timebase.rate, 0),
      dissolve: sketch.outgoing.map(tape => Dissolve {
        outgoing: source_of(tape, timebase.rate, 1),
        frames: min(sketch.dissolve_length, sketch.length),
      }),
      comments: if sketch.has_comment { [copy "* toma {events.size}".bytes] } else { [] },
    })
  }

  EditList.new(copy "Prueba".bytes, timebase, [copy "* nota".bytes], events)
}

// In hundredths of the normal speed. The last two seldom come to a whole frame.
pub table Pace | percent: Int {
  normal       | 100
  half         | 50
  fifth        | 20
  double       | 200
  freeze       | 0
  backwards    | -150
  uneven       | 199
  crawl        | -1
}

pub data PacedSketch { sketch: Sketch, pace: Pace, outgoing_pace: Pace }

pub fn build_paced(sketches: [PacedSketch], timebase: Timebase = :fps30_drop) -> EditList {
  list = build(sketches.map(paced => paced.sketch), timebase)
  var events = copy list.events
  for at, paced in sketches {
    events[at].source.speed = paced.pace.percent * timebase.rate / 10
    if edit events[at].dissolve is some(mix) {
      mix.outgoing.speed = paced.outgoing_pace.percent * timebase.rate / 10
    }
  }

  EditList.new(list.title, timebase, list.comments, events)
}

fn tracks_of(choice: Tracks) -> List<Track> {
  match choice {
    :video => [:video]
    :first => [:audio(1)]
    :both => [:video, :audio(1)]
    :third => [:audio(3)]
    :third_and_fourth => [:audio(3), :audio(4)]
    :video_and_third => [:video, :audio(3)]
  }
}

// A rate that has no drop-frame gets non-drop tapes.
fn source_of(tape: Tape, rate: Int, offset: Int) -> Source {
  choices = Timebase.all.filter(timebase => timebase.rate == rate)
  timebase = if tape == :non_drop { choices[0] } else { choices[choices.size - 1] }
  landmark = if tape == :near_midnight { frames_in_a_day(timebase) } else { 60 * rate }
  Source { name: copy tape.name.bytes, timebase, frame: landmark - 5 + offset, speed: 10 * rate }
}

pub table frames_in_a_day(timebase: Timebase) -> Int {
  :fps24      => 2_073_600
  :fps25      => 2_160_000
  :fps30      => 2_592_000
  :fps30_drop => 2_589_408
  :fps50      => 4_320_000
  :fps60      => 5_184_000
  :fps60_drop => 5_178_816
}

// Returns the first frames that a source plays. It counts, and never multiplies or divides by a
// speed: each record frame earns the source some tenths, and it pays a second's worth to move.
pub fn frames_of(source: Source, count: Int) -> List<Int> {
  (price, last) = (10 * source.timebase.rate, frames_in_a_day(source.timebase) - 1)
  var frames = List<Int>(), frame = Int(source.frame), earned = 0
  for _ in 0..count {
    frames.push(frame)
    earned += source.speed.abs()
    while earned >= price {
      earned -= price
      frame += source.speed.sign()
      if frame > last { frame = 0 } else if frame < 0 { frame = last }
    }
  }

  frames
}
