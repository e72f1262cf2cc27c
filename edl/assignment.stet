// Says what a list means, frame by frame, for the claims about it. None of it is built.

import ./list { Event, Source }
import ./naming { from_names, incoming_files, source_files, to_names }
import ./speeds
import ./tracks { Track }

// One frame of one track of the episode, and the source frame that fills it.
pub data Assignment {
  track: Track,
  frame: Int,
  source: Source,
  names: ClipNames,
  // The SOURCE FILE comments that go with that source.
  files: List<List<u8>>,
  blend: Blend?,
}

// In a dissolve, the frame that's fading out, and how far the dissolve has gone.
pub data Blend { outgoing: Source, names: ClipNames, step: Int, steps: Int }

// What the comments call a source, such as `CLIP NAME: calle.mov` and `FILE: /calle.mov`.
pub type ClipNames = List<List<u8>>

pub spec fn assigns(event: Event, assignment: Assignment) -> Bool {
  offset = assignment.frame - event.start
  event.tracks.has(assignment.track)
    and event.start <= assignment.frame < event.end
    and is_ahead(assignment.source, event.source, offset)
    and assignment.names == playing_names(event)
    and assignment.files == playing_files(event)
    and if event.dissolve is some(mix) and offset < mix.frames {
      assignment.blend is some(blend)
        and is_ahead(blend.outgoing, mix.outgoing, offset)
        and blend.names == from_names(event.comments)
        and blend.step == offset
        and blend.steps == mix.frames
    } else {
      assignment.blend is none
    }
}

// Whether `origin` has got to `place` after `offset` record frames.
pub spec fn is_ahead(place: Source, origin: Source, offset: Int) -> Bool {
  place.name == origin.name
    and place.timebase == origin.timebase
    and place.speed == origin.speed
    and place.frame == frame_ahead(origin, offset)
}

pub spec fn frame_ahead(origin: Source, offset: Int) -> Int {
  speeds.frame_after(origin.frame, origin.timebase, origin.speed, offset)
}

// Under a cut, FROM names the clip that plays. Under a dissolve, it names the one that fades out.
pub spec fn playing_names(event: Event) -> [[u8]] {
  if event.dissolve is none { from_names(event.comments) } else { to_names(event.comments) }
}

// A cut has one source, so every file that its comments give is taken for that one's.
pub spec fn playing_files(event: Event) -> [[u8]] {
  if event.dissolve is none { source_files(event.comments) } else { incoming_files(event.comments) }
}
