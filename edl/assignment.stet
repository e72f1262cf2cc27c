// Says what a list means, frame by frame, for the claims about reels. None of it is built.

import ./list { Event, Source }
import ./tracks { Track }

// One frame of one track of the episode, and the source frame that fills it.
pub data Assignment { track: Track, frame: Int, source: Source, blend: Blend? }

// In a dissolve, the frame that's fading out, and how far the dissolve has gone.
pub data Blend { outgoing: Source, step: Int, steps: Int }

pub spec fn times_assigned(events: [Event], assignment: Assignment) -> Int {
  events.count(event => assigns(event, assignment))
}

pub spec fn assigns(event: Event, assignment: Assignment) -> Bool {
  offset = assignment.frame - event.start
  event.tracks.has(assignment.track)
    and event.start <= assignment.frame < event.end
    and is_ahead(assignment.source, event.source, offset)
    and if event.dissolve is some(mix) and offset < mix.frames {
      assignment.blend is some(blend)
        and is_ahead(blend.outgoing, mix.outgoing, offset)
        and blend.step == offset
        and blend.steps == mix.frames
    } else {
      assignment.blend is none
    }
}

// Whether `place` is `offset` frames on from `origin`, on a clock that starts again at midnight.
pub spec fn is_ahead(place: Source, origin: Source, offset: Int) -> Bool {
  place.name == origin.name
    and place.timebase == origin.timebase
    and place.frame == (origin.frame + offset) % origin.timebase.frames_per_day()
}
