// Says which source frames an event shows at one of its record frames.

import ./list { Event }
import ./timecode { Frame }

// The record frame that was asked about isn't one of the event's.
pub data OutsideEvent { frame: Int }

pub OutsideEvent is Shown {
  fn text(self) -> Text { "record frame {@frame} isn't inside the event" }
}

pub fn frame_played(event: Event, record_frame: Int) -> Frame fails OutsideEvent {
  event.source.frame_after(offset_in(event, record_frame))
}

pub fn frame_faded(event: Event, record_frame: Int) -> Frame? fails OutsideEvent {
  offset = offset_in(event, record_frame)
  mix = try event.dissolve
  if offset < mix.frames { mix.outgoing.frame_after(offset) } else { none }
}

fn offset_in(event: Event, record_frame: Int) -> Frame fails OutsideEvent {
  if not event.start <= record_frame < event.end { fail OutsideEvent { frame: record_frame } }
  record_frame - event.start
}
