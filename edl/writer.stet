// Writes a list as CMX 3600 text.

import ./list { EditList, Event, Source }
import ./timecode { Frame, Timebase }
import ./tracks

type Writer {
  record_timebase: Timebase,
  // What the latest FCM line said.
  declared: Timebase,
  text: List<u8> = [],
}

pub fn write(list: EditList) -> List<u8> {
  var writer = Writer { record_timebase: list.timebase, declared: list.timebase }
  writer.add_line(concat(["TITLE: ", list.title]).trim())
  writer.declare(list.timebase)
  for comment in list.comments { writer.add_line(comment) }

  for at, event in list.events {
    if list.events.get(at - 1) is some(previous) and is_lead(previous, event) {
      writer.add_event(event)
    } else {
      writer.add_line("")
      writer.add_lead(event)
      writer.add_event(event)
    }
  }

  writer.text
}

// Whether `previous` can be the first line of the event's dissolve. Giving that a line of its own
// too would make three lines with one number, which other programs don't expect.
fn is_lead(previous: Event, event: Event) -> Bool {
  previous.number == event.number
    and previous.tracks == event.tracks
    and previous.end == event.start
    and event.dissolve?.outgoing == previous.source_end()
}

fn Writer.add_line(edit self, line: [u8]) {
  @text.extend(line)
  @text.extend("\r\n")
}

fn Writer.declare(edit self, timebase: Timebase) {
  @add_line(if timebase.is_drop_frame() { "FCM: DROP FRAME" } else { "FCM: NON-DROP FRAME" })
  @declared = timebase
}

fn Writer.add_lead(edit self, event: Event) {
  require event.end < @record_timebase.frames_per_day()

  if event.dissolve is some(dissolve) { @add_row(event, dissolve.outgoing, "C", 0) }
}

fn Writer.add_event(edit self, event: Event) {
  require event.end < @record_timebase.frames_per_day()

  transition = if event.dissolve is some(dissolve) {
    "D    {dissolve.frames.zero_pad(3)}"
  } else {
    "C"
  }

  @add_row(event, event.source, transition, event.length())

  channels = tracks.spell(event.tracks).extra_channels
  if not channels.is_empty() {
    @add_line("AUD  {channels.map(channel => "{channel}").join("  ")}")
  }

  for comment in event.comments { @add_line(comment) }
}

fn Writer.add_row(edit self, event: Event, source: Source, transition: Str, length: Frame) {
  require event.start + length < @record_timebase.frames_per_day()

  timecodes = [
    timecode.format(source.frame, source.timebase),
    timecode.format(source.after(length).frame, source.timebase),
    timecode.format(event.start, @record_timebase),
    timecode.format(event.start + length, @record_timebase),
  ]
  letters = tracks.spell(event.tracks).letters

  if source.timebase != @declared { @declare(source.timebase) }
  @add_line(concat([
    "{event.number.zero_pad(3)}  ",
    source.name,
    " ".repeat(max(8 - source.name.size, 0)),
    " {letters.pad_end(5)} {transition.pad_end(8)} {timecodes.join(" ")}",
  ]))
}
