// Writes a list as CMX 3600 text.

part proofs/writer

import ./assignment
import ./format { Entry, Listing }
import ./labels
import ./list { EditList, Event, Source }
import ./naming
import ./speeds
import ./timecode { Frame, Timebase }
import ./tracks { Channel, Track }
import ./words
import ./writable

type Writer {
  record_timebase: Timebase,
  // What the latest FCM line said.
  declared: Timebase,
  text: List<u8> = [],
  // The text before its line ends are added, which is how the proof reads it.
  lines: ProofOnly<List<List<u8>>> = proof_only([]),
}
  claim @text == words.with_line_ends(@lines)

pub fn write(list: EditList) -> List<u8> {
  claim every given: Timebase {
    if given.rate == list.timebase.rate {
      format.is_edit_list(result, given) and format.describes(result, given, list)
    }
  }

  var writer = Writer.new(list.title, list.timebase)
  for at, comment in list.comments {
    invariant has_heading(writer.listing(), list.title, list.comments[..at])
      and writer.listing().entries.is_empty()

    writer.add_comment(comment)
  }

  for at, event in list.events {
    invariant has_heading(writer.listing(), list.title, list.comments)

    // The lines so far read back as the events so far.
    invariant stand_for(writer.listing().entries, list.events[..at])

    carries_on = list.events.get(at - 1) is some(previous) and can_carry_on(previous, event)
    if not carries_on { writer.add_blank_line() }
    writer.add_event(event, carries_on, proof_only(list.events[..at]))
  }

  proof finds_the_lines(writer.lines, writer.listing())
  writer.text
}

// Whether the event's dissolve can carry on from `previous`, and so needs no lead. Giving it one
// would make three lines with one number, which other programs don't expect.
fn can_carry_on(previous: Event, event: Event) -> Bool {
  previous.number == event.number
    and previous.tracks == event.tracks
    and previous.end == event.start
    and event.dissolve?.outgoing == previous.source_end()
    and not would_copy_names(previous, event)
}

// If just one of the two names the clip that they'd share, a reader gives its names to the other.
fn would_copy_names(previous: Event, event: Event) -> Bool {
  labels.has_name(previous.comments, labels.playing_direction(previous.dissolve is none))
    != labels.has_name(event.comments, :from)
}

fn Writer.new(title: [u8], timebase: Timebase) -> Writer {
  proved require writable.is_title(title)
  claim result.is_readable() and result.record_timebase == timebase
  claim has_heading(result.listing(), title, []) and result.listing().entries.is_empty()

  var writer = Writer { record_timebase: timebase, declared: timebase }
  heading = if title.is_empty() { copy "TITLE:".bytes } else { concat(["TITLE: ", title]) }
  mode = frame_mode_line(timebase)
  writer.add_line(heading)
  writer.add_line(mode)
  proof begins_a_list(heading, title, mode, timebase)
  writer
}

fn Writer.add_line(edit self, line: [u8]) {
  claim @lines == old @lines + [line]
  claim @record_timebase == old @record_timebase and @declared == old @declared

  @text.extend(line)
  @text.extend("\r\n")
  @lines = proof_only(@lines + [line])
}

fn Writer.add_blank_line(edit self) {
  proved require @is_readable()
  claim @is_readable() and @listing() == (old self).listing()

  proof reads_one_more(@lines, @listing(), "", @listing())
  @add_line("")
}

fn Writer.add_comment(edit self, comment: [u8]) {
  proved require @is_readable(), writable.is_comment(comment)
  claim @is_readable() and @listing() == (old self).listing().with_comment(comment)

  proof reads_one_more(@lines, @listing(), comment, @listing().with_comment(comment))
  @add_line(comment)
}

fn frame_mode_line(timebase: Timebase) -> Str {
  claim declares(result, timebase) by { frame_mode_lines_declare(timebase) }

  if timebase.is_drop_frame() { "FCM: DROP FRAME" } else { "FCM: NON-DROP FRAME" }
}

fn Writer.declare(edit self, timebase: Timebase) {
  proved require @is_readable(), timebase.rate == @record_timebase.rate
  claim @is_readable() and @listing() == Listing { ..(old self).listing(), declared: timebase }

  line = frame_mode_line(timebase)
  proof reads_one_more(@lines, @listing(), line, Listing { ..@listing(), declared: timebase })
  @add_line(line)
  @declared = timebase
}

// With `carries_on`, the event before it stands as the first line of its dissolve, in place of a
// lead, which is a cut of no frames.
fn Writer.add_event(edit self, event: Event, carries_on: Bool, written: ProofOnly<List<Event>>) {
  require event.end < @record_timebase.frames_per_day()
  proved require @is_readable(), writable.is_event(event, @record_timebase)
  proved require stand_for(@listing().entries, written)
  proved require if carries_on {
    written.last() is some(previous) and follows_straight_on(previous, event)
  }

  claim @is_readable() and have_same_heading(@listing(), (old self).listing())
  claim stand_for(@listing().entries, written + [event])

  spec before = @listing().entries
  @add_rows(event, carries_on)
  @add_speeds(event, carries_on, proof_only(before))
  for at, comment in event.comments {
    invariant are_added(before, @listing().entries, event, carries_on, event.comments[..at])
    invariant have_speeds(@listing().entries, event, carries_on)

    @add_comment(comment)
  }

  proof stand_for_one_more(before, written, @listing().entries, event, carries_on)
}

fn Writer.add_rows(edit self, event: Event, carries_on: Bool) {
  require event.end < @record_timebase.frames_per_day()
  proved require @is_readable(), writable.is_event(event, @record_timebase)
  proved require if carries_on {
    @listing().entries.last() is some(entry) and has_tracks(entry, event)
  }

  claim @is_readable() and have_same_heading(@listing(), (old self).listing())
  claim are_added((old self).listing().entries, @listing().entries, event, carries_on, [])
  claim have_no_speeds(@listing().entries, (old self).listing().entries.size)

  spelling = tracks.spell(event.tracks)
  if event.dissolve is some(mix) and not carries_on {
    @add_row(event, spelling.letters, mix.outgoing, none, 0)
  }

  @add_row(event, spelling.letters, event.source, event.dissolve?.frames, event.length())
  if spelling.extra_channels.is_empty() { return }

  // The AUD line reaches a lead that was written for this event, but never an earlier event.
  spec entries = @listing().entries
  spec extra = Track.audio(spelling.extra_channels[0])
  prove event.tracks.has(extra) and not entries[entries.size - 1].is_on(extra)
  prove if entries.size > 1 {
    format.are_one_event(entries[entries.size - 2], entries[entries.size - 1])
      == (event.dissolve is not none and not carries_on)
  }

  @add_channels(spelling.extra_channels)
}

fn Writer.add_channels(edit self, channels: [Channel]) {
  proved require @is_readable(), channels.size > 0, @listing().entries.size > 0
  claim @is_readable() and (old self).listing().with_channels(numerals(channels)) == @listing()
  claim every track: Track {
    numerals(channels).any(digits => tracks.channel_names(digits, track))
      == (track is :audio(channel) and channels.has(channel))
  }

  numbers = channels.map(channel => "{channel}")
  line = "AUD  {numbers.join("  ")}"
  proof reads_channels(@listing(), @lines.size + 1, channels, line)
  proof reads_one_more(
    @lines,
    @listing(),
    line,
    @listing().with_channels(numerals(channels)) else @listing(),
  )
  @add_line(line)
}

// An event that stands as a dissolve's first line already has its own M2 line.
fn Writer.add_speeds(edit self, event: Event, carries_on: Bool, before: ProofOnly<List<Entry>>) {
  proved require @is_readable(), writable.is_event(event, @record_timebase)
  proved require are_added(before, @listing().entries, event, carries_on, [])
  proved require have_no_speeds(@listing().entries, before.size)
  claim @is_readable() and have_same_heading(@listing(), (old self).listing())
  claim are_added(before, @listing().entries, event, carries_on, [])
  claim have_speeds(@listing().entries, event, carries_on)

  var needs_line = not event.source.is_at_normal_speed()
  if event.dissolve is some(mix) and not carries_on and not mix.outgoing.is_at_normal_speed() {
    @add_speed(mix.outgoing)

    // If that fits both lines and stood alone, it would be taken for the dissolve's.
    if event.source.fits(mix.outgoing.name, mix.outgoing.timecode()) { needs_line = true }
  }

  if needs_line { @add_speed(event.source) }
}

fn Writer.add_speed(edit self, source: Source) {
  proved require @is_readable(), words.is_word(source.name)
  proved require with_speed_of(@listing().entries, source) is not none
  claim @is_readable() and have_same_heading(@listing(), (old self).listing())
  claim with_speed_of((old self).listing().entries, source) == @listing().entries

  speed = speeds.format(source.speed)
  code = timecode.format(source.frame, source.timebase)
  line = speed_line(source.name, speed, code)
  spec next = Listing { ..@listing(), entries: with_speed_of(@listing().entries, source) else [] }
  proof reads_speed(@listing(), @lines.size + 1, source, line, speed, code)
  proof reads_one_more(@lines, @listing(), line, next)
  @add_line(line)
}

fn speed_line(name: [u8], speed: Str, code: Str) -> List<u8> {
  proved require words.is_word(name), words.is_word(speed), timecode.looks_like_timecode(code)
  claim words.has_words(result, ["M2", name, speed, code]) and result[0] == 'M'

  padding = " ".repeat(max(8 - name.size, 0))
  proof lays_out_speed(name, padding, speed, code)
  concat(["M2   ", name, padding, " {speed}          {code}"])
}

fn Writer.add_row(
  edit self,
  event: Event,
  letters: Str,
  source: Source,
  dissolve_frames: Frame?,
  length: Frame,
) {
  require event.start + length < @record_timebase.frames_per_day()
  proved require @is_readable(), event.number >= 0, writable.is_source(source, @record_timebase)
  proved require tracks.are_letters(letters), words.is_word(letters)
  claim @is_readable() and have_same_heading(@listing(), (old self).listing())
  claim @listing().entries
    == (old self).listing().entries
      + [entry_for(@lines.size, event, letters, source, dissolve_frames, length)]

  timecodes = [
    timecode.format(source.frame, source.timebase),
    timecode.format(source.after(length).frame, source.timebase),
    timecode.format(event.start, @record_timebase),
    timecode.format(event.start + length, @record_timebase),
  ]

  if source.timebase != @declared { @declare(source.timebase) }
  line = row_line(event.number, source.name, letters, dissolve_frames, timecodes)
  spec entry = entry_for(@lines.size + 1, event, letters, source, dissolve_frames, length)
  proof reads_row(@listing(), entry, line, timecodes)
  proof reads_one_more(@lines, @listing(), line, Listing {
    ..@listing(),
    entries: @listing().entries + [entry],
  })

  @add_line(line)
}

fn row_line(
  number: Int,
  name: [u8],
  letters: Str,
  dissolve_frames: Frame?,
  timecodes: [Text],
) -> List<u8> {
  proved require number >= 0, words.is_word(name), words.is_word(letters)
  proved require timecodes.size == 4, every code in timecodes { timecode.looks_like_timecode(code) }
  claim words.has_words(result, row_words(number, name, letters, dissolve_frames, timecodes))
  claim result[0] is '0'..='9'

  transition = if dissolve_frames is some(frames) { "D    {frames.zero_pad(3)}" } else { "C" }
  proof lays_out_row(
    number,
    name,
    letters,
    dissolve_frames,
    timecodes,
    transition,
    " ".repeat(max(8 - name.size, 0)),
  )
  concat([
    "{number.zero_pad(3)}  ",
    name,
    " ".repeat(max(8 - name.size, 0)),
    " {letters.pad_end(5)} {transition.pad_end(8)} {timecodes.join(" ")}",
  ])
}
