// Says what a list's text means, for the claims about the reader. None of it is built.

import ./timecode { Timebase, frame_named, looks_like_timecode }
import ./tracks { Track, are_letters, channel_names, is_channel, letters_name }

pub type Kind = blank | title | frame_mode | channels | effect | event | comment

pub spec fn kind_of(line: [u8]) -> Kind {
  words = line.word_list()
  first = words.first() else return :blank
  if line.starts_with("TITLE:") { return :title }
  if line.starts_with("FCM:") { return :frame_mode }
  if first == "AUD" { return :channels }
  if first == "M2" or line.starts_with("SPLIT:") { return :effect }
  if first.starts_with("*") { return :comment }

  is_numbered = every byte in first { byte is '0'..='9' }
  if is_numbered or words.count(looks_like_timecode) >= 4 { :event } else { :comment }
}

// An event's line, with the channels and comments that the lines under it add.
pub spec data Entry {
  line: Int,
  number: Int,
  letters: [u8],
  // A cut has none.
  dissolve_frames: Int?,
  source_name: [u8],
  source_timebase: Timebase,
  source_in: Int,
  source_out: Int,
  record_in: Int,
  record_out: Int,
  channels: List<[u8]> = [],
  comments: List<[u8]> = [],
}

pub spec fn Entry.is_on(self, track: Track) -> Bool {
  letters_name(@letters, track) or @channels.any(digits => channel_names(digits, track))
}

pub spec fn Entry.with_channels(self, channels: [[u8]]) -> Entry {
  Entry { ..self, channels: @channels + channels }
}

pub spec fn Entry.dissolves_from(self, before: Entry) -> Bool {
  opaque

  @dissolve_frames is not none
    and @record_in == before.record_out
    and every track: Track { @is_on(track) == before.is_on(track) }
}

// What some lines say, from the top of a list.
pub spec data Listing {
  timebase: Timebase,
  // What the latest FCM line said.
  declared: Timebase? = none,
  title: [u8]? = none,
  comments: List<[u8]> = [],
  entries: List<Entry> = [],
}

// This and the methods that it calls return none for a line that has to be refused.
pub spec fn Listing.with_line(self, number: Int, line: [u8]) -> Listing? {
  opaque

  if line.has(0) { return none }
  match kind_of(line) {
    :blank => self
    :title => @with_title(try line.strip_prefix("TITLE:"))
    :frame_mode => @with_frame_mode(try line.strip_prefix("FCM:"))
    :channels => @with_channels(line.word_list()[1..])
    :effect => none
    :event => @with_event(number, line.word_list())
    :comment => @with_comment(line)
  }
}

pub spec fn Listing.with_title(self, title: [u8]) -> Listing? {
  if @title is none { Listing { ..self, title: title.trim() } } else { none }
}

pub spec fn Listing.with_frame_mode(self, mode: [u8]) -> Listing? {
  words = mode.replace("-", " ").word_list()
  declared = match words {
    ["DROP", "FRAME"] => try @timebase.drop_frame()
    ["NON", "DROP", "FRAME"] => @timebase.non_drop()
    else => return none
  }

  is_first = @declared is none and @entries.is_empty()
  Listing { ..self, declared, timebase: if is_first { declared } else { @timebase } }
}

// The channels are for the entry above, and for the one before that if they're one event.
pub spec fn Listing.with_channels(self, channels: [[u8]]) -> Listing? {
  if @entries.is_empty() or not channels.all(is_channel) { return none }

  var entries = @entries
  last = entries.size - 1
  if last > 0 and are_one_event(entries[last - 1], entries[last]) {
    entries[last - 1] = entries[last - 1].with_channels(channels)
  }

  entries[last] = entries[last].with_channels(channels)
  Listing { ..self, entries }
}

pub spec fn are_one_event(first: Entry, second: Entry) -> Bool {
  first.number == second.number and second.dissolves_from(first)
}

pub spec fn Listing.with_comment(self, comment: [u8]) -> Listing {
  if @entries.is_empty() { return Listing { ..self, comments: @comments + [comment] } }

  var entries = @entries
  entries[entries.size - 1].comments += [comment]
  Listing { ..self, entries }
}

// 001  TAPE  V  C       source-in source-out record-in record-out
// 002  TAPE  V  D  030  source-in source-out record-in record-out
pub spec fn Listing.with_event(self, line: Int, words: [[u8]]) -> Listing? {
  is_cut = words.size == 8 and words[3] == "C"
  is_dissolve = words.size == 9 and words[3] == "D"
  if not (is_cut or is_dissolve) or not are_letters(words[2]) { return none }

  times = words[words.size - 4..]
  is_source_marked = times[0].has(';') or times[1].has(';')
  is_record_marked = times[2].has(';') or times[3].has(';')
  timebase = if is_record_marked and @entries.is_empty() {
    try @timebase.drop_frame()
  } else {
    @timebase
  }

  source_timebase = if is_source_marked {
    try timebase.drop_frame()
  } else if is_record_marked {
    timebase.non_drop()
  } else {
    @declared else timebase
  }

  entry = Entry {
    line,
    number: try words[0].parse_digits(10),
    letters: words[2],
    dissolve_frames: if is_cut { none } else { some(try words[4].parse_digits(10)) },
    source_name: words[1],
    source_timebase,
    source_in: try frame_named(times[0], source_timebase),
    source_out: try frame_named(times[1], source_timebase),
    record_in: try frame_named(times[2], timebase),
    record_out: try frame_named(times[3], timebase),
  }

  if not entry.has_one_length() { return none }
  Listing { ..self, timebase, entries: @entries + [entry] }
}

// The source's timecodes may run through midnight, and the record's may not.
pub spec fn Entry.has_one_length(self) -> Bool {
  length = @record_out - @record_in
  length >= 0 and @source_out == (@source_in + length) % @source_timebase.frames_per_day()
}
