// Shows that what the writer adds is read as it was meant, first by lines and then by events.

part of writer

// The lines say this, whichever mode the caller expects.
spec fn say(lines: [[u8]], listing: Listing) -> Bool {
  opaque

  lines.size > 0
    and lines[0].starts_with("T")
    and (every line in lines { words.has_no_break(line) })
    and every given: Timebase {
      if given.rate == listing.timebase.rate { format.listing_of(lines, given) == listing }
    }
}

spec fn listing_in(lines: [[u8]], timebase: Timebase) -> Listing {
  opaque

  format.listing_of(lines, timebase) else Listing { timebase }
}

spec fn Writer.listing(self) -> Listing { listing_in(@lines, @record_timebase) }

spec fn Writer.is_readable(self) -> Bool {
  say(@lines, @listing())
    and @listing().timebase == @record_timebase
    and @listing().declared == @declared
}

spec fn has_heading(listing: Listing, title: [u8], comments: [[u8]]) -> Bool {
  listing.title == title and listing.comments == comments
}

spec fn have_same_heading(a: Listing, b: Listing) -> Bool {
  a.title == b.title and a.comments == b.comments and a.timebase == b.timebase
}

proof fn finds_the_lines(lines: [[u8]], listing: Listing) {
  require say(lines, listing)
  claim every given: Timebase {
    if given.rate == listing.timebase.rate {
      format.listing_of(format.lines_of(words.with_line_ends(lines)), given) == listing
    }
  }

  text = words.with_line_ends(lines)
  prove text == words.with_line_ends(lines[..lines.size - 1]) + lines[lines.size - 1] + "\r\n".bytes
  words.splits_into_lines(lines)
  reads_one_more(lines, listing, [], listing)
}

proof fn reads_one_more(lines: [[u8]], above: Listing, line: [u8], next: Listing) {
  require say(lines, above), words.is_line(line), format.after_mark(line) is none
  require above.with_line(lines.size + 1, line) == next, next.timebase == above.timebase
  claim say(lines + [line], next) and listing_in(lines + [line], next.timebase) == next
}

spec fn declares(line: [u8], timebase: Timebase) -> Bool {
  words.is_line(line)
    and format.kind_of(line) == :frame_mode
    and line.strip_prefix("FCM:") is some(mode)
    and mode.replace("-", " ").word_list()
      == if timebase.is_drop_frame() { ["DROP", "FRAME"] } else { ["NON", "DROP", "FRAME"] }
}

proof fn frame_mode_lines_declare(timebase: Timebase) {
  claim declares(
    if timebase.is_drop_frame() { "FCM: DROP FRAME" } else { "FCM: NON-DROP FRAME" },
    timebase,
  )

  prove " NON DROP FRAME".bytes.word_list() == ["NON", "DROP", "FRAME"]
}

proof fn begins_a_list(heading: [u8], title: [u8], mode: [u8], timebase: Timebase) {
  require writable.is_title(title), declares(mode, timebase)
  require heading == if title.is_empty() { "TITLE:".bytes } else { "TITLE: ".bytes + title }

  spec listing = Listing { timebase, declared: timebase, title }
  claim say([heading, mode], listing) and listing_in([heading, mode], timebase) == listing

  prove words.is_line(heading) and heading.trim() == heading and mode.trim() == mode
  prove format.kind_of(heading) == :title
  prove heading.strip_prefix("TITLE:") is some(rest) and rest.trim() == title
  prove every given: Timebase {
    format.listing_of([heading], given) == Listing { timebase: given, title }
  }

  prove [heading, mode][..1] == [heading]
}

spec fn numerals(channels: [Channel]) -> [[u8]] { channels.map(channel => signed_decimal(channel)) }

proof fn reads_channels(above: Listing, number: Int, channels: [Channel], line: [u8]) {
  require channels.size > 0, above.entries.size > 0
  require line == "AUD  ".bytes + numerals(channels).join("  ")
  claim words.is_line(line)
    and above.with_line(number, line) == above.with_channels(numerals(channels))
  claim above.with_channels(numerals(channels)) is not none

  words.joins_words(numerals(channels), "  ")
  words.adds_words("AUD", ["AUD"], "  ", numerals(channels).join("  "), numerals(channels))
}

spec fn transition_words(dissolve_frames: Int?) -> [[u8]] {
  if dissolve_frames is some(frames) { ["D", zero_padded(frames, 3)] } else { ["C"] }
}

spec fn row_words(
  number: Int,
  name: [u8],
  letters: [u8],
  dissolve_frames: Int?,
  timecodes: [[u8]],
) -> [[u8]] {
  [zero_padded(number, 3), name, letters] + transition_words(dissolve_frames) + timecodes
}

proof fn lays_out_row(
  number: Int,
  name: [u8],
  letters: [u8],
  dissolve_frames: Frame?,
  timecodes: [[u8]],
  transition: [u8],
  padding: [u8],
) {
  require 0 <= number <= Int.max_value(), words.is_word(name), words.is_word(letters)
  require timecodes.size == 4, every code in timecodes { timecode.looks_like_timecode(code) }
  require transition
    == if dissolve_frames is some(frames) {
      "D    ".bytes + zero_padded(frames, 3)
    } else {
      "C".bytes
    }

  require every byte in padding { byte == ' ' }

  spec digits = zero_padded(number, 3)
  spec line = digits
    + "  ".bytes
    + name
    + padding
    + " ".bytes
    + letters.pad_end(5, ' ')
    + " ".bytes
    + transition.pad_end(8, ' ')
    + " ".bytes
    + timecodes.join(" ")
  claim words.has_words(line, row_words(number, name, letters, dissolve_frames, timecodes))
  claim line[0] is '0'..='9'

  words.joins_words(timecodes, " ")
  if dissolve_frames is some(frames) {
    words.adds_words("D", ["D"], "    ", zero_padded(frames, 3), [zero_padded(frames, 3)])
  }

  after_name = padding + " ".bytes
  after_letters = repeated_byte(' ', 5 - letters.char_count()) + " ".bytes
  after_transition = repeated_byte(' ', 8 - transition.char_count()) + " ".bytes
  to_name = digits + "  ".bytes + name
  to_letters = to_name + after_name + letters
  to_transition = to_letters + after_letters + transition
  words.adds_words(digits, [digits], "  ", name, [name])
  words.adds_words(to_name, [digits, name], after_name, letters, [letters])
  words.adds_words(
    to_letters,
    [digits, name, letters],
    after_letters,
    transition,
    transition_words(dissolve_frames),
  )
  words.adds_words(
    to_transition,
    [digits, name, letters] + transition_words(dissolve_frames),
    after_transition,
    timecodes.join(" "),
    timecodes,
  )
}

spec fn entry_for(
  line: Int,
  event: Event,
  letters: [u8],
  source: Source,
  dissolve_frames: Int?,
  length: Int,
) -> Entry {
  Entry {
    line,
    number: event.number,
    letters,
    dissolve_frames,
    source_name: source.name,
    source_timebase: source.timebase,
    source_in: source.frame,
    source_code: source.timecode(),
    source_out: assignment.frame_ahead(source, length),
    record_in: event.start,
    record_out: event.start + length,
  }
}

spec fn spells(code: [u8], frame: Int, timebase: Timebase) -> Bool {
  timecode.frame_named(code, timebase) == frame and code.has(';') == timebase.is_drop_frame()
}

proof fn reads_row(above: Listing, entry: Entry, line: [u8], timecodes: [[u8]]) {
  require above.declared == entry.source_timebase, entry.source_timebase.rate == above.timebase.rate
  require 0 <= entry.number <= Int.max_value(),
    tracks.are_letters(entry.letters),
    entry.record_in <= entry.record_out
  require 0 <= (entry.dissolve_frames else 0) <= Int.max_value(),
    entry.channels.is_empty(),
    entry.speed is none,
    entry.comments.is_empty()
  require timecodes.size == 4, timecode.code_in(timecodes[0]) == entry.source_code
  require spells(timecodes[0], entry.source_in, entry.source_timebase),
    spells(timecodes[1], entry.source_out, entry.source_timebase)
  require spells(timecodes[2], entry.record_in, above.timebase),
    spells(timecodes[3], entry.record_out, above.timebase)
  require words.has_words(
    line,
    row_words(entry.number, entry.source_name, entry.letters, entry.dissolve_frames, timecodes),
  )
  require line[0] is '0'..='9'
  claim above.with_line(entry.line, line) == Listing { ..above, entries: above.entries + [entry] }

  number_reads_back(entry.number, 3)
  number_reads_back(entry.dissolve_frames else 0, 3)
  row = line.word_list()
  prove row[0] == zero_padded(entry.number, 3) and row[0][0] is '0'..='9'
  prove format.kind_of(line) == :event
  prove row[row.size - 4..] == timecodes
  prove above.with_event(entry.line, row) == Listing { ..above, entries: above.entries + [entry] }
}

proof fn lays_out_speed(name: [u8], padding: [u8], speed: [u8], code: [u8]) {
  require words.is_word(name), words.is_word(speed), timecode.looks_like_timecode(code)
  require every byte in padding { byte == ' ' }

  spec to_name = "M2".bytes + "   ".bytes + name
  spec to_speed = to_name + (padding + " ".bytes) + speed
  claim words.has_words(to_speed + "          ".bytes + code, ["M2", name, speed, code])

  words.adds_words(to_name, ["M2", name], padding + " ".bytes, speed, [speed])
  words.adds_words(to_speed, ["M2", name, speed], "          ", code, [code])
}

// The entries once the source's M2 line has been read.
spec fn with_speed_of(entries: [Entry], source: Source) -> [Entry]? {
  format.with_speed(entries, source.name, source.speed, source.timecode())
}

proof fn reads_speed(
  above: Listing,
  number: Int,
  source: Source,
  line: [u8],
  speed: [u8],
  code: [u8],
) {
  require words.has_words(line, ["M2", source.name, speed, code]), line[0] == 'M'
  require speeds.speed_named(speed) == source.speed, timecode.code_in(code) == source.timecode()
  claim if with_speed_of(above.entries, source) is some(entries) {
    above.with_line(number, line) == Listing { ..above, entries }
  }
}

// The entries give just these events, and the last entry is the last event's.
spec fn stand_for(entries: [Entry], events: [Event]) -> Bool {
  (every at in 0..entries.size { format.is_sound(entries, at) })
    and format.give_events(entries, format.event_positions(entries, entries.size), events)
    and if events.last() is some(event) {
      entries.last() is some(entry)
        and is_main_line(entry, event, event.comments)
        and entry.playing_speed() == event.source.speed
        and format.own_comments(entries, entries.size - 1) == event.comments
    } else {
      entries.is_empty()
    }
}

spec fn follows_straight_on(previous: Event, event: Event) -> Bool {
  previous.tracks == event.tracks
    and previous.end == event.start
    and event.dissolve is some(mix)
    and assignment.is_ahead(mix.outgoing, previous.source, previous.end - previous.start)
    and assignment.playing_names(previous).is_empty()
      == naming.from_names(event.comments).is_empty()
}

spec fn has_tracks(entry: Entry, event: Event) -> Bool {
  every track: Track { entry.is_on(track) == event.tracks.has(track) }
}

spec fn has_timecodes(entry: Entry, source: Source) -> Bool {
  entry.fits(source.name, source.timecode())
    and entry.source_timebase == source.timebase
    and entry.source_in == source.frame
    and entry.source_out == assignment.frame_ahead(source, entry.record_out - entry.record_in)
}

spec fn is_main_line(entry: Entry, event: Event, comments: [[u8]]) -> Bool {
  entry.number == event.number
    and has_tracks(entry, event)
    and entry.record_in == event.start
    and entry.record_out == event.end
    and has_timecodes(entry, event.source)
    and entry.dissolve_frames == event.dissolve?.frames
    and entry.comments == comments
}

spec fn is_lead_line(entry: Entry, event: Event) -> Bool {
  entry.is_empty_cut()
    and has_tracks(entry, event)
    and entry.record_out == event.start
    and event.dissolve is some(mix)
    and has_timecodes(entry, mix.outgoing)
    and entry.comments.is_empty()
}

// The event's one or two entries have been added, and the earlier ones are as they were.
spec fn are_added(
  before: [Entry],
  after: [Entry],
  event: Event,
  carries_on: Bool,
  comments: [[u8]],
) -> Bool {
  needs_lead = event.dissolve is not none and not carries_on
  after.size == before.size + (if needs_lead { 2 } else { 1 })
    and after[..before.size] == before
    and is_main_line(after[after.size - 1], event, comments)
    and if needs_lead { is_lead_line(after[before.size], event) }
}

spec fn have_no_speeds(entries: [Entry], from: Int) -> Bool {
  every at in 0..entries.size {
    if at >= from { entries[at].speed is none }
  }
}

// The event's one or two entries, which are the last, play at its speeds.
spec fn have_speeds(entries: [Entry], event: Event, carries_on: Bool) -> Bool {
  entries.last() is some(entry)
    and entry.playing_speed() == event.source.speed
    and if event.dissolve is some(mix) and not carries_on {
      entries.size > 1 and entries[entries.size - 2].playing_speed() == mix.outgoing.speed
    }
}

// A line that has no M2 line is at normal speed, so its source out is the one that a reader
// expects.
proof fn needs_no_excuse(entry: Entry, source: Source) {
  require has_timecodes(entry, source),
    entry.playing_speed() == source.speed,
    entry.record_in <= entry.record_out
  claim entry.speed is not none or entry.has_one_length()
}

proof fn stand_for_one_more(
  before: [Entry],
  written: [Event],
  after: [Entry],
  event: Event,
  carries_on: Bool,
) {
  require stand_for(before, written), are_added(before, after, event, carries_on, event.comments)
  require have_speeds(after, event, carries_on)
  require not event.tracks.is_empty(), tracks.is_in_order(event.tracks)
  require if carries_on {
    written.last() is some(previous) and follows_straight_on(previous, event)
  }

  claim stand_for(after, written + [event])

  last = after.size - 1
  above = format.entry_above(after, last)
  needs_no_excuse(after[last], event.source)
  if event.dissolve is some(mix) and not carries_on {
    needs_no_excuse(after[last - 1], mix.outgoing)
    speeds.starts_in_place(mix.outgoing.frame, mix.outgoing.timebase, mix.outgoing.speed)
  }

  prove after[last].is_on(event.tracks[0])
  prove after[last].can_follow(above)
  prove after[last].gives(above, event)
  prove every at in 0..before.size {
    after[at] == before[at] and format.entry_above(after, at) == format.entry_above(before, at)
  }

  prove every at in 0..before.size { format.is_lead(after, at) == format.is_lead(before, at) }
  prove format.event_positions(after, before.size) == format.event_positions(before, before.size)
  prove format.event_positions(after, after.size)
    == format.event_positions(after, before.size) + [last]

  // The new lines and the old ones give each other no names.
  prove format.own_comments(after, last) == event.comments
  prove format.shares_clip(after, last) == carries_on
  needs_no_copies(after, last)
  prove format.event_comments(after, last) == event.comments
  prove if format.shares_clip(after, before.size) { carries_on }
  prove every at in 0..before.size {
    format.event_comments(after, at) == format.event_comments(before, at)
  }
}

spec fn copies_no_names(entries: [Entry], at: Int) -> Bool {
  if format.shares_clip(entries, at) {
    format.own_names(entries, at - 1).is_empty()
      == naming.from_names(format.own_comments(entries, at)).is_empty()
  }
}

proof fn needs_no_copies(entries: [Entry], at: Int) {
  require copies_no_names(entries, at)
  claim format.copied_down(entries, at).is_empty() and format.copied_up(entries, at - 1).is_empty()
}
