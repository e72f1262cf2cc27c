// Says what a list's text means, for the claims about the reader. None of it is built.

part proofs/format

import ./assignment { playing_names }
import ./list { EditList, Event, Source }
import ./naming { copied_comments, cut_comments, from_names, to_names }
import ./speeds
import ./timecode { Timebase, Timecode, code_in, frame_named, timecodes_in }
import ./tracks { Track, are_letters, channel_names, is_channel, letters_name }

// A text may end with DOS's mark for the end of a file.
pub spec fn lines_of(text: [u8]) -> [[u8]] {
  body = text.strip_suffix("\u{1a}") else text
  body.replace("\r\n", "\n").replace("\r", "\n").parts('\n')
}

// Any line may begin with that mark or a byte order mark. They mean no more than its blanks do.
pub spec fn content_of(line: [u8]) -> [u8] {
  decreases line.size

  if after_mark(line.trim()) is some(rest) { content_of(rest) } else { line.trim() }
}

pub spec fn after_mark(text: [u8]) -> [u8]? {
  text.strip_prefix("\u{feff}") else text.strip_prefix("\u{1a}")
}

pub type Kind = blank | title | frame_mode | channels | speed | effect | event | comment | damaged

pub spec fn kind_of(line: [u8]) -> Kind {
  first = line.word_list().first() else return :blank
  if line.starts_with("TITLE:") { return :title }
  if line.starts_with("FCM:") { return :frame_mode }
  if first == "AUD" { return :channels }
  if first == "M2" { return :speed }
  if line.starts_with("SPLIT:") { return :effect }

  is_numbered = every byte in first { byte is '0'..='9' }
  if not first.starts_with("*") and (is_numbered or timecodes_in(line) >= 4) { return :event }
  if begins_like_a_keyword(line) or hides_event(line) { :damaged } else { :comment }
}

// The source table gives the full name of each source.
pub spec fn is_table_line(line: [u8]) -> Bool { line.starts_with(">>> SOURCE") }

pub spec fn begins_like_a_keyword(line: [u8]) -> Bool {
  line.starts_with_no_case_ascii("FCM")
    or line.starts_with_no_case_ascii("M2")
    or line.starts_with_no_case_ascii("SPLIT:")
    or (line.starts_with_no_case_ascii("AUD")
      and every byte in line[3..] { byte is not 'A'..='Z' | 'a'..='z' })
}

pub spec fn hides_event(comment: [u8]) -> Bool {
  end_in_timecodes(comment.word_list()) and not is_commented_out(comment)
}

// The last four words are timecodes, as an event's are.
pub spec fn end_in_timecodes(words: [[u8]]) -> Bool {
  words.size >= 4 and every word in words[words.size - 4..] { timecode.looks_like_timecode(word) }
}

// The first word after the asterisks is a number.
pub spec fn is_commented_out(comment: [u8]) -> Bool {
  comment.trim_start_chars(ascii_set("*")).word_list().first() is some(first)
    and every byte in first { byte is '0'..='9' }
}

// An event's line, with the channels, speed and comments that the lines under it add.
pub spec data Entry {
  line: Int,
  number: Int,
  letters: [u8],
  // A cut has none.
  dissolve_frames: Int?,
  source_name: [u8],
  source_timebase: Timebase,
  source_in: Int,
  // The four numbers that the source in is written with.
  source_code: Timecode,
  source_out: Int,
  record_in: Int,
  record_out: Int,
  channels: List<[u8]> = [],
  // A line without an M2 line has none.
  speed: Int? = none,
  comments: List<[u8]> = [],
}

pub spec fn Entry.is_on(self, track: Track) -> Bool {
  letters_name(@letters, track) or @channels.any(digits => channel_names(digits, track))
}

pub spec fn Entry.with_channels(self, channels: [[u8]]) -> Entry {
  Entry { ..self, channels: @channels + channels }
}

pub spec fn Entry.dissolves_from(self, before: Entry) -> Bool {
  opaque

  @dissolve_frames is not none
    and @record_in == before.record_out
    and every track: Track { @is_on(track) == before.is_on(track) }
}

// What some lines say, from the top of a list.
pub spec data Listing {
  timebase: Timebase,
  // What the latest FCM line said.
  declared: Timebase? = none,
  title: [u8]? = none,
  comments: List<[u8]> = [],
  entries: List<Entry> = [],
}

// This and the methods that it calls return none if a line has to be refused.
pub spec fn listing_of(lines: [[u8]], given: Timebase) -> Listing? {
  last = lines.last() else return Listing { timebase: given }
  above = try listing_of(lines[..lines.size - 1], given)
  above.with_line(lines.size, content_of(last))
}

pub spec fn Listing.with_line(self, number: Int, line: [u8]) -> Listing? {
  opaque

  if line.has(0) { return none }
  match kind_of(line) {
    :blank => self
    :title => @with_title(try line.strip_prefix("TITLE:"))
    :frame_mode => @with_frame_mode(try line.strip_prefix("FCM:"))
    :channels => @with_channels(line.word_list()[1..])
    :speed => @with_speed_line(line.word_list())
    :effect | :damaged => none
    :event => @with_event(number, line.word_list())
    :comment => @with_comment(line)
  }
}

pub spec fn Listing.with_title(self, title: [u8]) -> Listing? {
  if @title is not none or end_in_timecodes(title.trim().word_list()) { return none }
  Listing { ..self, title: title.trim() }
}

pub spec fn Listing.with_frame_mode(self, mode: [u8]) -> Listing? {
  words = mode.replace("-", " ").word_list()
  declared = match words {
    ["DROP", "FRAME"] => try @timebase.drop_frame()
    ["NON", "DROP", "FRAME"] => @timebase.non_drop()
    else => return none
  }

  is_first = @declared is none and @entries.is_empty()
  Listing { ..self, declared, timebase: if is_first { declared } else { @timebase } }
}

// The channels are for the entry above, and for the one before that if they're one event.
pub spec fn Listing.with_channels(self, channels: [[u8]]) -> Listing? {
  if @entries.is_empty() or not channels.all(is_channel) { return none }

  var entries = @entries
  last = entries.size - 1
  if last > 0 and are_one_event(entries[last - 1], entries[last]) {
    entries[last - 1] = entries[last - 1].with_channels(channels)
  }

  entries[last] = entries[last].with_channels(channels)
  Listing { ..self, entries }
}

pub spec fn are_one_event(first: Entry, second: Entry) -> Bool {
  first.number == second.number and second.dissolves_from(first)
}

// M2  TAPE  012.5  source-in
pub spec fn Listing.with_speed_line(self, words: [[u8]]) -> Listing? {
  if words.size != 4 { return none }

  entries =
    try with_speed(@entries, words[1], try speeds.speed_named(words[2]), try code_in(words[3]))
  Listing { ..self, entries }
}

// The speed is for the entry above, or under a dissolve, perhaps for the one before that. If it
// fits both, a lone one is the dissolve's, and of two, the first is the earlier entry's.
pub spec fn with_speed(entries: [Entry], name: [u8], speed: Int, code: Timecode) -> [Entry]? {
  last = entries.size - 1
  above = try entries.last()
  if above.fits(name, code) and above.speed is none { return set_speed(entries, last, speed) }
  if last == 0 or above.dissolve_frames is none { return none }

  before = entries[last - 1]
  if not before.fits(name, code) or before.speed is not none { return none }
  if above.fits(name, code) {
    set_speed(set_speed(entries, last - 1, above.speed), last, speed)
  } else {
    set_speed(entries, last - 1, speed)
  }
}

pub spec fn Entry.fits(self, name: [u8], code: Timecode) -> Bool {
  @source_name == name and @source_code == code
}

pub spec fn set_speed(entries: [Entry], at: Int, speed: Int?) -> [Entry] {
  require 0 <= at < entries.size

  entries.with_item_at(at, Entry { ..entries[at], speed })
}

pub spec fn Listing.with_comment(self, comment: [u8]) -> Listing {
  if @entries.is_empty() or is_table_line(comment) {
    return Listing { ..self, comments: @comments + [comment] }
  }

  var entries = @entries
  entries[entries.size - 1].comments += [comment]
  Listing { ..self, entries }
}

// 001  TAPE  V  C       source-in source-out record-in record-out
// 002  TAPE  V  D  030  source-in source-out record-in record-out
pub spec fn Listing.with_event(self, line: Int, words: [[u8]]) -> Listing? {
  is_cut = words.size == 8 and words[3] == "C"
  is_dissolve = words.size == 9 and words[3] == "D"
  if not (is_cut or is_dissolve) or not are_letters(words[2]) { return none }

  times = words[words.size - 4..]
  is_source_marked = times[0].has(';') or times[1].has(';')
  is_record_marked = times[2].has(';') or times[3].has(';')
  timebase = if is_record_marked and @entries.is_empty() {
    try @timebase.drop_frame()
  } else {
    @timebase
  }

  source_timebase = if is_source_marked {
    try timebase.drop_frame()
  } else if is_record_marked {
    timebase.non_drop()
  } else {
    @declared else timebase
  }

  entry = Entry {
    line,
    number: try words[0].parse_digits(10),
    letters: words[2],
    dissolve_frames: if is_cut { none } else { some(try words[4].parse_digits(10)) },
    source_name: words[1],
    source_timebase,
    source_in: try frame_named(times[0], source_timebase),
    source_code: try code_in(times[0]),
    source_out: try frame_named(times[1], source_timebase),
    record_in: try frame_named(times[2], timebase),
    record_out: try frame_named(times[3], timebase),
  }

  if entry.record_out < entry.record_in { return none }
  Listing { ..self, timebase, entries: @entries + [entry] }
}

// The source's timecodes may run through midnight.
pub spec fn Entry.has_one_length(self) -> Bool {
  @source_out == (@source_in + @record_out - @record_in) % @source_timebase.frames_per_day()
}

pub spec fn Entry.is_empty_cut(self) -> Bool {
  @dissolve_frames is none and @record_in == @record_out
}

// A cut of no frames before a dissolve only names the outgoing source. Every other entry is an
// event.
pub spec fn is_lead(entries: [Entry], at: Int) -> Bool {
  0 <= at < entries.size - 1
    and entries[at].is_empty_cut()
    and entries[at + 1].dissolve_frames is not none
}

pub spec fn Entry.can_follow(self, above: Entry?) -> Bool {
  length = @record_out - @record_in
  length > 0
    and (any track: Track { @is_on(track) })
    and if @dissolve_frames is some(frames) {
      frames <= length and above is some(before) and @dissolves_from(before)
    }
}

pub spec fn entry_above(entries: [Entry], at: Int) -> Entry? {
  if 0 < at <= entries.size { entries[at - 1] } else { none }
}

pub spec fn is_sound(entries: [Entry], at: Int) -> Bool {
  0 <= at < entries.size
    and (entries[at].speed is not none or entries[at].has_one_length())
    and (is_lead(entries, at) or entries[at].can_follow(entry_above(entries, at)))
}

pub spec fn Entry.gives(self, above: Entry?, event: Event) -> Bool {
  opaque

  event.number == @number
    and (every track: Track { event.tracks.has(track) == @is_on(track) })
    and tracks.is_in_order(event.tracks)
    and event.start == @record_in
    and event.end == @record_out
    and @has_source_at(event.source, @source_in)
    and @gives_transition(above, event)
}

pub spec fn Entry.has_source_at(self, source: Source, frame: Int) -> Bool {
  source.name == @source_name
    and source.timebase == @source_timebase
    and source.frame == frame
    and source.speed == @playing_speed()
}

pub spec fn Entry.playing_speed(self) -> Int { @speed else (10 * @source_timebase.rate) }

// The source out has no say in this.
pub spec fn Entry.next_frame(self) -> Int {
  speeds.frame_after(@source_in, @source_timebase, @playing_speed(), @record_out - @record_in)
}

// A dissolve fades out from where the line above left off, at that line's speed.
pub spec fn Entry.gives_transition(self, above: Entry?, event: Event) -> Bool {
  frames = @dissolve_frames else return event.dissolve is none
  before = above else return false
  if frames == 0 { return event.dissolve is none }

  event.dissolve is some(mix)
    and mix.frames == frames
    and before.has_source_at(mix.outgoing, before.next_frame())
}

// A dissolve's comments may be under either of its lines.
pub spec fn own_comments(entries: [Entry], at: Int) -> [[u8]] {
  if not 0 <= at < entries.size { return [] }
  (if is_lead(entries, at - 1) { entries[at - 1].comments } else { [] }) + entries[at].comments
}

// The entry is a dissolve from a line with frames, so it fades out the clip that that line plays.
pub spec fn shares_clip(entries: [Entry], at: Int) -> Bool {
  0 < at < entries.size
    and entries[at].dissolve_frames is not none
    and entries[at - 1].record_in != entries[at - 1].record_out
}

// What an entry's own comments call the clip that it plays.
pub spec fn own_names(entries: [Entry], at: Int) -> [[u8]] {
  is_cut = entries.get(at)?.dissolve_frames is none
  if is_cut { from_names(own_comments(entries, at)) } else { to_names(own_comments(entries, at)) }
}

pub spec fn playing_direction(entries: [Entry], at: Int) -> [u8] {
  if entries.get(at)?.dissolve_frames is none { "FROM " } else { "TO " }
}

// A line that doesn't name a clip that it shares gets the other line's comments that do.
pub spec fn shared_comments(entries: [Entry], at: Int) -> [[u8]] {
  copied_down(entries, at) + own_comments(entries, at) + copied_up(entries, at)
}

pub spec fn copied_down(entries: [Entry], at: Int) -> [[u8]] {
  if not (shares_clip(entries, at) and from_names(own_comments(entries, at)).is_empty()) {
    return []
  }

  copied_comments(own_comments(entries, at - 1), playing_direction(entries, at - 1), "FROM ")
}

pub spec fn copied_up(entries: [Entry], at: Int) -> [[u8]] {
  if not (shares_clip(entries, at + 1) and own_names(entries, at).is_empty()) { return [] }
  copied_comments(own_comments(entries, at + 1), "FROM ", playing_direction(entries, at))
}

// A dissolve of no frames has a cut's comments, once it has shared its names.
pub spec fn event_comments(entries: [Entry], at: Int) -> [[u8]] {
  comments = shared_comments(entries, at)
  if entries.get(at)?.dissolve_frames == 0 { cut_comments(comments) } else { comments }
}

// The positions of the entries that are events, among the first `count`.
pub spec fn event_positions(entries: [Entry], count: Int) -> [Int] {
  range_list(0, count).filter(at => not is_lead(entries, at))
}

pub spec fn give_events(entries: [Entry], positions: [Int], events: [Event]) -> Bool {
  events.size == positions.size and every index, at in positions {
    0 <= at < entries.size
      and entries[at].gives(entry_above(entries, at), events[index])
      and events[index].comments == event_comments(entries, at)
  }
}

pub spec fn Listing.is_blank(self) -> Bool {
  @title is none and @declared is none and @entries.is_empty()
}

pub spec fn is_edit_list(text: [u8], given: Timebase) -> Bool {
  listing_of(lines_of(text), given) is some(listing)
    and not listing.is_blank()
    and every at in 0..listing.entries.size { is_sound(listing.entries, at) }
}

pub spec fn describes(text: [u8], given: Timebase, list: EditList) -> Bool {
  listing_of(lines_of(text), given) is some(listing)
    and list.title == (listing.title else [])
    and list.timebase == listing.timebase
    and list.comments == listing.comments
    and give_events(
      listing.entries,
      event_positions(listing.entries, listing.entries.size),
      list.events,
    )
}

// The first line that can't be read is at fault. If all can be, it's one whose event isn't sound.
pub spec fn is_at_fault(text: [u8], given: Timebase, line: Int) -> Bool {
  lines = lines_of(text)
  match listing_of(lines, given) {
    none => 1 <= line <= lines.size
      and listing_of(lines[..line - 1], given) is not none
      and listing_of(lines[..line], given) is none
    some(listing) => if listing.is_blank() {
      line == 1
    } else {
      has_unsound_entry(listing.entries, line)
    }
  }
}

pub spec fn has_unsound_entry(entries: [Entry], line: Int) -> Bool {
  any at in 0..entries.size { entries[at].line == line and not is_sound(entries, at) }
}

// The record frames that an event's line fills, if it fills any. No other line has a say in this.
pub spec fn frames_filled(line: [u8], timebase: Timebase) -> (Int, Int)? {
  words = content_of(line).word_list()
  if kind_of(content_of(line)) != :event or words.size < 2 { return none }

  start = try frame_named(words[words.size - 2], timebase)
  end = try frame_named(words[words.size - 1], timebase)
  if start < end { (start, end) } else { none }
}

// The list has one event for each line that fills frames, in the same order.
pub spec fn has_every_line(text: [u8], list: EditList) -> Bool {
  list.events.map(event => (Int(event.start), Int(event.end)))
    == lines_of(text).filter_map(line => frames_filled(line, list.timebase))
}

// The list's own comments have the text's whole source table, in its order, and no event has any.
pub spec fn has_source_table(text: [u8], list: EditList) -> Bool {
  list.comments.filter(is_table_line) == lines_of(text).map(content_of).filter(is_table_line)
    and every event in list.events { not event.comments.any(is_table_line) }
}

// A line's own names for a clip stand. Without any, it has those of the line that shares the clip.
pub spec fn names_played(entries: [Entry], at: Int) -> [[u8]] {
  own = own_names(entries, at)
  if own.is_empty() and shares_clip(entries, at + 1) {
    from_names(own_comments(entries, at + 1))
  } else {
    own
  }
}

pub spec fn names_faded(entries: [Entry], at: Int) -> [[u8]] {
  own = from_names(own_comments(entries, at))
  if own.is_empty() and shares_clip(entries, at) { own_names(entries, at - 1) } else { own }
}

// A dissolve of no frames still has an outgoing clip, whose files aren't played.
pub spec fn files_played(entries: [Entry], at: Int) -> [[u8]] {
  comments = shared_comments(entries, at)
  is_cut = entries.get(at)?.dissolve_frames is none
  if is_cut { naming.source_files(comments) } else { naming.incoming_files(comments) }
}

pub spec fn has_names_and_files(entries: [Entry], at: Int, event: Event) -> Bool {
  playing_names(event) == names_played(entries, at)
    and assignment.playing_files(event) == files_played(entries, at)
    and if event.dissolve is not none { from_names(event.comments) == names_faded(entries, at) }
}

// Each event has just the names and files that the text gives the clips that it plays and fades
// out.
pub spec fn has_every_name_and_file(text: [u8], given: Timebase, list: EditList) -> Bool {
  entries = listing_of(lines_of(text), given)?.entries else return false
  positions = event_positions(entries, entries.size)
  list.events.size == positions.size
    and every index, at in positions { has_names_and_files(entries, at, list.events[index]) }
}
