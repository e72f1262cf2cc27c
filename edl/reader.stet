// Reads the text of a CMX 3600 list.

import ./format { Entry, Listing }
import ./labels { Label }
import ./line_kinds
import ./list { Dissolve, EditList, Event, Source }
import ./problem { BadList, Reason }
import ./speeds { Speed }
import ./timecode { Frame, Timebase, Timecode }
import ./tracks { Track }
import ./writable

// One numbered line, with what the lines after it have added.
type Row {
  line: Int,
  number: Int,
  tracks: List<Track>,
  start: Frame,
  end: Frame,
  source: Source,
  // Whether its source timecodes span as many frames as its record timecodes.
  has_one_length: Bool,
  has_speed_line: Bool = false,
  transition: Transition,
  comments: List<List<u8>> = [],
} where start <= end
  // Each AUD line goes through the tracks, so repeats mustn't pile up in them.
  claim every track: Track { @tracks.count(other => other == track) <= 1 }

type Transition = cut | dissolve(Int)

// The claims below tie each step of the reader to what format.stet says that a line means.
spec fn Row.is_read_from(self, entry: Entry) -> Bool {
  opaque

  @line == entry.line
    and @number == entry.number
    and (every track: Track { @tracks.has(track) == entry.is_on(track) })
    and @start == entry.record_in
    and @end == entry.record_out
    and entry.has_source_at(@source, entry.source_in)
    and @source.timecode() == entry.source_code
    and @has_speed_line == (entry.speed is not none)
    and @has_one_length == entry.has_one_length()
    and @comments == entry.comments
    and match @transition {
      :cut => entry.dissolve_frames is none
      :dissolve(frames) => frames >= 0 and entry.dissolve_frames == frames
    }
}

spec fn are_read_from(rows: [Row], entries: [Entry]) -> Bool {
  rows.size == entries.size and every at in 0..rows.size { rows[at].is_read_from(entries[at]) }
}

type Reader {
  record_timebase: Timebase,
  // What the latest FCM line said.
  declared: Timebase? = none,
  title: List<u8>? = none,
  comments: List<List<u8>> = [],
  rows: List<Row> = [],
}
  claim every row in @rows { row.end < @record_timebase.frames_per_day() }

spec fn Reader.holds(self, listing: Listing) -> Bool {
  @record_timebase == listing.timebase
    and @declared == listing.declared
    and @title == listing.title
    and @comments == listing.comments
    and are_read_from(@rows, listing.entries)
}

pub fn parse(text: [u8], timebase: Timebase) -> EditList fails BadList {
  claim succeeds == format.is_edit_list(text, timebase)
  claim if succeeds { format.describes(text, timebase, result) }
  claim if fails bad { format.is_at_fault(text, timebase, bad.line) }

  var reader = Reader { record_timebase: timebase }
  plain = line_kinds.with_plain_line_ends(text)
  lines = plain.split('\n').list()
  prove lines == format.lines_of(text)
  for index, line in lines {
    invariant format.listing_of(lines[..index], timebase) is some(listing) and reader.holds(listing)

    reader.read_line(index + 1, line_kinds.without_margins(line)) catch reason {
      proof format.stays_refused(lines, index + 1, timebase)
      fail BadList { line: index + 1, reason }
    }
  }

  if reader.title is none and reader.declared is none and reader.rows.is_empty() {
    fail BadList { line: 1, reason: :not_an_edit_list }
  }

  spec listing = format.listing_of(lines, timebase) else Listing { timebase }
  events = to_events(reader.rows, reader.record_timebase, proof_only(listing.entries))
  proof writable.what_is_read(text, timebase, listing, events)

  // allow(slow-guard): it's one more pass over events that were just built.
  EditList.new(reader.title else [], reader.record_timebase, reader.comments, events)
}

fn Reader.read_line(edit self, line_number: Int, line: [u8]) fails Reason {
  claim every listing: Listing {
    if (old self).holds(listing) {
      if listing.with_line(line_number, line) is some(next) {
        succeeds and @holds(next)
      } else {
        fails
      }
    }
  }

  if line.has(0) { fail :not_text }

  words = line.words().list()
  match line_kinds.kind_of(line, words) {
    :blank => {}
    :title(title) => @read_title(title.trim())
    :frame_mode(mode) => @read_frame_mode(mode)
    :channels => @read_audio_channels(words[1..])
    :speed => @read_speed_line(words)
    :event => @read_row(line_number, words)
    :comment if not @rows.is_empty() => @rows[@rows.size - 1].comments.push(copy line)
    :comment | :table_line => @comments.push(copy line)
    :split_edit => fail :unsupported_effect
    :damaged_keyword(keyword) => fail :damaged_keyword(keyword)
    :hidden_event => fail :hidden_event
  }
}

fn Reader.read_title(edit self, title: [u8]) fails Reason {
  if @title is not none { fail :second_title }
  if line_kinds.ends_like_an_event(title.words().list()) { fail :hidden_event }
  @title = copy title
}

fn Reader.read_frame_mode(edit self, mode: [u8]) fails Reason {
  claim every listing: Listing {
    if (old self).holds(listing) {
      if listing.with_frame_mode(mode) is some(next) { succeeds and @holds(next) } else { fails }
    }
  }

  timebase = match mode.replace("-", " ").words().list() {
    ["DROP", "FRAME"] => as_drop_frame(@record_timebase)
    ["NON", "DROP", "FRAME"] => @record_timebase.non_drop()
    else => fail :bad_frame_mode
  }

  // The first one is about the episode too, and later ones only about the sources that follow.
  if @declared is none and @rows.is_empty() { @record_timebase = timebase }
  @declared = timebase
}

fn as_drop_frame(timebase: Timebase) -> Timebase fails Reason {
  timebase.drop_frame() else fail :no_drop_frame_at_this_rate
}

fn Reader.read_audio_channels(edit self, channels: [[u8]]) fails Reason {
  claim every listing: Listing {
    if (old self).holds(listing) {
      if listing.with_channels(channels) is some(next) { succeeds and @holds(next) } else { fails }
    }
  }

  if channels.any(tracks.is_too_high) { fail :channel_too_high }
  if @rows.is_empty() or channels.any(digits => tracks.parse_channel(digits) is none) {
    fail :bad_tracks
  }

  // One AUD line may serve both lines of a dissolve.
  last = @rows.size - 1
  if last > 0 and is_one_event(@rows[last - 1], @rows[last]) {
    @rows[last - 1].add_channels(channels)
  }

  @rows[last].add_channels(channels)
}

fn Row.add_channels(edit self, channels: [[u8]]) {
  claim @end == old @end
  claim every entry: Entry {
    if (old self).is_read_from(entry) { @is_read_from(entry.with_channels(channels)) }
  }

  added = channels.filter_map(tracks.parse_channel)
  for at, channel in added {
    invariant every track: Track {
      @tracks.has(track) == ((old @tracks).has(track) or added[..at].has(track))
    }

    @tracks.push_unique(channel)
  }
}

fn is_one_event(first: Row, second: Row) -> Bool {
  first.number == second.number and leads_into(first, second)
}

fn Reader.read_speed_line(edit self, words: [[u8]]) fails Reason {
  claim every listing: Listing {
    if (old self).holds(listing) {
      if listing.with_speed_line(words) is some(next) { succeeds and @holds(next) } else { fails }
    }
  }

  [_, name, digits, source_in] = words else fail :bad_speed_change
  speed = speeds.parse(digits) else fail :bad_speed_change
  code = Timecode.from_text(source_in) else fail :bad_speed_change
  if @rows.is_empty() { fail :speed_fits_no_line }

  last = @rows.size - 1
  fits_last = @rows[last].source.fits(name, code)
  fits_before =
    last > 0 and @rows[last].transition is :dissolve(_) and @rows[last - 1].source.fits(name, code)
  if fits_last and not @rows[last].has_speed_line {
    @rows[last].set_speed(speed)
  } else if not fits_before or @rows[last - 1].has_speed_line {
    fail if fits_last or fits_before { :too_many_speeds } else { :speed_fits_no_line }
  } else if fits_last {
    // This is the second of two that fit both lines, so the first wasn't the dissolve's after all.
    @rows[last - 1].set_speed(@rows[last].source.speed)
    @rows[last].set_speed(speed)
  } else {
    @rows[last - 1].set_speed(speed)
  }
}

fn Row.set_speed(edit self, speed: Speed) {
  claim @end == old @end
  claim every entry: Entry {
    if (old self).is_read_from(entry) { @is_read_from(Entry { ..entry, speed }) }
  }

  @source.speed = speed
  @has_speed_line = true
}

fn Reader.read_row(edit self, line: Int, words: [[u8]]) fails Reason {
  claim every listing: Listing {
    if (old self).holds(listing) {
      if listing.with_event(line, words) is some(next) { succeeds and @holds(next) } else { fails }
    }
  }

  if words.size < 8 { fail :bad_event }
  [digits, name, letters] = words[..3] else fail :bad_event
  [source_in, source_out, record_in, record_out] = words[words.size - 4..] else fail :bad_event
  transition = read_transition(words[3..words.size - 4])

  is_record_marked = [record_in, record_out].any(timecode.is_marked_drop_frame)
  if is_record_marked and @rows.is_empty() { @record_timebase = as_drop_frame(@record_timebase) }
  start = read_timecode(record_in, @record_timebase)
  end = read_timecode(record_out, @record_timebase)
  if end < start { fail :no_frames }

  is_source_marked = [source_in, source_out].any(timecode.is_marked_drop_frame)
  timebase = @source_timebase(is_source_marked, is_record_marked)
  source = Source {
    name: copy name,
    timebase,
    frame: read_timecode(source_in, timebase),
    speed: speeds.normal(timebase),
  }

  proof speeds.normal_keeps_step(source.frame, timebase, end - start)
  has_one_length = source.frame_after(end - start) == read_timecode(source_out, timebase)

  @rows.push(Row {
    line,
    number: digits.parse_digits(10) else fail :bad_event,
    tracks: read_letters(letters),
    start,
    end,
    source,
    has_one_length,
    transition,
  })
}

fn Reader.source_timebase(self, is_source_marked: Bool, is_record_marked: Bool) -> Timebase
    fails Reason {
  if is_source_marked { return as_drop_frame(@record_timebase) }

  // A program that marks the record timecodes would have marked a drop-frame source too.
  if is_record_marked { return @record_timebase.non_drop() }
  @declared else @record_timebase
}

fn read_letters(letters: [u8]) -> List<Track> fails Reason {
  tracks.parse_letters(letters) else {
    fail if tracks.letters_go_too_high(letters) { :channel_too_high } else { :bad_tracks }
  }
}

fn read_transition(words: [[u8]]) -> Transition fails Reason {
  match words {
    ["C"] => :cut
    ["D", frames] => :dissolve(frames.parse_digits(10) else fail :bad_event)
    [kind, ..] if kind.starts_with("W") or kind.starts_with("K") => fail :unsupported_effect
    else => fail :bad_event
  }
}

fn read_timecode(text: [u8], timebase: Timebase) -> Frame fails Reason {
  timecode.parse(text, timebase) catch problem { fail :bad_timecode(problem) }
}

// A dissolve takes its outgoing source from the line before it.
fn leads_into(lead: Row, row: Row) -> Bool {
  claim every before: Entry {
    every entry: Entry {
      if lead.is_read_from(before) and row.is_read_from(entry) {
        result == entry.dissolves_from(before)
      }
    }
  }

  row.transition is :dissolve(_)
    and lead.end == row.start
    and tracks.are_same(lead.tracks, row.tracks)
}

// Most dissolves follow a cut with no frames, which is only there to name the outgoing source.
fn Row.is_only_a_lead(self) -> Bool { @transition == :cut and @start == @end }

fn to_events(rows: [Row], timebase: Timebase, entries: ProofOnly<List<Entry>>) -> List<Event>
    fails BadList {
  proved require are_read_from(rows, entries)
  proved require every row in rows { row.end < timebase.frames_per_day() }
  claim if succeeds {
    every event in result { event.end < timebase.frames_per_day() }
  }

  claim succeeds == every at in 0..entries.size { format.is_sound(entries, at) }
  claim if succeeds {
    format.give_events(entries, format.event_positions(entries, entries.size), result)
  }

  claim if fails bad { format.has_unsound_entry(entries, bad.line) }

  // Editing programs disagree about the source out of a line that has an M2 line.
  if rows.first_where(row => not (row.has_one_length or row.has_speed_line)) is some(row) {
    fail BadList { line: row.line, reason: :lengths_differ }
  }

  var events = List<Event>()
  for at, row in rows {
    invariant every done in 0..at { format.is_sound(entries, done) }
    invariant format.give_events(entries, format.event_positions(entries, at), events)

    // Anywhere else, such a cut is refused, since it means that a dissolve's line has been lost.
    if row.is_only_a_lead() and rows.get(at + 1)?.transition is some(:dissolve(_)) { continue }
    events.push(row.to_event(rows.get(at - 1), event_comments(rows, at, entries)) catch reason {
      fail BadList { line: row.line, reason }
    })
  }

  events
}

// Returns a line's comments, with the names that it lacks for a clip that it shares.
fn event_comments(rows: [Row], at: Size, entries: ProofOnly<List<Entry>>) -> List<List<u8>> {
  proved require at < rows.size, are_read_from(rows, entries)
  claim result == format.event_comments(entries, at)

  own = own_comments(rows, at)
  label = rows[at].playing_label()
  from_above = if shares_clip(rows, at) and not labels.has_name(own, :from) {
    labels.copy_names(own_comments(rows, at - 1), rows[at - 1].playing_label(), :from)
  } else {
    []
  }

  from_below = if shares_clip(rows, at + 1) and not labels.has_name(own, label) {
    labels.copy_names(rows[at + 1].comments, :from, label)
  } else {
    []
  }

  comments = from_above + own + from_below
  if rows[at].transition == :dissolve(0) { labels.for_cut(comments) } else { comments }
}

// A dissolve's comments may stand under either of its two lines.
fn own_comments(rows: [Row], at: Size) -> List<List<u8>> {
  proved require at < rows.size

  has_lead = at > 0 and rows[at - 1].is_only_a_lead() and rows[at].transition is :dissolve(_)
  if has_lead { rows[at - 1].comments + rows[at].comments } else { rows[at].comments }
}

// Whether the line fades out the clip that the line above plays. A cut of no frames plays none, and
// brings in a source of its own.
fn shares_clip(rows: [Row], at: Int) -> Bool {
  0 < at < rows.size
    and rows[at].transition is :dissolve(_)
    and rows[at - 1].start < rows[at - 1].end
}

fn Row.playing_label(self) -> Label { labels.for_playing(@transition is :cut) }

spec fn is_above(row: read Row?, entry: Entry?) -> Bool {
  if row is some(lead) {
    entry is some(before) and lead.is_read_from(before)
  } else {
    entry is none
  }
}

fn Row.to_event(self, previous: read Row?, take comments: List<List<u8>>) -> Event fails Reason {
  claim if succeeds { result.comments == comments }
  claim every entry: Entry {
    every above: Entry? {
      if @is_read_from(entry) and is_above(previous, above) {
        if entry.can_follow(above) { succeeds and entry.gives(above, result) } else { fails }
      }
    }
  }

  if @tracks.is_empty() { fail :bad_tracks }
  if @end == @start { fail :no_frames }

  var event = Event {
    number: @number,
    tracks: tracks.in_order(@tracks),
    start: @start,
    end: @end,
    source: @source,
    dissolve: none,
    comments,
  }

  :dissolve(frames) = @transition else return event

  lead = previous else fail :dissolve_from_nothing
  if not leads_into(lead, self) { fail :dissolve_from_nothing }
  if frames > event.length() { fail :dissolve_too_long }
  if frames > 0 {
    event.dissolve = Dissolve { outgoing: lead.source.after(lead.end - lead.start), frames }
  }

  event
}
