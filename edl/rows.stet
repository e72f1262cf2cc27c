// Collects a list's lines, one at a time, into its heading and a row for each event line.

import ./format { Entry, Listing }
import ./line_kinds
import ./list { Source }
import ./problem { Reason }
import ./speeds { Speed }
import ./timecode { Frame, Timebase, Timecode }
import ./tracks { Track }

// One numbered line, with what the lines after it have added.
pub type Row {
  pub readonly line: Int,
  pub readonly number: Int,
  pub readonly tracks: List<Track>,
  pub readonly start: Frame,
  pub readonly end: Frame,
  pub readonly source: Source,
  // Whether its source timecodes span as many frames as its record timecodes.
  pub readonly has_one_length: Bool,
  pub readonly has_speed_line: Bool = false,
  pub readonly transition: Transition,
  pub readonly comments: List<List<u8>> = [],
} where start <= end
  // Each AUD line goes through the tracks, so repeats mustn't pile up in them.
  claim every track: Track { @tracks.count(other => other == track) <= 1 }

pub type Transition = cut | dissolve(Int)

// The claims below tie each step of the reader to what format.stet says that a line means.
pub spec fn Row.is_read_from(self, entry: Entry) -> Bool {
  opaque

  @line == entry.line
    and @number == entry.number
    and (every track: Track { @tracks.has(track) == entry.is_on(track) })
    and @start == entry.record_in
    and @end == entry.record_out
    and entry.has_source_at(@source, entry.source_in)
    and @source.timecode() == entry.source_code
    and @has_speed_line == (entry.speed is not none)
    and @has_one_length == entry.has_one_length()
    and @comments == entry.comments
    and match @transition {
      :cut => entry.dissolve_frames is none
      :dissolve(frames) => frames >= 0 and entry.dissolve_frames == frames
    }
}

pub spec fn are_read_from(rows: [Row], entries: [Entry]) -> Bool {
  rows.size == entries.size and every at in 0..rows.size { rows[at].is_read_from(entries[at]) }
}

// What the lines so far have said.
pub type Reader {
  pub readonly record_timebase: Timebase,
  // What the latest FCM line said.
  pub readonly declared: Timebase? = none,
  pub readonly title: List<u8>? = none,
  pub readonly comments: List<List<u8>> = [],
  pub readonly rows: List<Row> = [],
}
  claim every row in @rows { row.end < @record_timebase.frames_per_day() }

pub spec fn Reader.holds(self, listing: Listing) -> Bool {
  @record_timebase == listing.timebase
    and @declared == listing.declared
    and @title == listing.title
    and @comments == listing.comments
    and are_read_from(@rows, listing.entries)
}

pub fn Reader.new(timebase: Timebase) -> Reader { Reader { record_timebase: timebase } }

pub fn Reader.read_line(edit self, line_number: Int, line: [u8]) fails Reason {
  claim every listing: Listing {
    if (old self).holds(listing) {
      if listing.with_line(line_number, line) is some(next) {
        succeeds and @holds(next)
      } else {
        fails
      }
    }
  }

  if line.has(0) { fail :not_text }

  words = line.words().list()
  match line_kinds.kind_of(line, words) {
    :blank => {}
    :title(title) => @read_title(title.trim())
    :frame_mode(mode) => @read_frame_mode(mode)
    :channels => @read_audio_channels(words[1..])
    :speed => @read_speed_line(words)
    :event => @read_row(line_number, words)
    :comment if not @rows.is_empty() => @rows[@rows.size - 1].comments.push(copy line)
    :comment | :table_line => @comments.push(copy line)
    :split_edit => fail :unsupported_effect
    :damaged_keyword(keyword) => fail :damaged_keyword(keyword)
    :hidden_event => fail :hidden_event
  }
}

fn Reader.read_title(edit self, title: [u8]) fails Reason {
  if @title is not none { fail :second_title }
  if line_kinds.ends_like_an_event(title.words().list()) { fail :hidden_event }
  @title = copy title
}

fn Reader.read_frame_mode(edit self, mode: [u8]) fails Reason {
  claim every listing: Listing {
    if (old self).holds(listing) {
      if listing.with_frame_mode(mode) is some(next) { succeeds and @holds(next) } else { fails }
    }
  }

  timebase = match mode.replace("-", " ").words().list() {
    ["DROP", "FRAME"] => as_drop_frame(@record_timebase)
    ["NON", "DROP", "FRAME"] => @record_timebase.non_drop()
    else => fail :bad_frame_mode
  }

  // The first one is about the episode too, and later ones only about the sources that follow.
  if @declared is none and @rows.is_empty() { @record_timebase = timebase }
  @declared = timebase
}

fn as_drop_frame(timebase: Timebase) -> Timebase fails Reason {
  timebase.drop_frame() else fail :no_drop_frame_at_this_rate
}

fn Reader.read_audio_channels(edit self, channels: [[u8]]) fails Reason {
  claim every listing: Listing {
    if (old self).holds(listing) {
      if listing.with_channels(channels) is some(next) { succeeds and @holds(next) } else { fails }
    }
  }

  if channels.any(tracks.is_too_high) { fail :channel_too_high }
  if @rows.is_empty() or channels.any(digits => tracks.parse_channel(digits) is none) {
    fail :bad_tracks
  }

  // One AUD line may serve both lines of a dissolve.
  last = @rows.size - 1
  if last > 0 and is_one_event(@rows[last - 1], @rows[last]) {
    @rows[last - 1].add_channels(channels)
  }

  @rows[last].add_channels(channels)
}

fn Row.add_channels(edit self, channels: [[u8]]) {
  claim @end == old @end
  claim every entry: Entry {
    if (old self).is_read_from(entry) { @is_read_from(entry.with_channels(channels)) }
  }

  added = channels.filter_map(tracks.parse_channel)
  for at, channel in added {
    invariant every track: Track {
      @tracks.has(track) == ((old @tracks).has(track) or added[..at].has(track))
    }

    @tracks.push_unique(channel)
  }
}

fn is_one_event(first: Row, second: Row) -> Bool {
  first.number == second.number and dissolves_from(second, first)
}

fn Reader.read_speed_line(edit self, words: [[u8]]) fails Reason {
  claim every listing: Listing {
    if (old self).holds(listing) {
      if listing.with_speed_line(words) is some(next) { succeeds and @holds(next) } else { fails }
    }
  }

  [_, name, digits, source_in] = words else fail :bad_speed_change
  speed = speeds.parse(digits) else fail :bad_speed_change
  code = Timecode.from_text(source_in) else fail :bad_speed_change
  if @rows.is_empty() { fail :speed_fits_no_line }

  last = @rows.size - 1
  fits_last = @rows[last].source.fits(name, code)
  fits_before =
    last > 0 and @rows[last].transition is :dissolve(_) and @rows[last - 1].source.fits(name, code)
  if fits_last and not @rows[last].has_speed_line {
    @rows[last].set_speed(speed)
  } else if not fits_before or @rows[last - 1].has_speed_line {
    fail if fits_last or fits_before { :too_many_speeds } else { :speed_fits_no_line }
  } else if fits_last {
    // This is the second of two that fit both lines, so the first wasn't the dissolve's after all.
    @rows[last - 1].set_speed(@rows[last].source.speed)
    @rows[last].set_speed(speed)
  } else {
    @rows[last - 1].set_speed(speed)
  }
}

fn Row.set_speed(edit self, speed: Speed) {
  claim @end == old @end
  claim every entry: Entry {
    if (old self).is_read_from(entry) { @is_read_from(Entry { ..entry, speed }) }
  }

  @source.speed = speed
  @has_speed_line = true
}

fn Reader.read_row(edit self, line: Int, words: [[u8]]) fails Reason {
  claim every listing: Listing {
    if (old self).holds(listing) {
      if listing.with_event(line, words) is some(next) { succeeds and @holds(next) } else { fails }
    }
  }

  if words.size < 8 { fail :bad_event }
  [digits, name, letters] = words[..3] else fail :bad_event
  [source_in, source_out, record_in, record_out] = words[words.size - 4..] else fail :bad_event
  transition = read_transition(words[3..words.size - 4])

  is_record_marked = [record_in, record_out].any(timecode.is_marked_drop_frame)
  if is_record_marked and @rows.is_empty() { @record_timebase = as_drop_frame(@record_timebase) }
  start = read_timecode(record_in, @record_timebase)
  end = read_timecode(record_out, @record_timebase)
  if end < start { fail :no_frames }

  is_source_marked = [source_in, source_out].any(timecode.is_marked_drop_frame)
  timebase = @source_timebase(is_source_marked, is_record_marked)
  source = Source {
    name: copy name,
    timebase,
    frame: read_timecode(source_in, timebase),
    speed: speeds.normal(timebase),
  }

  proof speeds.normal_keeps_step(source.frame, timebase, end - start)
  has_one_length = source.frame_after(end - start) == read_timecode(source_out, timebase)

  @rows.push(Row {
    line,
    number: digits.parse_digits(10) else fail :bad_event,
    tracks: read_letters(letters),
    start,
    end,
    source,
    has_one_length,
    transition,
  })
}

fn Reader.source_timebase(self, is_source_marked: Bool, is_record_marked: Bool) -> Timebase
    fails Reason {
  if is_source_marked { return as_drop_frame(@record_timebase) }

  // A program that marks the record timecodes would have marked a drop-frame source too.
  if is_record_marked { return @record_timebase.non_drop() }
  @declared else @record_timebase
}

fn read_letters(letters: [u8]) -> List<Track> fails Reason {
  tracks.parse_letters(letters) else {
    fail if tracks.letters_go_too_high(letters) { :channel_too_high } else { :bad_tracks }
  }
}

fn read_transition(words: [[u8]]) -> Transition fails Reason {
  match words {
    ["C"] => :cut
    ["D", frames] => :dissolve(frames.parse_digits(10) else fail :bad_event)
    [kind, ..] if kind.starts_with("W") or kind.starts_with("K") => fail :unsupported_effect
    else => fail :bad_event
  }
}

fn read_timecode(text: [u8], timebase: Timebase) -> Frame fails Reason {
  timecode.parse(text, timebase) catch problem { fail :bad_timecode(problem) }
}

// A dissolve takes its outgoing source from the line before it.
pub fn dissolves_from(row: Row, above: Row) -> Bool {
  claim every before: Entry {
    every entry: Entry {
      if above.is_read_from(before) and row.is_read_from(entry) {
        result == entry.dissolves_from(before)
      }
    }
  }

  row.transition is :dissolve(_)
    and above.end == row.start
    and tracks.are_same(above.tracks, row.tracks)
}
