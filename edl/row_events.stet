// Turns a list's rows into its events, and copies the names of the clips that two of them share.

import ./format { Entry }
import ./labels { Direction }
import ./list { Dissolve, Event }
import ./problem { BadList, Reason }
import ./rows { Row, are_read_from, dissolves_from }
import ./timecode { Timebase }
import ./tracks

// Most dissolves follow a lead, which is a cut of no frames that only names the outgoing source.
fn is_lead(rows: [Row], at: Int) -> Bool {
  0 <= at < rows.size - 1
    and rows[at].transition == :cut
    and rows[at].start == rows[at].end
    and rows[at + 1].transition is :dissolve(_)
}

pub fn to_events(rows: [Row], timebase: Timebase, entries: ProofOnly<List<Entry>>) -> List<Event>
    fails BadList {
  proved require are_read_from(rows, entries)
  proved require every row in rows { row.end < timebase.frames_per_day() }
  claim if succeeds {
    every event in result { event.end < timebase.frames_per_day() }
  }

  claim succeeds == every at in 0..entries.size { format.is_sound(entries, at) }
  claim if succeeds {
    format.give_events(entries, format.event_positions(entries, entries.size), result)
  }

  claim if fails bad { format.has_unsound_entry(entries, bad.line) }

  // Editing programs disagree about the source out of a line that has an M2 line.
  if rows.first_where(row => not (row.has_one_length or row.has_speed_line)) is some(row) {
    fail BadList { line: row.line, reason: :lengths_differ }
  }

  var events = List<Event>()
  for at, row in rows {
    invariant every done in 0..at { format.is_sound(entries, done) }
    invariant format.give_events(entries, format.event_positions(entries, at), events)

    // Any other cut of no frames is refused, since it means that a dissolve's line has been lost.
    if is_lead(rows, at) { continue }
    events.push(to_event(row, rows.get(at - 1), event_comments(rows, at, entries)) catch reason {
      fail BadList { line: row.line, reason }
    })
  }

  events
}

// Returns a line's comments, with the names that it lacks for a clip that it shares.
fn event_comments(rows: [Row], at: Size, entries: ProofOnly<List<Entry>>) -> List<List<u8>> {
  proved require at < rows.size, are_read_from(rows, entries)
  claim result == format.event_comments(entries, at)

  own = own_comments(rows, at)
  direction = playing_direction(rows[at])
  from_above = if shares_clip(rows, at) and not labels.has_name(own, :from) {
    labels.copy_names(own_comments(rows, at - 1), playing_direction(rows[at - 1]), :from)
  } else {
    []
  }

  from_below = if shares_clip(rows, at + 1) and not labels.has_name(own, direction) {
    labels.copy_names(rows[at + 1].comments, :from, direction)
  } else {
    []
  }

  comments = from_above + own + from_below
  if rows[at].transition == :dissolve(0) { labels.for_cut(comments) } else { comments }
}

// A dissolve's comments may stand under either of its two lines.
fn own_comments(rows: [Row], at: Size) -> List<List<u8>> {
  proved require at < rows.size

  if is_lead(rows, at - 1) { rows[at - 1].comments + rows[at].comments } else { rows[at].comments }
}

// Whether the line fades out the clip that the line above plays. A cut of no frames plays none, and
// brings in a source of its own.
fn shares_clip(rows: [Row], at: Int) -> Bool {
  0 < at < rows.size
    and rows[at].transition is :dissolve(_)
    and rows[at - 1].start < rows[at - 1].end
}

fn playing_direction(row: Row) -> Direction { labels.playing_direction(row.transition is :cut) }

spec fn is_above(row: read Row?, entry: Entry?) -> Bool {
  if row is some(above) {
    entry is some(before) and above.is_read_from(before)
  } else {
    entry is none
  }
}

fn to_event(row: Row, previous: read Row?, take comments: List<List<u8>>) -> Event fails Reason {
  claim if succeeds { result.comments == comments }
  claim every entry: Entry {
    every above: Entry? {
      if row.is_read_from(entry) and is_above(previous, above) {
        if entry.can_follow(above) { succeeds and entry.gives(above, result) } else { fails }
      }
    }
  }

  if row.tracks.is_empty() { fail :bad_tracks }
  if row.end == row.start { fail :no_frames }

  var event = Event {
    number: row.number,
    tracks: tracks.in_order(row.tracks),
    start: row.start,
    end: row.end,
    source: row.source,
    dissolve: none,
    comments,
  }

  :dissolve(frames) = row.transition else return event

  before = previous else fail :dissolve_from_nothing
  if not dissolves_from(row, before) { fail :dissolve_from_nothing }
  if frames > event.length() { fail :dissolve_too_long }
  if frames > 0 {
    event.dissolve = Dissolve { outgoing: before.source.after(before.end - before.start), frames }
  }

  event
}
