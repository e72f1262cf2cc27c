// Lemmas about what a text means.

part of format

pub proof fn stays_refused(lines: [[u8]], count: Int, given: Timebase) {
  require 0 <= count <= lines.size, listing_of(lines[..count], given) is none
  claim listing_of(lines, given) is none

  if count < lines.size { stays_refused(lines[..lines.size - 1], count, given) }
}

spec fn Entry.frames_filled(self) -> (Int, Int)? {
  if @record_in < @record_out { (@record_in, @record_out) } else { none }
}

pub proof fn no_line_is_lost(text: [u8], given: Timebase, list: EditList) {
  require is_edit_list(text, given), describes(text, given, list)
  claim has_every_line(text, list)

  if listing_of(lines_of(text), given) is some(listing) {
    entries_have_every_line(lines_of(text), given, list.timebase)
    events_have_every_entry(listing.entries, listing.entries.size, list.events)
  }
}

proof fn entries_have_every_line(lines: [[u8]], given: Timebase, timebase: Timebase) {
  claim if listing_of(lines, given) is some(listing)
      and (listing.entries.is_empty() or listing.timebase == timebase) {
    listing.entries.filter_map(entry => entry.frames_filled())
      == lines.filter_map(line => frames_filled(line, timebase))
  }

  if lines.size > 0 {
    entries_have_every_line(lines[..lines.size - 1], given, timebase)
    if listing_of(lines[..lines.size - 1], given) is some(above) {
      line_adds_its_frames(above, lines.size, lines[lines.size - 1])
    }
  }
}

proof fn line_adds_its_frames(above: Listing, number: Int, line: [u8]) {
  claim if above.with_line(number, content_of(line)) is some(next) {
    if not above.entries.is_empty() {
      next.timebase == above.timebase and not next.entries.is_empty()
    }
  }

  claim if above.with_line(number, content_of(line)) is some(next) {
    if next.entries.is_empty() { kind_of(content_of(line)) != :event }
  }

  claim if above.with_line(number, content_of(line)) is some(next) {
    next.entries.filter_map(entry => entry.frames_filled())
      == above.entries.filter_map(entry => entry.frames_filled())
        + if frames_filled(line, next.timebase) is some(span) { [span] } else { [] }
  }

  if above.with_line(number, content_of(line)) is some(next) {
    if kind_of(content_of(line)) != :event { same_frames(above.entries, next.entries) }
  }
}

proof fn same_frames(a: [Entry], b: [Entry]) {
  require a.size == b.size, every at in 0..a.size { a[at].frames_filled() == b[at].frames_filled() }
  claim a.filter_map(entry => entry.frames_filled()) == b.filter_map(entry => entry.frames_filled())

  if a.size > 0 { same_frames(a[..a.size - 1], b[..b.size - 1]) }
}

proof fn events_have_every_entry(entries: [Entry], count: Int, events: [Event]) {
  decreases count
  require 0 <= count <= entries.size, every at in 0..count { is_sound(entries, at) }
  require give_events(entries, event_positions(entries, count), events)
  claim events.map(event => (Int(event.start), Int(event.end)))
    == entries[..count].filter_map(entry => entry.frames_filled())

  if count > 0 {
    events_have_every_entry(
      entries,
      count - 1,
      if is_lead(entries, count - 1) { events } else { events[..events.size - 1] },
    )
  }
}

pub proof fn no_name_or_file_is_lost(text: [u8], given: Timebase, list: EditList) {
  require describes(text, given, list)
  claim has_every_name_and_file(text, given, list)

  entries = listing_of(lines_of(text), given)?.entries else []
  positions = event_positions(entries, entries.size)
  prove every index in 0..positions.size {
    has_names_and_files(entries, positions[index], list.events[index])
  } by {
    comments_give_names_and_files(entries, positions[index], list.events[index])
  }
}

proof fn comments_give_names_and_files(entries: [Entry], at: Int, event: Event) {
  require 0 <= at < entries.size, entries[at].gives(entry_above(entries, at), event)
  require event.comments == event_comments(entries, at)
  claim has_names_and_files(entries, at, event)

  shares_names(entries, at)
  naming.cuts_keep_names_and_files(shared_comments(entries, at))
}

proof fn shares_names(entries: [Entry], at: Int) {
  require 0 <= at < entries.size

  spec comments = shared_comments(entries, at)
  claim (if entries[at].dissolve_frames is none {
    from_names(comments)
  } else {
    to_names(comments)
  }) == names_played(entries, at)

  claim if entries[at].dissolve_frames is not none {
    from_names(comments) == names_faded(entries, at)
  }

  naming.copies_keep_names(
    own_comments(entries, at - 1),
    playing_direction(entries, at - 1),
    "FROM ",
  )
  naming.copies_keep_names(own_comments(entries, at + 1), "FROM ", playing_direction(entries, at))
  naming.names_add_up(copied_down(entries, at), own_comments(entries, at))
  naming.names_add_up(copied_down(entries, at) + own_comments(entries, at), copied_up(entries, at))
}

pub proof fn no_table_line_is_lost(text: [u8], given: Timebase, list: EditList) {
  require describes(text, given, list)
  claim has_source_table(text, list)

  comments_have_the_table(lines_of(text), given)
}

proof fn comments_have_the_table(lines: [[u8]], given: Timebase) {
  claim if listing_of(lines, given) is some(listing) {
    listing.comments.filter(is_table_line) == lines.map(content_of).filter(is_table_line)
  }

  if lines.last() is some(last) {
    comments_have_the_table(lines[..lines.size - 1], given)
    if listing_of(lines[..lines.size - 1], given) is some(above) {
      line_adds_to_the_table(above, lines.size, content_of(last))
    }
  }
}

proof fn line_adds_to_the_table(above: Listing, number: Int, line: [u8]) {
  claim if above.with_line(number, line) is some(next) {
    next.comments.filter(is_table_line)
      == above.comments.filter(is_table_line) + if is_table_line(line) { [line] } else { [] }
  }

  if is_table_line(line) {
    prove line.word_list().size > 0 and line.word_list()[0][0] == '>'
  }
}

// A text describes only one list.
pub proof fn has_one_meaning(text: [u8], given: Timebase, list: EditList) {
  require describes(text, given, list)
  claim every other: EditList {
    if describes(text, given, other) { other == list }
  } by {
    same_events(listing_of(lines_of(text), given)?.entries else [], list.events, other.events)
  }
}

proof fn same_events(entries: [Entry], a: [Event], b: [Event]) {
  spec positions = event_positions(entries, entries.size)

  require give_events(entries, positions, a), give_events(entries, positions, b)

  claim a == b

  prove every index in 0..positions.size { a[index] == b[index] } by {
    at = positions[index]
    gives_one_event(entries[at], entry_above(entries, at), a[index], b[index])
  }
}

proof fn gives_one_event(entry: Entry, above: Entry?, a: Event, b: Event) {
  require entry.gives(above, a), entry.gives(above, b), a.comments == b.comments
  claim a == b

  same_members_sorted(a.tracks, b.tracks, (x, y) => tracks.rank(x) < tracks.rank(y))
}
