// Shows that whatever is read, copied or cut may be held in a list.

part of writable

spec fn is_entry(entry: Entry, rate: Int) -> Bool {
  entry.number >= 0
    and is_word(entry.source_name)
    and entry.source_timebase.rate == rate
    and are_event_comments(entry.comments)
}

spec fn is_listing(listing: Listing, rate: Int) -> Bool {
  listing.timebase.rate == rate
    and (if listing.declared is some(declared) { declared.rate == rate })
    and is_title(listing.title else [])
    and are_comments(listing.comments)
    and every entry in listing.entries { is_entry(entry, rate) }
}

// Whatever the reader accepts can be written.
pub proof fn what_is_read(text: [u8], given: Timebase, listing: Listing, events: [Event]) {
  require format.listing_of(format.lines_of(text), given) == listing
  require every at in 0..listing.entries.size { format.is_sound(listing.entries, at) }
  require format.give_events(
    listing.entries,
    format.event_positions(listing.entries, listing.entries.size),
    events,
  )
  claim is_list(listing.title else [], listing.timebase, listing.comments, events)

  // No line has a break left in it, so neither has a title or a comment.
  body = (text.strip_suffix("\u{1a}") else text).replace("\r\n", "\n")
  words.loses_every_return(body)
  words.parts_have_no_break(body.replace("\r", "\n"))
  lines_give_a_listing(format.lines_of(text), given)

  entries = listing.entries
  positions = format.event_positions(entries, entries.size)
  prove every index in 0..events.size { is_event(events[index], listing.timebase) } by {
    at = positions[index]
    entries_give_comments(entries, at)
    entry_gives_an_event(
      entries[at],
      format.entry_above(entries, at),
      events[index],
      listing.timebase,
    )
  }
}

proof fn lines_give_a_listing(lines: [[u8]], given: Timebase) {
  require every line in lines { has_no_break(line) }
  claim if format.listing_of(lines, given) is some(listing) { is_listing(listing, given.rate) }

  if lines.size > 0 {
    lines_give_a_listing(lines[..lines.size - 1], given)
    line = content_of(lines[lines.size - 1])
    content_is_a_line(lines[lines.size - 1])
    if format.listing_of(lines[..lines.size - 1], given) is some(above)
        and above.with_line(lines.size, line) is some(next) {
      line_keeps_a_listing(above, lines.size, line, next, given.rate)
    }
  }
}

proof fn content_is_a_line(line: [u8]) {
  require has_no_break(line)
  decreases line.size
  claim after_mark(content_of(line)) is none
  claim if not content_of(line).has(0) { is_line(content_of(line)) }

  if after_mark(line.trim()) is some(rest) { content_is_a_line(rest) }
}

proof fn line_keeps_a_listing(above: Listing, number: Int, line: [u8], next: Listing, rate: Int) {
  require is_listing(above, rate), is_line(line), after_mark(line) is none
  require above.with_line(number, line) == next
  claim is_listing(next, rate)

  match kind_of(line) {
    :event => words.splits_into_words(line)
    :comment => prove is_comment(line)
    else => {}
  }
}

proof fn entry_gives_an_event(entry: Entry, above: Entry?, event: Event, timebase: Timebase) {
  require is_entry(entry, timebase.rate),
    if above is some(before) { is_entry(before, timebase.rate) }
  require entry.can_follow(above), entry.gives(above, event), are_event_comments(event.comments)
  claim is_event(event, timebase)
}

proof fn entries_give_comments(entries: [Entry], at: Int) {
  require every entry in entries { are_event_comments(entry.comments) }
  claim are_event_comments(format.event_comments(entries, at))

  direction = format.playing_direction(entries, at)
  copies_are_event_comments(
    format.own_comments(entries, at - 1),
    format.playing_direction(entries, at - 1),
    "FROM ",
  )
  copies_are_event_comments(format.own_comments(entries, at + 1), "FROM ", direction)
  cuts_keep_comments(format.shared_comments(entries, at))
}

pub proof fn cuts_keep_comments(comments: [[u8]]) {
  claim if are_event_comments(comments) { are_event_comments(cut_comments(comments)) }

  if are_event_comments(comments) and comments.last() is some(last) {
    cuts_keep_comments(comments[..comments.size - 1])
    copy_is_a_comment(last, "TO ", "FROM ")
  }
}

proof fn copies_are_event_comments(comments: [[u8]], direction: [u8], new_direction: [u8]) {
  require are_event_comments(comments), is_direction(direction), is_direction(new_direction)
  claim are_event_comments(copied_comments(comments, direction, new_direction))

  prove every comment in comments {
    if copied_comment(comment, direction, new_direction) is some(line) { is_event_comment(line) }
  } by {
    copy_is_a_comment(comment, direction, new_direction)
  }
}

proof fn copy_is_a_comment(comment: [u8], direction: [u8], new_direction: [u8]) {
  require is_comment(comment), is_direction(direction), is_direction(new_direction)
  claim if copied_comment(comment, direction, new_direction) is some(line) {
    is_event_comment(line)
  }

  if copied_comment(comment, direction, new_direction) is some(line)
      and naming.name_after(direction, comment) is some(name) {
    prove is_line(line)
    margin = comment[..comment.size - name.size - direction.size]
    prove comment == margin + direction + name and line == margin + new_direction + name
    label_ends_as_its_name(margin, direction, name)
    label_ends_as_its_name(margin, new_direction, name)
    if comment.starts_with("*") {
      prove line[0] == '*'
    } else {
      prove comment == direction + name
      prove line == new_direction + name
      label_hides_no_event(direction, name)
      label_hides_no_event(new_direction, name)
    }
  }
}

proof fn label_hides_no_event(direction: [u8], name: [u8]) {
  require is_direction(direction)
  claim (kind_of(direction + name) == :comment)
    == (timecode.timecodes_in(name) < 4 and not format.hides_event(direction + name))

  // The line's first word is FROM or TO, which is no keyword and no number.
  words.begins_with_word(direction[..direction.size - 1], " ".bytes + name)
  timecode.text_without_digits_adds_none(direction, name)
}

// FROM and TO are neither timecodes nor numbers, so only the words after them can hide an event.
proof fn label_ends_as_its_name(margin: [u8], direction: [u8], name: [u8]) {
  require is_direction(direction), not margin.has(0), name.size > 0, name[0] is 'C' | 'F'
  require every at, byte in margin { words.is_blank(byte) or (at == 0 and byte == '*') }
  claim format.hides_event(margin + direction + name) == format.end_in_timecodes(name.word_list())

  word = direction[..direction.size - 1]
  line = margin + direction + name
  prove line == (margin + word) + (" ".bytes + name)
  words.words_add_up(margin + word, " ".bytes + name)
  prove (" ".bytes + name).word_list() == name.word_list()
  prove name.word_list().size > 0 and name.word_list()[0][0] == name[0]
  prove not timecode.looks_like_timecode(name.word_list()[0])
  prove format.end_in_timecodes(line.word_list()) == format.end_in_timecodes(name.word_list())

  blanks = margin.strip_prefix("*") else margin
  prove line.trim_start_chars(ascii_set("*")) == blanks + direction + name
  words.skips_blanks(blanks, direction + name)
  words.begins_with_word(word, " ".bytes + name)
  prove direction + name == word + (" ".bytes + name)
  prove not format.is_commented_out(line)
}

// A reel's title ends in REEL and its number, so it can't be taken for one that hides an event.
pub proof fn reels_have_titles(title: [u8], number: [u8]) {
  require is_line(title), is_word(number)
  claim is_title((title + " REEL ".bytes + number).trim())

  ending = "REEL ".bytes + number
  words.adds_words("REEL", ["REEL"], " ", number, [number])
  if not title.is_empty() {
    words.adds_words(title, title.word_list(), " ", ending, ["REEL", number])
  }
}
