// Reads the text of a CMX 3600 list. Its lines become rows, and then the rows become events.

import ./format { Listing }
import ./line_kinds
import ./list { EditList }
import ./problem { BadList }
import ./row_events
import ./rows { Reader }
import ./timecode { Timebase }
import ./writable

pub fn parse(text: [u8], timebase: Timebase) -> EditList fails BadList {
  claim succeeds == format.is_edit_list(text, timebase)
  claim if succeeds { format.describes(text, timebase, result) }
  claim if fails bad { format.is_at_fault(text, timebase, bad.line) }

  var reader = Reader.new(timebase)
  plain = line_kinds.with_plain_line_ends(text)
  lines = plain.split('\n').list()
  prove lines == format.lines_of(text)
  for index, line in lines {
    invariant format.listing_of(lines[..index], timebase) is some(listing) and reader.holds(listing)

    reader.read_line(index + 1, line_kinds.without_margins(line)) catch reason {
      proof format.stays_refused(lines, index + 1, timebase)
      fail BadList { line: index + 1, reason }
    }
  }

  if reader.title is none and reader.declared is none and reader.rows.is_empty() {
    fail BadList { line: 1, reason: :not_an_edit_list }
  }

  spec listing = format.listing_of(lines, timebase) else Listing { timebase }
  events = row_events.to_events(reader.rows, reader.record_timebase, proof_only(listing.entries))
  proof writable.what_is_read(text, timebase, listing, events)

  // allow(slow-guard): it's one more pass over events that were just built.
  EditList.new(reader.title else [], reader.record_timebase, reader.comments, events)
}
