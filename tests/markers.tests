// Which part of an event each LOC comment goes with.

import dubbing { comments, frames_to_timecode, parse, split_by_length }
import ../edl/written { read_back }
import ./fixtures {
  comments_by_event, cut_and_read_back, from_kitchen, from_street, kitchen_cut, kitchen_dissolve,
  list_of, street_at_half_speed, street_cut, street_file, street_lead, to_kitchen,
}

test "a marker goes only with the part of its event that has its frame, however often it's cut" {
  (enters, cry, last, before, bad) = (
    "* LOC: 01:00:02:00 RED entra Maria",
    "*LOC: 01:00:05:00 RED grito",
    "* LOC: 01:00:10:00 RED fin",
    "LOC: 00:59:00:00 RED antes",
    "* LOC: 01:00:02:24 RED mal",
  )
  edits = list_of([street_cut, enters, cry, last, before, bad])
  parts = each(
    cut_and_read_back(edits, ["01:00:05:00"]),
    split_by_length(edits, 120).map(reel => read_back(reel.edits)),
  )
  expect parts.map(comments_by_event) == [[[enters, before, bad]], [[cry, last, bad]]]
  expect cut_and_read_back(parts[1], ["01:00:07:00"]).map(comments_by_event)
    == [[[cry, bad]], [[last, bad]]]
}

test "a marker goes by where its boundary has moved to" {
  (a, b) = ("* LOC: 01:00:03:23 RED a", "* LOC: 01:00:04:00 RED b")
  reels = cut_and_read_back(list_of([street_cut, street_at_half_speed, a, b]), ["01:00:04:01"])
  expect frames_to_timecode(reels[1].events[0].start, :fps24) == "01:00:04:00"
  expect reels.map(comments_by_event) == [[[a]], [[b]]]
}

test "markers that are past their event's end stay with its last part, even if they're the same" {
  late = "* LOC: 01:00:20:00 RED tarde"
  edits = list_of([street_cut, late, late, kitchen_cut])
  expect cut_and_read_back(edits, ["01:00:05:00", "01:00:15:00"]).map(comments_by_event)
    == [[[]], [[late, late], []], [[]]]
}

test "a marker's timecode is the episode's, whatever its source's is" {
  text = "001 AX V C 00:00:00:00 00:02:00:00 01:00:00;00 01:02:00;04"
  (marker, skipped) = ("* LOC:{each("01:01:00:02", "\t01:01:00;02")}", "* LOC: 01:01:00:00")
  edits = parse("{text}\n{marker}\n{skipped}", :fps30)
  expect cut_and_read_back(edits, ["01:01:00;02", "01:01:00;03"]).map(comments_by_event)
    == [[[skipped]], [[marker, skipped]], [[skipped]]]
}

test "any other LOC comment stays in every part, as does one of the list's own" {
  other = each(
    "* loc: 01:00:02:00",
    "** LOC: 01:00:02:00",
    "* LOC 01:00:02:00",
    "* LOC: RED 01:00:02:00",
    "* LOC: 01:00:02:00RED",
    "* LOC: 01:00:02;00",
    "* LOC:",
  )
  own = "* LOC: 01:00:02:00"
  parts = cut_and_read_back(list_of([own, street_cut, other]), ["01:00:05:00"])
  expect parts.map(comments_by_event) == [[[other]], [[other]]]
  expect parts.all(part => comments(part).join("\n") == own.bytes)
}

test "a dissolve's markers are shared out too, and don't come between a name and its file" {
  (early, later) = ("* LOC: 01:00:10:05 RED", "* LOC: 01:00:15:00 RED")
  edits =
    list_of([street_lead, later, kitchen_dissolve, from_street, early, street_file, to_kitchen])
  expect cut_and_read_back(edits, ["01:00:15:00"]).map(comments_by_event)
    == [[[from_street, early, street_file, to_kitchen]], [[later, from_kitchen]]]
}
