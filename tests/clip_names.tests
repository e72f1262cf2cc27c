// Which FROM and TO comments each event and each part of one has.

import dubbing { EditList, events, frames_to_timecode, parse, write }
import ../edl/written { read_back }
import ./fixtures {
  as_ax, cut_and_read_back, fade_to_black, from_kitchen, from_street, kitchen_dissolve, street_cut,
  street_lead, to_kitchen,
}

// The kitchen's comments, under its dissolve and then as they should read under a cut.
const dissolve_comments = "{from_street}\n{to_kitchen}\n* toma 2"
const cut_comments = "{from_kitchen}\n* toma 2"

// All that stands above the kitchen's dissolve in a list that names the street and has a lead.
const down_to_lead = "TITLE: CAP 1\nFCM: NON-DROP FRAME\n{street_cut}\n{from_street}\n{street_lead}"

// Only the comments tell this list's clips apart.
fn ax_list_of(lines: [Str]) -> EditList { parse(as_ax(lines.join("\n")), :fps24) }

// Gives one of the kitchen's lines the street's number, so that a writer may join the two.
fn in_event_1(line: Str) -> Text { line.replace("002", "001") }

// Describes each event by its transition, its first source frame and its comments.
fn outline(edits: EditList) -> List<Text> {
  events(edits).map(event => {
    transition = if event.dissolve is none { "C" } else { "D" }
    lines = event.comments.map(comment => comment.utf8_lossy()).join("\n")
    "{transition} {frames_to_timecode(event.source.frame, edits.timebase)}\n{lines}"
  })
}

// Where a dissolve becomes a cut.

test "a reel that begins after a dissolve names the clip that plays on" {
  edits = ax_list_of([down_to_lead, kitchen_dissolve, dissolve_comments])
  expect cut_and_read_back(edits, ["01:00:15:00"]).map(outline) == [
    ["C 00:00:10:00\n{from_street}", "D 00:01:00:00\n{dissolve_comments}"],
    ["C 00:01:05:00\n{cut_comments}"],
  ]
}

test "a boundary that moves out of a dissolve leaves both names with the dissolve" {
  edits = ax_list_of([down_to_lead, kitchen_dissolve, dissolve_comments])
  expect outline(cut_and_read_back(edits, ["01:00:10:13"])[1]) == ["C 00:01:01:00\n{cut_comments}"]
  expect outline(cut_and_read_back(edits, ["01:00:10:12"])[1])
    == ["D 00:01:00:00\n{dissolve_comments}"]
}

test "every part of an event names its clip, however often it's cut" {
  edits = ax_list_of([down_to_lead, kitchen_dissolve, dissolve_comments])
  parts = cut_and_read_back(edits, ["01:00:05:00", "01:00:12:00", "01:00:15:00"])
  expect parts.map(outline) == [
    ["C 00:00:10:00\n{from_street}"],
    ["C 00:00:15:00\n{from_street}", "D 00:01:00:00\n{dissolve_comments}"],
    ["C 00:01:02:00\n{cut_comments}"],
    ["C 00:01:05:00\n{cut_comments}"],
  ]
  expect cut_and_read_back(parts[3], ["01:00:18:00"]).map(outline)
    == [["C 00:01:05:00\n{cut_comments}"], ["C 00:01:08:00\n{cut_comments}"]]
}

test "the black after a fade names no clip" {
  edits =
    ax_list_of([down_to_lead, kitchen_dissolve.replace("COCINA", "BL"), from_street, "* toma 2"])
  expect outline(cut_and_read_back(edits, ["01:00:15:00"])[1]) == ["C 00:01:05:00\n* toma 2"]
}

test "only a label in capitals at the start of a comment counts, and other bytes stay" {
  year = each(copy "Año 2".bytes, concat(["A", [0xf1], "o 2"]))
  others = "\n* to clip name: x\n* NOTE FROM FILE: y\nEFFECTS NAME IS CROSS DISSOLVE"
  labelled = "*FROM CLIP: /a.mov\nTO FILE: b TO c.mov\n*  TO CLIP NAME:  "
  text = concat([as_ax("{down_to_lead}\n{kitchen_dissolve}\n"), labelled, year, others])
  reel = cut_and_read_back(parse(text, :fps30), ["01:00:15:00"])[1]
  expect events(reel)[0].comments.join("\n")
    == concat(["FROM FILE: b TO c.mov\n*  FROM CLIP NAME:  ", year, others])
}

test "a dissolve of no frames is read and written with a cut's comments" {
  edits = ax_list_of([down_to_lead, kitchen_dissolve.replace("D 024", "D 000"), dissolve_comments])
  expect outline(read_back(edits))
    == ["C 00:00:10:00\n{from_street}", "C 00:01:00:00\n{cut_comments}"]
  expect write(edits).replace("\r\n", "\n").ends_with("01:00:20:00\n{cut_comments}\n")
}

// Where a dissolve shares a clip with the line above it.

test "a cut with frames gets its name from the dissolve that carries on from it" {
  edits = ax_list_of([street_cut, in_event_1(kitchen_dissolve), dissolve_comments])
  expect cut_and_read_back(edits, ["01:00:10:00"]).map(outline)
    == [["C 00:00:10:00\n{from_street}"], ["D 00:01:00:00\n{dissolve_comments}"]]
}

test "a reel that ends before a dissolve names the clip that only the dissolve named" {
  edits = ax_list_of([street_cut, in_event_1(kitchen_dissolve), dissolve_comments])
  expect cut_and_read_back(edits, ["01:00:05:00"]).map(outline) == [
    ["C 00:00:10:00\n{from_street}"],
    ["C 00:00:15:00\n{from_street}", "D 00:01:00:00\n{dissolve_comments}"],
  ]
}

test "a dissolve of no frames gives its names to the line above before it loses them" {
  of_no_frames = in_event_1(kitchen_dissolve).replace("D 024", "D 000")
  expect outline(read_back(ax_list_of([street_cut, of_no_frames, dissolve_comments])))
    == ["C 00:00:10:00\n{from_street}", "C 00:01:00:00\n{cut_comments}"]
}

test "a reel that opens on a dissolve names what fades out, whatever the lines' numbers" {
  names = "{from_street}\nFROM FILE: /calle.mov"
  edits = ax_list_of([street_cut, "* toma 1", names, kitchen_dissolve, to_kitchen])
  expect cut_and_read_back(edits, ["01:00:10:05"]).map(outline)
    == [["C 00:00:10:00\n* toma 1\n{names}"], ["D 00:01:00:00\n{names}\n{to_kitchen}"]]
}

test "a dissolve's TO is the FROM of the dissolve below it" {
  edits = ax_list_of([street_cut, in_event_1(kitchen_dissolve), dissolve_comments, fade_to_black])
  expect outline(cut_and_read_back(edits, ["01:00:20:00"])[1]) == ["D 00:00:00:00\n{from_kitchen}"]
}

test "a dissolve's FROM is the TO of the dissolve above it, and two names that differ both stay" {
  (a, b) = ("* FROM CLIP: a", "* FROM CLIP NAME: b")
  edits = ax_list_of([street_cut, a, in_event_1(kitchen_dissolve), b, fade_to_black, from_kitchen])
  expect outline(read_back(edits))
    == ["C 00:00:10:00\n{a}", "D 00:01:00:00\n{b}\n{to_kitchen}", "D 00:00:00:00\n{from_kitchen}"]
  expect outline(cut_and_read_back(edits, ["01:00:15:00"])[1])[0] == "C 00:01:05:00\n{from_kitchen}"
}

// Where a lead stands between them.

test "a dissolve gets no name from above the cut of no frames that leads into it" {
  edits = ax_list_of([down_to_lead, kitchen_dissolve, to_kitchen])
  expect cut_and_read_back(edits, ["01:00:10:00"]).map(outline)
    == [["C 00:00:10:00\n{from_street}"], ["D 00:01:00:00\n{to_kitchen}"]]
}

test "no name is copied across a cut of no frames, even once the list is written and read back" {
  (lead, dissolve) = (in_event_1(street_lead), in_event_1(kitchen_dissolve))
  expect outline(read_back(ax_list_of([street_cut, from_street, lead, dissolve, to_kitchen])))
    == ["C 00:00:10:00\n{from_street}", "D 00:01:00:00\n{to_kitchen}"]
  expect outline(read_back(ax_list_of([street_cut, lead, dissolve, from_street])))
    == ["C 00:00:10:00\n", "D 00:01:00:00\n{from_street}"]
}
