// The lines of the table of full source names, which belong to the whole list.

import dubbing { EditList, comments, split_by_length, write }
import ../edl/written { read_back }
import ./fixtures {
  comments_by_event, cut_and_read_back, from_street, kitchen_after_gap, kitchen_cut,
  kitchen_dissolve, list_of, street_cut, street_file, street_lead, street_table_line,
}

fn list_comments(edits: EditList) -> List<Text> {
  comments(edits).map(comment => comment.utf8_lossy())
}

test "a line of the source table is one of the list's own comments, so every reel has it" {
  edits = read_back(list_of(["* nota", street_cut, kitchen_cut, street_table_line, "* toma 2"]))
  expect list_comments(edits) == ["* nota", street_table_line]
    and comments_by_event(edits) == [[], ["* toma 2"]]

  parts = cut_and_read_back(edits, ["01:00:10:00"])
  expect parts.map(list_comments) == [["* nota", street_table_line], ["* nota", street_table_line]]
  expect parts.map(comments_by_event) == [[[]], [["* toma 2"]]]
}

test "a reel that has no events still has the source table" {
  edits = list_of(["TITLE: CAP 1", street_cut, kitchen_after_gap, street_table_line])
  cut = split_by_length(edits, 120)
  expect cut.size == 5 and cut[2].edits.events.is_empty()
  expect write(cut[2].edits).utf8()
    == "TITLE: CAP 1 REEL 3\r\nFCM: NON-DROP FRAME\r\n{street_table_line}\r\n"
}

test "the source table keeps its order, and its lines may stand among an event's" {
  other = ">>> SOURCE COCINA COCINA_LARGA 060a2c"
  edits = read_back(list_of([
    other,
    "* nota",
    street_lead,
    street_table_line,
    kitchen_dissolve,
    from_street,
    other,
    street_file,
  ]))
  expect list_comments(edits) == [other, "* nota", street_table_line, other]
  expect comments_by_event(edits) == [[from_street, street_file]]
}

test "a comment that doesn't start just as the source table's lines do stays with its event" {
  line = each("* {street_table_line}", ">>> source CALLE", ">>>SOURCE CALLE", ">>>  SOURCE CALLE")
  edits = read_back(list_of([street_cut, line]))
  expect list_comments(edits).is_empty() and comments_by_event(edits) == [[line]]
}
