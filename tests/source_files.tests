// Which SOURCE FILE comments each part of an event keeps.

import ../edl/written { read_back }
import ./fixtures {
  comments_by_event, cut_and_read_back, from_kitchen, from_street, kitchen_dissolve, kitchen_file,
  list_of, street_cut, street_file, street_lead, to_kitchen,
}

test "a cut that was a dissolve doesn't name the file that faded out" {
  comments: List<Text> = [from_street, "* toma 1", street_file, to_kitchen, kitchen_file]
  as_a_cut: List<Text> = ["* toma 1", from_kitchen, kitchen_file]
  edits = list_of([street_cut, street_lead, kitchen_dissolve, comments.join("\n")])
  expect cut_and_read_back(edits, ["01:00:15:00"]).map(comments_by_event)
    == [[[], comments], [as_a_cut]]

  of_no_frames = kitchen_dissolve.replace("D 024", "D 000")
  uncut = list_of([street_cut, street_lead, of_no_frames, comments.join("\n")])
  expect comments_by_event(read_back(uncut)) == [[], as_a_cut]
}

test "a source file stays if no name is above it, or if its event was a cut already" {
  comments: List<Text> = [
    "* SOURCE FILE: a.mov",
    from_street,
    "SOURCE FILE: b.mov",
    "* source file: c.mov",
  ]
  dissolve = list_of([street_cut, street_lead, kitchen_dissolve, comments.join("\n")])
  expect comments_by_event(cut_and_read_back(dissolve, ["01:00:15:00"])[1])
    == [[comments[0], comments[3]]]

  cut = list_of([street_cut, comments.join("\n")])
  expect cut_and_read_back(cut, ["01:00:05:00"]).map(comments_by_event) == [[comments], [comments]]
}

test "a source file goes by a name that was copied, but is no name itself, and is never copied" {
  file = "SOURCE FILE: b.mov"
  named_above = list_of([street_cut, from_street, street_file, kitchen_dissolve, file, to_kitchen])
  expect cut_and_read_back(named_above, ["01:00:15:00"]).map(comments_by_event)
    == [[[from_street, street_file], [from_street, file, to_kitchen]], [[from_kitchen]]]

  named_below = list_of([street_cut, file, kitchen_dissolve, from_street, street_file])
  expect comments_by_event(read_back(named_below))
    == [[file, from_street], [from_street, street_file]]
}
