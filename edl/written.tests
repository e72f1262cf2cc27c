// What tests do with a list's written text.

import ./list { EditList }
import ./reader
import ./writer

// Writes a list and reads it again, and fails the test unless that gives the same list.
pub fn read_back(list: EditList) -> EditList {
  text = writer.write(list)
  again = reader.parse(text, list.timebase.non_drop())
  expect again == list
  if list.timebase.is_drop_frame() { expect reader.parse(text, list.timebase) == list }
  again
}

// Returns the written lines that aren't blank, with one space between their words.
pub fn lines_of(list: EditList) -> List<Text> {
  text = writer.write(list).utf8_lossy()
  text.lines().filter(line => not line.is_empty()).map(line => line.words().list().join(" "))
}
