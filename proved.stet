// Rules about several calls of the library, proved by making those calls.

import ./dubbing { EditList, Timebase }
import ./edl/format

// **What's written reads back the same,** whichever mode the caller expects.
pub fn every_list_comes_back(edits: EditList, given: Timebase) -> Bool {
  require given.rate == edits.timebase.rate
  claim succeeds and result

  text = dubbing.write(edits)
  proof format.has_one_meaning(text, given, edits)
  dubbing.parse(text, given) == edits
}
