// Rules about several calls of the library, proved by making those calls.

import ./dubbing { EditList, Reel, Timebase }
import ./edl/assignment { Assignment, times_assigned }
import ./edl/format

// **What's written reads back the same,** whichever mode the caller expects.
pub fn every_list_comes_back(edits: EditList, given: Timebase) -> Bool {
  require given.rate == edits.timebase.rate
  claim succeeds and result

  text = dubbing.write(edits)
  proof format.has_one_meaning(text, given, edits)
  dubbing.parse(text, given) == edits
}

// **A reel that's written, read back and cut again still plays what the episode did there,** at any
// speed, and fades out the same frames.
pub fn cut_again(episode: EditList, boundaries: [Int], at: Size, more: [Int]) -> List<Reel>? {
  claim if succeeds and result is some(parts) and dubbing.split(episode, boundaries) returns reels {
    every assignment: Assignment {
      parts.sum(part => times_assigned(part.edits.events, assignment))
        == if reels[at].start <= assignment.frame < reels[at].end {
          times_assigned(episode.events, assignment)
        } else {
          0
        }
    }
  }

  reels = dubbing.split(episode, boundaries)
  reel = try reels.get(at)
  text = dubbing.write(reel.edits)
  proof format.has_one_meaning(text, episode.timebase, reel.edits)
  dubbing.split(dubbing.parse(text, episode.timebase), more)
}
