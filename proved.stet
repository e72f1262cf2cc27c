// Rules about several calls of the library, proved by making those calls.

import ./dubbing { EditList, Reel, Timebase }
import ./edl/contents { Content, times_within }
import ./edl/format
import ./edl/reels as cutting
import ./edl/timecode

// **Timecodes become frame counts and come back exactly,** in either direction.
pub proof fn every_frame_comes_back(frames: Int, timebase: Timebase) {
  require 0 <= frames < timebase.frames_per_day()
  claim dubbing.timecode_to_frames(dubbing.frames_to_timecode(frames, timebase), timebase) == frames
}

pub proof fn every_timecode_comes_back(text: [u8], timebase: Timebase) {
  claim if dubbing.timecode_to_frames(text, timebase) returns frames {
    timecode.have_same_digits(dubbing.frames_to_timecode(frames, timebase), text)
  }

  timecode.digits_come_back(text, timebase)
}

// **What's written reads back the same,** whichever mode the caller expects.
pub fn every_list_comes_back(edits: EditList, given: Timebase) -> Bool {
  require given.rate == edits.timebase.rate
  claim succeeds and result

  text = dubbing.write(edits)
  proof format.has_one_meaning(text, given, edits)
  dubbing.parse(text, given) == edits
}

// **A reel that's written, read back and cut again still plays what the episode did there,** at any
// speed. It fades out the same frames, and has each of the same markers once.
pub fn cut_again(episode: EditList, boundaries: [Int], at: Size, more: [Int]) -> List<Reel>? {
  claim if succeeds and result is some(parts) and dubbing.split(episode, boundaries) returns reels {
    every content: Content {
      cutting.times_in_reels(parts, episode.timebase, content)
        == times_within(episode.events, episode.timebase, content, reels[at].start, reels[at].end)
    }
  }

  reels = dubbing.split(episode, boundaries)
  reel = try reels.get(at)
  text = dubbing.write(reel.edits)
  proof format.has_one_meaning(text, episode.timebase, reel.edits)
  dubbing.split(dubbing.parse(text, episode.timebase), more)
}

// **There are no more reels than there have to be.** If any boundaries give reels that fit in a
// length, then that length is accepted, and gives as few reels or fewer.
pub proof fn no_cut_has_fewer(episode: EditList, boundaries: [Int], longest: Int) {
  claim if dubbing.split(episode, boundaries) returns others
      and others.all(other => other.end - other.start <= longest) {
    dubbing.split_by_length(episode, longest) returns cut and cut.size <= others.size
  }

  if dubbing.split(episode, boundaries) returns others
      and others.all(other => other.end - other.start <= longest) {
    cutting.fits_stretches(others, episode.events, longest)
    if dubbing.split_by_length(episode, longest) returns cut {
      cutting.stays_ahead(cut, others, episode.events, longest, min(cut.size, others.size) - 1)
    }
  }
}
