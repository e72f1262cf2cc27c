// Finds the frames that no event fills, and those that more than one does.

import ./list { EditList, Event }
import ./timecode { Frame }
import ./tracks { Track }

// Two positions in the list's events. Event numbers won't do, since a list may repeat them.
pub data Clash { earlier: Size, later: Size }
pub type Flaw = gap | overlap(Clash)

// A flaw in one track, from `start` up to but not including `end`.
pub data Finding { flaw: Flaw, track: Track, start: Frame, end: Frame } where start < end

// Checks each track that the list uses, over the whole of the list's span.
pub fn find_flaws(list: EditList) -> List<Finding> {
  span = list.span() else return []

  var clips = Map<Track, List<Clip>>()
  for index, event in list.events {
    for track in event.tracks {
      clips.get_or_insert(track, []).push(Clip { index, start: event.start, end: event.end })
    }
  }

  var findings = List<Finding>()
  for track, on_track in clips {
    findings.append(
      check_track(track, on_track.sorted_by(clip => clip.start), span.start, span.end)
    )
  }

  findings.sort_by(finding => (finding.start, tracks.rank(finding.track)))
  findings
}

type Clip { index: Size, start: Frame, end: Frame } where start < end

// A clip that overlaps several others is reported once, against the one that lasts longest. That
// covers all of its shared frames, and keeps the report from growing as the square of the list.
fn check_track(track: Track, clips: [Clip], start: Frame, end: Frame) -> List<Finding> {
  var findings = List<Finding>(), filled_to = start, longest: Size = 0
  for clip in clips {
    if clip.start > filled_to {
      findings.push(Finding { flaw: :gap, track, start: filled_to, end: clip.start })
    } else if clip.start < filled_to {
      flaw = Flaw.overlap(Clash { earlier: longest, later: clip.index })
      findings.push(Finding { flaw, track, start: clip.start, end: min(clip.end, filled_to) })
    }

    if clip.end > filled_to { (filled_to, longest) = (clip.end, clip.index) }
  }

  if filled_to < end {
    findings.push(Finding { flaw: :gap, track, start: filled_to, end })
  }

  findings
}
