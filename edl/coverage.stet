// Finds the frames that no event fills, and those that more than one does.

import ./list { EditList, Event }
import ./timecode { Frame }
import ./tracks { Track }

// Two positions in the list's events. Event numbers won't do, since a list may repeat them.
pub data Clash { earlier: Size, later: Size }
pub type Flaw = gap | overlap(Clash)

// A flaw in one track, from `start` up to but not including `end`.
pub data Finding { flaw: Flaw, track: Track, start: Frame, end: Frame } where start < end

spec fn events_at(events: [Event], track: Track, frame: Int) -> Int {
  events.count(event => event.tracks.has(track) and event.start <= frame < event.end)
}

// The list uses the track, and the frame is between the list's first and last, but nothing fills
// it.
spec fn is_gap(events: [Event], track: Track, frame: Int) -> Bool {
  events.any(event => event.tracks.has(track))
    and events.any(event => event.start <= frame)
    and events.any(event => frame < event.end)
    and events_at(events, track, frame) == 0
}

spec fn is_about(finding: Finding, track: Track, frame: Int) -> Bool {
  finding.track == track and finding.start <= frame < finding.end
}

spec fn gaps_at(findings: [Finding], track: Track, frame: Int) -> Int {
  findings.count(finding => finding.flaw is :gap and is_about(finding, track, frame))
}

spec fn overlaps_at(findings: [Finding], track: Track, frame: Int) -> Int {
  findings.count(finding => finding.flaw is :overlap(_) and is_about(finding, track, frame))
}

// A frame of a gap is reported once, and a frame of an overlap once for each event too many.
pub spec fn is_reported(findings: [Finding], events: [Event], track: Track) -> Bool {
  every frame: Int {
    gaps_at(findings, track, frame) == (if is_gap(events, track, frame) { 1 } else { 0 })
      and overlaps_at(findings, track, frame) == max(events_at(events, track, frame) - 1, 0)
  }
}

pub fn find_flaws(list: EditList) -> List<Finding> {
  claim every track: Track { is_reported(result, list.events, track) }
  claim result.is_sorted_by(finding => finding.start)

  span = list.span() else return []
  used = used_tracks(list.events)

  var findings = List<Finding>()
  for track in used {
    invariant every finding in findings { used.has(finding.track) and not _rest.has(finding.track) }
    invariant every done: Track {
      if used.has(done) and not _rest.has(done) { is_reported(findings, list.events, done) }
    }

    found = check_track(track, fills_on(list.events, track), span.start, span.end)
    prove is_reported(found, list.events, track)
    findings.append(found)
  }

  prove every track: Track { is_reported(findings, list.events, track) }
  findings.sorted_by(finding => (finding.start, tracks.rank(finding.track)))
}

fn used_tracks(events: [Event]) -> Set<Track> {
  claim every track: Track {
    result.has(track) == events.any(event => event.tracks.has(track))
  }

  var used = Set<Track>()
  for event in events { used.extend(event.tracks) }
  used
}

// The frames that an event fills on one track, and its position in the list.
type Fill { index: Size, start: Frame, end: Frame } where start < end

spec fn times_filled(fills: [Fill], frame: Int) -> Int {
  fills.count(fill => fill.start <= frame < fill.end)
}

fn fills_on(events: [Event], track: Track) -> List<Fill> {
  claim result.is_sorted_by(fill => fill.start)
  claim every fill in result {
    events.any(event => event.start == fill.start and event.end == fill.end)
  }

  claim every frame: Int {
    times_filled(result, frame) == events_at(events, track, frame)
  }

  var fills = List<Fill>()
  for index, event in events {
    if event.tracks.has(track) {
      fills.push(Fill { index, start: event.start, end: event.end })
    }
  }

  fills.sorted_by(fill => fill.start)
}

// An event that overlaps several others is reported once, against the one that lasts longest. That
// covers all of its shared frames, and keeps the report from growing as the square of the list.
fn check_track(track: Track, fills: [Fill], start: Frame, end: Frame) -> List<Finding> {
  proved require fills.is_sorted_by(fill => fill.start)
  proved require every fill in fills { start <= fill.start and fill.end <= end }
  claim every finding in result { finding.track == track }
  claim every frame: Int {
    gaps_at(result, track, frame)
      == if start <= frame < end and times_filled(fills, frame) == 0 { 1 } else { 0 }
  }

  claim every frame: Int {
    overlaps_at(result, track, frame) == max(times_filled(fills, frame) - 1, 0)
  }

  var findings = List<Finding>(), filled_to = start, longest: Size = 0
  for at, fill in fills {
    invariant if at == 0 { filled_to == start } else { start <= filled_to <= end }
    invariant every frame: Int {
      if frame >= filled_to or frame < start { times_filled(fills[..at], frame) == 0 }
    }

    invariant every frame: Int {
      if at > 0 and fills[at - 1].start <= frame < filled_to {
        times_filled(fills[..at], frame) > 0
      }
    }

    invariant every frame: Int {
      gaps_at(findings, track, frame)
        == if start <= frame < filled_to and times_filled(fills[..at], frame) == 0 { 1 } else { 0 }
    }

    invariant every frame: Int {
      overlaps_at(findings, track, frame) == max(times_filled(fills[..at], frame) - 1, 0)
    }

    if fill.start > filled_to {
      findings.push(Finding { flaw: :gap, track, start: filled_to, end: fill.start })
    } else if fill.start < filled_to {
      flaw = Flaw.overlap(Clash { earlier: longest, later: fill.index })
      findings.push(Finding { flaw, track, start: fill.start, end: min(fill.end, filled_to) })
    }

    if fill.end > filled_to { (filled_to, longest) = (fill.end, fill.index) }
  }

  if filled_to < end {
    findings.push(Finding { flaw: :gap, track, start: filled_to, end })
  }

  findings
}
