import ./reader
import ./samples { Sketch }

test "gaps and overlaps are reported by track, in order of time" {
  text = """
    003 C V C 00:00:00:00 00:00:00:10 00:00:00:12 00:00:00:22
    001 A V C 00:00:00:00 00:00:00:10 00:00:00:00 00:00:00:10
    002 B B C 00:00:00:00 00:00:00:04 00:00:00:08 00:00:00:12
    """
  expect find_flaws(reader.parse(text, :fps24)) == [
    Finding { flaw: :gap, track: :audio(1), start: 0, end: 8 },
    Finding { flaw: :overlap(Clash { earlier: 1, later: 2 }), track: :video, start: 8, end: 10 },
    Finding { flaw: :gap, track: :audio(1), start: 12, end: 22 },
  ]
}

test "an event that overlaps several is reported against the one that lasts longest" {
  text = """
    001 A V C 00:00:00:00 00:00:00:10 00:00:00:00 00:00:00:10
    002 B V C 00:00:00:00 00:00:00:18 00:00:00:02 00:00:00:20
    003 C V C 00:00:00:00 00:00:00:08 00:00:00:04 00:00:00:12
    004 D V C 00:00:00:00 00:00:00:02 00:00:00:06 00:00:00:08
    """
  expect find_flaws(reader.parse(text, :fps24)).map(finding => finding.flaw)
    == [(0, 1), (1, 2), (1, 3)].map(((earlier, later)) => Flaw.overlap(Clash { earlier, later }))
}

test "findings that start together are in order of track" {
  text = """
    001 A A2 C 00:00:00:00 00:00:00:10 00:00:00:00 00:00:00:10
    002 B B  C 00:00:00:00 00:00:00:10 00:00:00:00 00:00:00:10
    003 C A3 C 00:00:00:00 00:00:00:20 00:00:00:00 00:00:00:20
    """
  expect find_flaws(reader.parse(text, :fps24)).map(finding => finding.track)
    == [:video, :audio(1), :audio(2)]
}

test "the two sides of a dissolve aren't an overlap" {
  text = """
    001 A V C 00:00:00:00 00:00:00:10 00:00:00:00 00:00:00:10
    002 A V C 00:00:00:10 00:00:00:10 00:00:00:10 00:00:00:10
    002 B V D 005 00:00:00:00 00:00:00:10 00:00:00:10 00:00:00:20
    """
  expect find_flaws(reader.parse(text, :fps24)).is_empty()
}

test "the report agrees with counting the events at each frame" (sketches: List<Sketch>) {
  list = samples.build(sketches)
  findings = find_flaws(list)
  for track in samples.all_tracks {
    is_used = list.events.any(event => event.tracks.has(track))
    for frame in samples.first_frame - 1..samples.last_frame + 1 {
      is_in_span = list.events.any(event => event.start <= frame)
        and list.events.any(event => frame < event.end)
      count = list.events.count(event => is_playing(event, track, frame))
      here =
        findings.filter(finding => finding.track == track and finding.start <= frame < finding.end)

      is_gap = is_used and is_in_span and count == 0
      expect here.count(finding => finding.flaw == :gap) == if is_gap { 1 } else { 0 }
      expect here.count(finding => finding.flaw != :gap) == max(count - 1, 0)
      for finding in here {
        :overlap(clash) = finding.flaw else continue
        expect clash.earlier != clash.later
        expect is_playing(list.events[clash.earlier], track, frame)
        expect is_playing(list.events[clash.later], track, frame)
      }
    }
  }
}

fn is_playing(event: Event, track: Track, frame: Int) -> Bool {
  event.tracks.has(track) and event.start <= frame < event.end
}
