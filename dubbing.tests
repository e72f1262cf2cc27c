// The library from end to end. Each subject has its own tests in tests/.

// A thorough run also damages this sample, and expects no panic.
const episode: [u8] = embed "examples/episode.edl"

test "an episode is read, checked, cut and written" {
  edits = parse(episode, :fps30)
  expect title(edits) == "LA CASA AZUL 12" and timebase(edits) == :fps30_drop
  expect events(edits).size == 6 and comments(edits).is_empty()
  expect write(edits).replace("\r\n", "\n") == episode
  expect find_flaws(edits).map(finding => finding.track) == [:audio(2), :audio(1)]

  cut = split(edits, [timecode_to_frames("01:10:00;00", :fps30_drop)])
  expect cut.map(reel => frames_to_timecode(reel.start, :fps30_drop))
    == ["01:00:00;00", "01:10:01;00"]
}

test "a list that's still accepted after an edit is written so that it reads the same" (
  at: u16,
  byte: u8,
) {
  var text = copy episode
  text[Int(at) % text.size] = byte
  edits = parse(text, :fps30) catch _ { return }
  expect parse(write(edits), :fps30) == edits
}

test "a frame count outside the day has no timecode" {
  expect frames_to_timecode(each(-1, 2_589_408), :fps30_drop) fails :out_of_range
  expect frames_to_timecode(2_589_407, :fps30_drop) == "23:59:59;29"
}
