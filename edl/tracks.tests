test "the standard letters name their tracks" {
  expect parse_letters("V") == some([:video])
  expect parse_letters(each("A", "A1")) == some([:audio(1)])
  expect parse_letters("A2") == some([:audio(2)])
  expect parse_letters(each("AA", "A2/A1", "AA/A")) == some([:audio(1), :audio(2)])
  expect parse_letters(each("B", "A/V", "V/A1")) == some([:video, :audio(1)])
  expect parse_letters("A2/V") == some([:video, :audio(2)])
  expect parse_letters("AA/V") == some([:video, :audio(1), :audio(2)])
  expect parse_letters("A12") == some([:audio(12)])
  expect parse_letters("NONE") == some([])
}

test "other letters are refused" {
  expect parse_letters(each("", "X", "A0", "A-1", "V/", "AAA", "A99999999999999999999")) is none
}

test "tracks are spelled so that they read back" (has_video: Bool, channels: List<u8>) {
  var tracks: List<Track> = channels.map(channel => :audio(Int(channel % 6) + 1))
  if has_video { tracks.push(:video) }

  spelling = spell(in_order(tracks))
  lettered = parse_letters(spelling.letters) else panic("the letters don't parse")
  extra: List<Track> = spelling.extra_channels.map(channel => :audio(channel))
  expect lettered + extra == in_order(tracks)
}

// Other spellings would read back too, but other programs expect these.
test "tracks are written with the standard letters" {
  letters = each("V", "A", "A2", "AA", "B", "A2/V", "AA/V", "A3", "A12")
  tracks = parse_letters(letters) else panic("the letters don't parse")
  expect spell(tracks) == Spelling { letters, extra_channels: [] }
}
