// Reads and writes the letters that say which tracks an event is on.

// Audio channels are numbered from 1.
pub type Channel = Int where it >= 1
pub type Track = video | audio(Channel)

// Tracks are listed with video first, and then the channels in order.
pub fn rank(track: Track) -> Int {
  if track is :audio(channel) { channel } else { 0 }
}

// Sorts the tracks, and removes any repeats.
pub fn in_order(tracks: [Track]) -> List<Track> {
  var ordered = Set.of(tracks).keys()
  ordered.sort_by(rank)
  ordered
}

// Reads an event's track field, such as V, A2 or AA/V. NONE leaves the tracks to an AUD line.
pub fn parse_letters(field: [u8]) -> List<Track>? {
  if field == "NONE" { return some([]) }

  var tracks = List<Track>()
  for part in field.split('/') {
    match part {
      "V" => tracks.push(:video)
      "A" => tracks.push(:audio(1))
      "B" => tracks.extend([:video, :audio(1)])
      "AA" => tracks.extend([:audio(1), :audio(2)])
      else => tracks.push(try parse_channel(try part.strip_prefix("A")))
    }
  }

  in_order(tracks)
}

pub fn parse_channel(digits: [u8]) -> Track? { :audio(try Channel.of(try digits.parse_digits(10))) }

// CMX 3600 has letters for video and the first two channels, and puts the rest on an AUD line.
pub data Spelling { letters: Text, extra_channels: List<Channel> }

pub fn spell(tracks: [Track]) -> Spelling {
  // A channel by itself is written as editing programs write it, since AUD stops at 4 in some.
  if tracks is [:audio(channel)] and channel > 2 {
    return Spelling { letters: "A{channel}", extra_channels: [] }
  }

  Spelling {
    letters: letters_for(tracks.has(:video), tracks.has(:audio(1)), tracks.has(:audio(2))),
    extra_channels: tracks.filter_map(track => {
      if track is :audio(channel) and channel > 2 { some(channel) } else { none }
    }),
  }
}

table letters_for(has_video: Bool, has_first: Bool, has_second: Bool) -> Str {
  false | false | false => "NONE"
  false | true  | false => "A"
  false | false | true  => "A2"
  false | true  | true  => "AA"
  true  | false | false => "V"
  true  | true  | false => "B"
  true  | false | true  => "A2/V"
  true  | true  | true  => "AA/V"
}
