// Reads and writes the letters that say which tracks an event is on.

import ./words

// The time to read an AUD line grows with its event's channels, so there has to be a limit.
pub const highest_channel = 999

// Audio channels are numbered from 1.
pub type Channel = Int where 1 <= it <= highest_channel
pub type Track = video | audio(Channel)

// Tracks are listed with video first, and then the channels in order.
pub fn rank(track: Track) -> Int {
  if track is :audio(channel) { channel } else { 0 }
}

pub spec fn is_in_order(tracks: [Track]) -> Bool {
  every later in 0..tracks.size {
    every earlier in 0..later { rank(tracks[earlier]) < rank(tracks[later]) }
  }
}

// Sorts the tracks, and removes any repeats.
pub fn in_order(tracks: [Track]) -> List<Track> {
  claim every track: Track { result.has(track) == tracks.has(track) }
  claim is_in_order(result)

  var ordered = Set.of(tracks).keys()
  ordered.sort_by(rank)
  ordered
}

pub fn are_same(a: [Track], b: [Track]) -> Bool {
  claim result == every track: Track { a.has(track) == b.has(track) }

  first = in_order(a)
  second = in_order(b)
  proof if every track: Track { a.has(track) == b.has(track) } {
    same_members_sorted(first, second, (x, y) => rank(x) < rank(y))
  }

  first == second
}

pub spec fn is_channel(digits: [u8]) -> Bool {
  digits.parse_digits(10) is some(number) and 1 <= number <= 999
}

pub spec fn channel_names(digits: [u8], track: Track) -> Bool {
  track is :audio(channel) and digits.parse_digits(10) == channel
}

spec fn is_part(part: [u8]) -> Bool {
  part == "V"
    or part == "A"
    or part == "B"
    or part == "AA"
    or (part.strip_prefix("A") is some(digits) and is_channel(digits))
}

// B is for both picture and sound, and AA for the first two channels.
spec fn part_names(part: [u8], track: Track) -> Bool {
  (track == :video and (part == "V" or part == "B"))
    or (track == :audio(1) and (part == "A" or part == "B" or part == "AA"))
    or (track == :audio(2) and part == "AA")
    or (part.strip_prefix("A") is some(digits) and channel_names(digits, track))
}

pub spec fn are_letters(field: [u8]) -> Bool {
  field == "NONE" or every part in field.parts('/') { is_part(part) }
}

pub spec fn letters_name(field: [u8], track: Track) -> Bool {
  field != "NONE" and field.parts('/').any(part => part_names(part, track))
}

// Reads an event's track field, such as V, A2 or AA/V. NONE leaves the tracks to an AUD line.
pub fn parse_letters(field: [u8]) -> List<Track>? {
  claim (result is not none) == are_letters(field)
  claim if result is some(named) {
    every track: Track { named.has(track) == letters_name(field, track) }
  }

  claim if result is some(named) {
    every track: Track { named.count(other => other == track) <= 1 }
  }

  if field == "NONE" { return some([]) }

  var tracks = List<Track>()
  spec parts = field.parts('/')
  for part in field.split('/') {
    invariant _rest.remaining().size <= parts.size
      and _rest.remaining() == parts[parts.size - _rest.remaining().size..]
    invariant every track: Track {
      tracks.has(track)
        == parts[..parts.size - _rest.remaining().size].any(done => part_names(done, track))
    }

    match part {
      "V" => tracks.push(:video)
      "A" => tracks.push(:audio(1))
      "B" => tracks.extend([:video, :audio(1)])
      "AA" => tracks.extend([:audio(1), :audio(2)])
      else => tracks.push(try parse_channel(try part.strip_prefix("A")))
    }
  }

  in_order(tracks)
}

pub fn parse_channel(digits: [u8]) -> Track? {
  claim (result is not none) == is_channel(digits)
  claim every track: Track { (result == track) == channel_names(digits, track) }

  :audio(try Channel.of(try digits.parse_digits(10)))
}

// Whether the text is a number above the highest channel, even one that's too large for an Int.
pub fn is_too_high(digits: [u8]) -> Bool {
  if digits.parse_digits(10) is some(number) { return number > highest_channel }
  not digits.is_empty() and digits.all(byte => byte.is_digit())
}

pub fn letters_go_too_high(field: [u8]) -> Bool {
  field.split('/').any(part => part.strip_prefix("A") is some(digits) and is_too_high(digits))
}

// CMX 3600 has letters for video and the first two channels, and puts the rest on an AUD line.
pub data Spelling { letters: Text, extra_channels: List<Channel> }

pub fn spell(tracks: [Track]) -> Spelling {
  claim are_letters(result.letters) and words.is_word(result.letters)
  claim every channel in result.extra_channels { not letters_name(result.letters, :audio(channel)) }
  claim every track: Track {
    tracks.has(track)
      == (letters_name(result.letters, track)
        or (track is :audio(channel) and result.extra_channels.has(channel)))
  }

  // A channel by itself is written as editing programs write it, since AUD stops at 4 in some.
  if tracks is [:audio(channel)] and channel > 2 {
    return Spelling { letters: "A{channel}", extra_channels: [] }
  }

  Spelling {
    letters: letters_for(tracks.has(:video), tracks.has(:audio(1)), tracks.has(:audio(2))),
    extra_channels: tracks.filter_map(track => {
      if track is :audio(channel) and channel > 2 { some(channel) } else { none }
    }),
  }
}

table letters_for(has_video: Bool, has_first: Bool, has_second: Bool) -> Str {
  false | false | false => "NONE"
  false | true  | false => "A"
  false | false | true  => "A2"
  false | true  | true  => "AA"
  true  | false | false => "V"
  true  | true  | false => "B"
  true  | false | true  => "A2/V"
  true  | true  | true  => "AA/V"
}
