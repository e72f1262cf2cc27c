// Finds a text's lines, and decides what kind each one is.

import ./format
import ./problem { Keyword }
import ./timecode { Timecode }

// A title and an FCM line hold what follows their keyword.
pub type Kind =
  | blank
  | title([u8])
  | frame_mode([u8])
  | channels
  | speed
  | split_edit
  | event
  | damaged_keyword(Keyword)
  | hidden_event
  | table_line
  | comment

const byte_order_mark: [u8] = [0xef, 0xbb, 0xbf]
const dos_end_of_file: [u8] = [0x1a]

pub fn with_plain_line_ends(text: [u8]) -> List<u8> {
  body = text.strip_suffix(dos_end_of_file) else text
  body.replace("\r\n", "\n").replace("\r", "\n")
}

// Where files were joined, their marks begin a line in the middle, and mustn't hide its keyword.
pub fn without_margins(line: [u8]) -> [u8] {
  claim result == format.content_of(line)

  var text = line.trim()
  loop {
    invariant text.trim() == text and format.content_of(text) == format.content_of(line)

    rest = text.strip_prefix(byte_order_mark) else text.strip_prefix(dos_end_of_file)
    text = (rest else return text).trim()
  }
}

// A line may pass several of these tests, and the first one decides.
pub fn kind_of(line: [u8], words: [[u8]]) -> Kind {
  proved require words == line.word_list()
  claim match result {
    :blank => format.kind_of(line) == :blank
    :title(title) => format.kind_of(line) == :title and line.strip_prefix("TITLE:") == title
    :frame_mode(mode) => format.kind_of(line) == :frame_mode and line.strip_prefix("FCM:") == mode
    :channels => format.kind_of(line) == :channels
    :speed => format.kind_of(line) == :speed
    :split_edit => format.kind_of(line) == :effect
    :event => format.kind_of(line) == :event
    :damaged_keyword(_) | :hidden_event => format.kind_of(line) == :damaged
    :table_line => format.kind_of(line) == :comment and format.is_table_line(line)
    :comment => format.kind_of(line) == :comment and not format.is_table_line(line)
  }

  first = words.first() else return :blank

  // Keywords come first, since their lines may have four timecodes as an event's does, and since
  // most would pass for damaged copies of themselves.
  if line.strip_prefix("TITLE:") is some(title) { return :title(title) }
  if line.strip_prefix("FCM:") is some(mode) { return :frame_mode(mode) }
  if first == "AUD" { return :channels }
  if first == "M2" { return :speed }
  if line.starts_with("SPLIT:") { return :split_edit }

  // Events come before damage, since every event ends like one. So a line with no asterisk that an
  // event has run on to is refused as a damaged event.
  if is_event(line, first) { return :event }

  // Damage comes before comments, since any line would pass for a comment.
  if keyword_like(line) is some(keyword) { return :damaged_keyword(keyword) }
  if ends_like_an_event(words) and not is_commented_out(line) { return :hidden_event }
  if is_table_line(line) { :table_line } else { :comment }
}

// A comment needs no asterisk. But a line without one that has an event's four timecodes is a
// damaged event, and taking that for a comment would lose its frames.
fn is_event(line: [u8], first_word: [u8]) -> Bool {
  if first_word.starts_with("*") { return false }
  first_word.all(byte => byte.is_digit()) or timecode.count_in(line) >= 4
}

// Returns the keyword that a line seems to begin with. AUD also begins words such as AUDIO, but an
// AUD line has no other letters.
fn keyword_like(line: [u8]) -> Keyword? {
  claim (result is not none) == format.begins_like_a_keyword(line)

  if line.starts_with_no_case_ascii("FCM") { return :frame_mode }
  if line.starts_with_no_case_ascii("M2") { return :speed }
  if line.starts_with_no_case_ascii("SPLIT:") { return :split }
  if line.starts_with_no_case_ascii("AUD") and not line[3..].any(byte => byte.is_letter()) {
    return :channels
  }

  none
}

// Where a line end is lost, the event after it becomes the end of a title or a comment.
pub fn ends_like_an_event(words: [[u8]]) -> Bool {
  claim result == format.end_in_timecodes(words)

  words.size >= 4 and words[words.size - 4..].all(word => Timecode.from_text(word) is not none)
}

fn is_commented_out(line: [u8]) -> Bool {
  claim result == format.is_commented_out(line)

  first = line.trim_start_chars("*").words().first() else return false
  first.all(byte => byte.is_digit())
}

// The table of full source names usually closes a list, but it's about every event.
fn is_table_line(line: [u8]) -> Bool { line.starts_with(">>> SOURCE") }
