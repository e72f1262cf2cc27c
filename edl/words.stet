// Facts about words and lines, for the claims about reading and writing. None of it is built.

pub spec fn is_blank(byte: u8) -> Bool { byte is ' ' | '\t' | '\n' | '\r' | 12 }

pub spec fn is_word(text: [u8]) -> Bool {
  text.size > 0 and every byte in text { byte != 0 and not is_blank(byte) }
}

pub spec fn has_no_break(text: [u8]) -> Bool {
  every byte in text { byte is not '\n' | '\r' }
}

// The text stays as it is when it's written on a line and read again.
pub spec fn is_line(text: [u8]) -> Bool {
  not text.has(0)
    and has_no_break(text)
    and (text.is_empty() or not (is_blank(text[0]) or is_blank(text[text.size - 1])))
}

pub proof fn trims_to_a_line(text: [u8]) {
  require has_no_break(text), not text.trim().has(0)
  claim is_line(text.trim())
}

pub proof fn splits_into_words(text: [u8]) {
  require not text.has(0)
  decreases text.size
  claim every word in text.word_list() { is_word(word) }

  start = text.word_start(0)
  if start < text.size { splits_into_words(text[text.word_end(start + 1)..]) }
}

pub proof fn skips_blank(byte: u8, rest: [u8]) {
  require is_blank(byte)
  claim ([byte] + rest).word_list() == rest.word_list()

  text = [byte] + rest
  start = rest.word_start(0)
  prove text.word_start(0) == start + 1
  if start < rest.size {
    end = rest.word_end(start + 1)
    prove text.word_end(start + 2) == end + 1
    prove text[start + 1..end + 1] == rest[start..end] and text[end + 1..] == rest[end..]
  }
}

pub proof fn begins_with_word(word: [u8], rest: [u8]) {
  require is_word(word), rest.is_empty() or is_blank(rest[0])
  claim (word + rest).word_list() == [word] + rest.word_list()

  text = word + rest
  prove text.word_start(0) == 0
  prove text.word_end(1) == word.size
  prove text[0..word.size] == word and text[word.size..] == rest
}

pub proof fn parts_have_no_break(text: [u8]) {
  require not text.has('\r')
  decreases text.size
  claim every part in text.parts('\n') { has_no_break(part) }

  end = text.find_or_end('\n')
  if end < text.size { parts_have_no_break(text[end + 1..]) }
}

pub proof fn loses_every_return(text: [u8]) {
  decreases text.size
  claim not text.replace("\r", "\n").has('\r')

  if text.find_bytes("\r") is some(at) { loses_every_return(text[at + 1..]) }
}
