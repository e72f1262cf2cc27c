// Says what words and lines are, for the claims about reading and writing. None of it is built.

part proofs/words

pub spec fn is_blank(byte: u8) -> Bool { byte is ' ' | '\t' | '\n' | '\r' | 12 }

pub spec fn is_word(text: [u8]) -> Bool {
  text.size > 0 and every byte in text { byte != 0 and not is_blank(byte) }
}

pub spec fn has_no_break(text: [u8]) -> Bool {
  every byte in text { byte is not '\n' | '\r' }
}

// The text stays as it is when it's written on a line and read again.
pub spec fn is_line(text: [u8]) -> Bool {
  not text.has(0)
    and has_no_break(text)
    and (text.is_empty() or not (is_blank(text[0]) or is_blank(text[text.size - 1])))
}

pub spec fn is_gap(text: [u8]) -> Bool {
  text.size > 0 and every byte in text { byte == ' ' }
}

// The text is a line that has just these words.
pub spec fn has_words(text: [u8], words: [[u8]]) -> Bool {
  text.size > 0 and is_line(text) and text.word_list() == words
}

pub spec fn with_line_ends(lines: [[u8]]) -> [u8] { lines.flat_map(line => line + "\r\n".bytes) }
