// Facts about words and lines, for the claims about reading and writing. None of it is built.

pub spec fn is_blank(byte: u8) -> Bool { byte is ' ' | '\t' | '\n' | '\r' | 12 }

pub spec fn is_word(text: [u8]) -> Bool {
  text.size > 0 and every byte in text { byte != 0 and not is_blank(byte) }
}

pub spec fn has_no_break(text: [u8]) -> Bool {
  every byte in text { byte is not '\n' | '\r' }
}

// The text stays as it is when it's written on a line and read again.
pub spec fn is_line(text: [u8]) -> Bool {
  not text.has(0)
    and has_no_break(text)
    and (text.is_empty() or not (is_blank(text[0]) or is_blank(text[text.size - 1])))
}

pub proof fn trims_to_a_line(text: [u8]) {
  require has_no_break(text), not text.trim().has(0)
  claim is_line(text.trim())
}

pub proof fn splits_into_words(text: [u8]) {
  require not text.has(0)
  decreases text.size
  claim every word in text.word_list() { is_word(word) }

  start = text.word_start(0)
  if start < text.size { splits_into_words(text[text.word_end(start + 1)..]) }
}

pub proof fn skips_blank(byte: u8, rest: [u8]) {
  require is_blank(byte)
  claim ([byte] + rest).word_list() == rest.word_list()

  text = [byte] + rest
  start = rest.word_start(0)
  prove text.word_start(0) == start + 1
  if start < rest.size {
    end = rest.word_end(start + 1)
    prove text.word_end(start + 2) == end + 1
    prove text[start + 1..end + 1] == rest[start..end] and text[end + 1..] == rest[end..]
  }
}

pub proof fn begins_with_word(word: [u8], rest: [u8]) {
  require is_word(word), rest.is_empty() or is_blank(rest[0])
  claim (word + rest).word_list() == [word] + rest.word_list()

  text = word + rest
  prove text.word_start(0) == 0
  prove text.word_end(1) == word.size
  prove text[0..word.size] == word and text[word.size..] == rest
}

pub proof fn parts_have_no_break(text: [u8]) {
  require not text.has('\r')
  decreases text.size
  claim every part in text.parts('\n') { has_no_break(part) }

  end = text.find_or_end('\n')
  if end < text.size { parts_have_no_break(text[end + 1..]) }
}

pub proof fn loses_every_return(text: [u8]) {
  decreases text.size
  claim not text.replace("\r", "\n").has('\r')

  if text.find_bytes("\r") is some(at) { loses_every_return(text[at + 1..]) }
}

pub spec fn is_gap(text: [u8]) -> Bool {
  text.size > 0 and every byte in text { byte == ' ' }
}

// The text is a line that has just these words.
pub spec fn has_words(text: [u8], words: [[u8]]) -> Bool {
  text.size > 0 and is_line(text) and text.word_list() == words
}

pub proof fn one_word(word: [u8]) {
  require is_word(word)
  claim has_words(word, [word])

  begins_with_word(word, [])
}

pub proof fn adds_words(line: [u8], words: [[u8]], gap: [u8], more: [u8], added: [[u8]]) {
  require has_words(line, words), is_gap(gap), has_words(more, added)
  claim has_words(line + gap + more, words + added)

  words_add_up(line, gap + more)
  skips_gap(gap, more)
}

pub proof fn joins_words(words: [[u8]], gap: [u8]) {
  require words.size > 0, is_gap(gap), every word in words { is_word(word) }
  claim has_words(words.join(gap), words)

  (others, last) = (words[..words.size - 1], words[words.size - 1])
  one_word(last)
  if others.size > 0 {
    joins_words(others, gap)
    adds_words(others.join(gap), others, gap, last, [last])
  }
}

proof fn skips_gap(gap: [u8], rest: [u8]) {
  require every byte in gap { byte == ' ' }
  claim (gap + rest).word_list() == rest.word_list()

  if gap.size > 0 {
    skips_gap(gap[1..], rest)
    skips_blank(' ', gap[1..] + rest)
    prove gap + rest == [' '] + (gap[1..] + rest)
  }
}

proof fn words_add_up(text: [u8], rest: [u8]) {
  require not text.has(0), rest.size > 0, is_blank(rest[0])
  decreases text.size
  claim (text + rest).word_list() == text.word_list() + rest.word_list()

  if text.size > 0 and is_blank(text[0]) {
    words_add_up(text[1..], rest)
    skips_blank(text[0], text[1..])
    skips_blank(text[0], text[1..] + rest)
    prove text == [text[0]] + text[1..] and text + rest == [text[0]] + (text[1..] + rest)
  } else if text.size > 0 {
    end = text.word_end(1)
    words_add_up(text[end..], rest)
    begins_with_word(text[..end], text[end..])
    begins_with_word(text[..end], text[end..] + rest)
    prove text == text[..end] + text[end..] and text + rest == text[..end] + (text[end..] + rest)
  }
}

pub proof fn replaces_nothing(text: [u8], part: [u8], by: [u8]) {
  require part.size > 0, not text.has(part[0])
  claim text.replace(part, by) == text
}

// Lines that end in CR LF are found again, one at a time.
pub proof fn replaces_line_end(line: [u8], rest: [u8]) {
  require has_no_break(line)
  claim (line + "\r\n".bytes + rest).replace("\r\n", "\n")
    == line + "\n".bytes + rest.replace("\r\n", "\n")

  text = line + "\r\n".bytes + rest
  prove appears_at(text, "\r\n", line.size)
  prove text.find_bytes("\r\n") == line.size
  prove text[..line.size] == line and text[line.size + 2..] == rest
}

pub spec fn with_line_ends(lines: [[u8]]) -> [u8] { lines.flat_map(line => line + "\r\n".bytes) }

pub proof fn splits_into_lines(lines: [[u8]]) {
  require every line in lines { has_no_break(line) }
  claim not with_line_ends(lines).replace("\r\n", "\n").has('\r')
  claim with_line_ends(lines).replace("\r\n", "\n").parts('\n') == lines + [[]]

  if lines.size > 0 {
    rest = with_line_ends(lines[1..])
    splits_into_lines(lines[1..])
    prove with_line_ends(lines) == lines[0] + "\r\n".bytes + rest
    replaces_line_end(lines[0], rest)
    parts_join(lines[0], '\n', rest.replace("\r\n", "\n"))
  }
}
