// Lemmas about how words and lines are joined and found again.

part of words

pub proof fn splits_into_words(text: [u8]) {
  require not text.has(0)
  decreases text.size
  claim every word in text.word_list() { is_word(word) }

  start = text.word_start(0)
  if start < text.size { splits_into_words(text[text.word_end(start + 1)..]) }
}

pub proof fn begins_with_word(word: [u8], rest: [u8]) {
  require is_word(word), rest.is_empty() or is_blank(rest[0])
  claim (word + rest).word_list() == [word] + rest.word_list()
}

pub proof fn skips_blanks(blanks: [u8], rest: [u8]) {
  require every byte in blanks { is_blank(byte) }
  claim (blanks + rest).word_list() == rest.word_list()

  if blanks.size > 0 { skips_blanks(blanks[1..], rest) }
}

pub proof fn parts_have_no_break(text: [u8]) {
  require not text.has('\r')
  decreases text.size
  claim every part in text.parts('\n') { has_no_break(part) }

  end = text.find_or_end('\n')
  if end < text.size { parts_have_no_break(text[end + 1..]) }
}

pub proof fn loses_every_return(text: [u8]) {
  decreases text.size
  claim not text.replace("\r", "\n").has('\r')

  if text.find_bytes("\r") is some(at) { loses_every_return(text[at + 1..]) }
}

pub proof fn adds_words(line: [u8], words: [[u8]], gap: [u8], more: [u8], added: [[u8]]) {
  require has_words(line, words), is_gap(gap), has_words(more, added)
  claim has_words(line + gap + more, words + added)

  words_add_up(line, gap + more)
}

pub proof fn joins_words(words: [[u8]], gap: [u8]) {
  require words.size > 0, is_gap(gap), every word in words { is_word(word) }
  claim has_words(words.join(gap), words)

  (others, last) = (words[..words.size - 1], words[words.size - 1])
  if others.size > 0 {
    joins_words(others, gap)
    adds_words(others.join(gap), others, gap, last, [last])
  }
}

pub proof fn words_add_up(text: [u8], rest: [u8]) {
  require not text.has(0), rest.size > 0, is_blank(rest[0])
  decreases text.size
  claim (text + rest).word_list() == text.word_list() + rest.word_list()

  if text.size > 0 and is_blank(text[0]) {
    words_add_up(text[1..], rest)
  } else if text.size > 0 {
    end = text.word_end(1)
    words_add_up(text[end..], rest)
  }
}

// Lines that end in CR LF are found again, one at a time.
pub proof fn replaces_line_end(line: [u8], rest: [u8]) {
  require has_no_break(line)
  claim (line + "\r\n".bytes + rest).replace("\r\n", "\n")
    == line + "\n".bytes + rest.replace("\r\n", "\n")

  text = line + "\r\n".bytes + rest
  prove appears_at(text, "\r\n", line.size)
}

pub proof fn splits_into_lines(lines: [[u8]]) {
  require every line in lines { has_no_break(line) }
  claim not with_line_ends(lines).replace("\r\n", "\n").has('\r')
  claim with_line_ends(lines).replace("\r\n", "\n").parts('\n') == lines + [[]]

  if lines.size > 0 {
    rest = with_line_ends(lines[1..])
    splits_into_lines(lines[1..])
    prove with_line_ends(lines) == lines[0] + "\r\n".bytes + rest
    replaces_line_end(lines[0], rest)
  }
}
