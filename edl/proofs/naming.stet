// Lemmas about the names in comments that are copied or joined.

part of naming

pub proof fn copy_keeps_name(comment: [u8], direction: [u8], new_direction: [u8]) {
  require is_direction(direction), is_direction(new_direction)
  claim if copied_comment(comment, direction, new_direction) is some(line) {
    name_after(new_direction, line) == name_after(direction, comment)
      and (name_after("FROM ", line) is none or name_after("TO ", line) is none)
  }
}

pub proof fn has_one_label(comment: [u8]) {
  claim name_after("FROM ", comment) is none or name_after("TO ", comment) is none
  claim if is_source_file(comment) {
    name_after("FROM ", comment) is none and name_after("TO ", comment) is none
  }
}

pub proof fn copies_keep_names(comments: [[u8]], direction: [u8], new_direction: [u8]) {
  require is_direction(direction), is_direction(new_direction)

  spec copies = copied_comments(comments, direction, new_direction)
  spec names = if direction == "FROM " { from_names(comments) } else { to_names(comments) }
  claim from_names(copies) == if new_direction == "FROM " { names } else { [] }
  claim to_names(copies) == if new_direction == "TO " { names } else { [] }
  claim copies.size == names.size

  if comments.last() is some(last) {
    copies_keep_names(comments[..comments.size - 1], direction, new_direction)
    copy_keeps_name(last, direction, new_direction)
  }
}

pub proof fn cuts_keep_names_and_files(comments: [[u8]]) {
  claim from_names(cut_comments(comments)) == to_names(comments)
  claim source_files(cut_comments(comments)) == incoming_files(comments)

  if comments.last() is some(last) {
    cuts_keep_names_and_files(comments[..comments.size - 1])
    copy_keeps_name(last, "TO ", "FROM ")
    has_one_label(last)
    has_one_label(cut_comment(last))
  }
}

pub proof fn names_add_up(a: [[u8]], b: [[u8]]) {
  claim from_names(a + b) == from_names(a) + from_names(b)
  claim to_names(a + b) == to_names(a) + to_names(b)
}
