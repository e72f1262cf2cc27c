// Says how comments name clips and their files, for the claims. None of it is built.
//
// labels.stet is the code that these check, so the two are kept apart however alike they look.

part proofs/naming

pub spec fn is_direction(text: [u8]) -> Bool { text == "FROM " or text == "TO " }

// A label stands at the start of a comment, after its asterisk and any blanks.
pub spec fn after_label(label: [u8], comment: [u8]) -> [u8]? {
  body = comment.strip_prefix("*") else comment
  body.trim_start_chars(ascii_set(" \t\n\r\u{c}")).strip_prefix(label)
}

// Returns the rest of a comment whose label begins with `direction`.
pub spec fn name_after(direction: [u8], comment: [u8]) -> [u8]? {
  name = try after_label(direction, comment)
  is_label =
    name.starts_with("CLIP NAME:") or name.starts_with("CLIP:") or name.starts_with("FILE:")
  if is_label { name } else { none }
}

pub spec fn from_names(comments: [[u8]]) -> [[u8]] {
  comments.filter_map(comment => name_after("FROM ", comment))
}

pub spec fn to_names(comments: [[u8]]) -> [[u8]] {
  comments.filter_map(comment => name_after("TO ", comment))
}

pub spec fn is_source_file(comment: [u8]) -> Bool {
  after_label("SOURCE FILE:", comment) is not none
}

pub spec fn source_files(comments: [[u8]]) -> [[u8]] { comments.filter(is_source_file) }

// A dissolve's files, apart from those whose nearest name above is the outgoing clip's.
pub spec fn incoming_files(comments: [[u8]]) -> [[u8]] {
  last = comments.last() else return []
  above = comments[..comments.size - 1]
  incoming_files(above)
    + if is_source_file(last) and not last_name_is_from(above) { [last] } else { [] }
}

pub spec fn last_name_is_from(comments: [[u8]]) -> Bool {
  last = comments.last() else return false
  name_after("FROM ", last) is not none
    or (name_after("TO ", last) is none and last_name_is_from(comments[..comments.size - 1]))
}

// A dissolve's comments, as they read under a cut to its incoming clip.
pub spec fn cut_comments(comments: [[u8]]) -> [[u8]] {
  last = comments.last() else return []
  above = comments[..comments.size - 1]
  is_outgoing =
    name_after("FROM ", last) is not none or (is_source_file(last) and last_name_is_from(above))
  cut_comments(above) + if is_outgoing { [] } else { [cut_comment(last)] }
}

pub spec fn cut_comment(comment: [u8]) -> [u8] {
  copied_comment(comment, "TO ", "FROM ") else comment
}

// The comments whose label begins with `direction`, as they read with `new_direction` in its place.
pub spec fn copied_comments(comments: [[u8]], direction: [u8], new_direction: [u8]) -> [[u8]] {
  comments.filter_map(comment => copied_comment(comment, direction, new_direction))
}

pub spec fn copied_comment(comment: [u8], direction: [u8], new_direction: [u8]) -> [u8]? {
  name = try name_after(direction, comment)
  comment[..comment.size - name.size - direction.size] + new_direction + name
}

// Either could stand for the other, even with more comments after it.
pub spec fn have_same_names_and_files(a: [[u8]], b: [[u8]]) -> Bool {
  from_names(a) == from_names(b)
    and to_names(a) == to_names(b)
    and source_files(a) == source_files(b)
    and incoming_files(a) == incoming_files(b)
    and last_name_is_from(a) == last_name_is_from(b)
}
