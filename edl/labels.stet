// The labels by which comments name clips.
//
// Under a cut, FROM names the clip that plays. Under a dissolve it names the one that fades out,
// and TO the one that plays on.

import ./assignment {
  copied_comment, copied_comments, cut_comments, from_clip, name_after, to_clip,
}

pub table Label | prefix: Str {
  from          | "FROM "
  to            | "TO "
}

// Returns the label that names a line's own source.
pub fn for_playing(is_cut: Bool) -> Label {
  if is_cut { :from } else { :to }
}

pub fn has_name(comments: [List<u8>], label: Label) -> Bool {
  claim result
    == not (if label == :from { from_clip(comments) } else { to_clip(comments) }).is_empty()

  comments.any(comment => name_in(comment, label) is not none)
}

// Returns the comments that have `label`, each with `new_label` in its place.
pub fn copy_names(comments: [List<u8>], label: Label, new_label: Label) -> List<List<u8>> {
  claim result == copied_comments(comments, label.prefix, new_label.prefix)

  comments.filter_map(comment => relabel(comment, label, new_label))
}

// Returns a dissolve's comments as they should read under a cut to its incoming clip.
pub fn for_cut(comments: [List<u8>]) -> List<List<u8>> {
  claim from_clip(result) == to_clip(comments)
  claim assignment.source_files(result) == assignment.incoming_files(comments)
  claim result == cut_comments(comments)

  var kept = List<List<u8>>()
  for at, comment in comments {
    invariant kept == cut_comments(comments[..at])

    if name_in(comment, :from) is none { kept.push(relabel(comment, :to, :from) else copy comment) }
  }

  kept
}

// Returns none for a comment that doesn't have `label`.
fn relabel(comment: [u8], label: Label, new_label: Label) -> List<u8>? {
  claim result == copied_comment(comment, label.prefix, new_label.prefix)

  name = try name_in(comment, label)
  concat([comment[..comment.size - name.size - label.prefix.size], new_label.prefix, name])
}

// Returns what follows the FROM or TO of a comment that has `label`.
fn name_in(comment: [u8], label: Label) -> [u8]? {
  claim result == name_after(label.prefix, comment)

  name = try (comment.strip_prefix("*") else comment).trim_start().strip_prefix(label.prefix)
  if is_clip_name(name) { name } else { none }
}

fn is_clip_name(text: [u8]) -> Bool {
  text.starts_with("CLIP NAME:") or text.starts_with("CLIP:") or text.starts_with("FILE:")
}
