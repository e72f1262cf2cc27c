// The labels by which comments name clips.
//
// Under a cut, FROM names the clip that plays. Under a dissolve it names the one that fades out,
// and TO the one that plays on.

import ./assignment { cut_comment, cut_comments, from_clip, name_after, to_clip }

// Returns a dissolve's comments as they should read under a cut to its incoming clip.
pub fn for_cut(comments: [List<u8>]) -> List<List<u8>> {
  claim from_clip(result) == to_clip(comments)
  claim result == cut_comments(comments)

  var kept = List<List<u8>>()
  for at, comment in comments {
    invariant from_clip(kept) == to_clip(comments[..at])
    invariant kept == cut_comments(comments[..at])

    if relabel(comment) is some(line) { kept.push(line) }
  }

  kept
}

// Returns none for a comment that names the outgoing clip.
fn relabel(comment: [u8]) -> List<u8>? {
  claim result == cut_comment(comment)
  claim match result {
    some(line) => name_after("FROM ", line) == name_after("TO ", comment)
    none => name_after("TO ", comment) is none
  }

  text = (comment.strip_prefix("*") else comment).trim_start()
  if text.strip_prefix("FROM ") is some(name) and is_clip_name(name) { return none }
  if text.strip_prefix("TO ") is some(name) and is_clip_name(name) {
    return concat([comment[..comment.size - text.size], "FROM ", name])
  }

  copy comment
}

fn is_clip_name(text: [u8]) -> Bool {
  text.starts_with("CLIP NAME:") or text.starts_with("CLIP:") or text.starts_with("FILE:")
}
