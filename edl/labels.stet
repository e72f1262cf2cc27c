// The labels by which comments name clips and mark frames.
//
// Under a cut, FROM names the clip that plays. Under a dissolve it names the one that fades out,
// and TO the one that plays on. SOURCE FILE goes by the nearest of those names above it.

import ./marker
import ./naming { copied_comment, copied_comments, cut_comments, from_names, name_after, to_names }
import ./timecode { Frame, Timebase }

// How the label of a clip's name begins. LOC: and SOURCE FILE: are labels too, but have none.
pub table Direction | prefix: Str {
  from              | "FROM "
  to                | "TO "
}

// Returns the direction that names a line's own source.
pub fn playing_direction(is_cut: Bool) -> Direction {
  if is_cut { :from } else { :to }
}

pub fn has_name(comments: [List<u8>], direction: Direction) -> Bool {
  claim result
    == not (if direction == :from { from_names(comments) } else { to_names(comments) }).is_empty()

  comments.any(comment => name_in(comment, direction) is not none)
}

// Returns the comments that have `direction`, each with `new_direction` in its place.
pub fn copy_names(
  comments: [List<u8>],
  direction: Direction,
  new_direction: Direction,
) -> List<List<u8>> {
  claim result == copied_comments(comments, direction.prefix, new_direction.prefix)

  comments.filter_map(comment => with_direction(comment, direction, new_direction))
}

// Returns a dissolve's comments as they should read under a cut to its incoming clip.
pub fn for_cut(comments: [List<u8>]) -> List<List<u8>> {
  claim from_names(result) == to_names(comments)
  claim naming.source_files(result) == naming.incoming_files(comments)
  claim result == cut_comments(comments)

  proof naming.cuts_keep_names_and_files(comments)
  var kept = List<List<u8>>(), is_under_from = false
  for at, comment in comments {
    invariant kept == cut_comments(comments[..at])
    invariant is_under_from == naming.last_name_is_from(comments[..at])

    if name_in(comment, :from) is not none {
      is_under_from = true
    } else if with_direction(comment, :to, :from) is some(name) {
      is_under_from = false
      kept.push(name)
    } else if not (is_under_from and after_label("SOURCE FILE:", comment) is not none) {
      kept.push(copy comment)
    }
  }

  kept
}

// Returns the record frame that a marker names, or none for any other comment.
pub fn marked_frame(comment: [u8], timebase: Timebase) -> Frame? {
  claim result == marker.frame_named(comment, timebase)

  rest = try after_label("LOC:", comment)
  timecode.parse(try rest.words().first(), timebase) catch _ { return none }
}

// Returns none for a comment that doesn't have `direction`.
fn with_direction(comment: [u8], direction: Direction, new_direction: Direction) -> List<u8>? {
  claim result == copied_comment(comment, direction.prefix, new_direction.prefix)

  name = try name_in(comment, direction)
  concat([comment[..comment.size - name.size - direction.prefix.size], new_direction.prefix, name])
}

// Returns what follows the FROM or TO of a comment that has `direction`.
fn name_in(comment: [u8], direction: Direction) -> [u8]? {
  claim result == name_after(direction.prefix, comment)

  name = try after_label(direction.prefix, comment)
  if is_clip_name(name) { name } else { none }
}

fn after_label(label: [u8], comment: [u8]) -> [u8]? {
  claim result == naming.after_label(label, comment)

  (comment.strip_prefix("*") else comment).trim_start().strip_prefix(label)
}

fn is_clip_name(text: [u8]) -> Bool {
  text.starts_with("CLIP NAME:") or text.starts_with("CLIP:") or text.starts_with("FILE:")
}
