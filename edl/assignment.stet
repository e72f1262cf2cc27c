// Says what a list means, frame by frame, for the claims about it. None of it is built.

part proofs/assignment

import ./list { Event, Source }
import ./speeds
import ./tracks { Track }

// One frame of one track of the episode, and the source frame that fills it.
pub data Assignment {
  track: Track,
  frame: Int,
  source: Source,
  clip: Clip,
  // The SOURCE FILE comments that go with that source.
  files: List<List<u8>>,
  blend: Blend?,
}

// In a dissolve, the frame that's fading out, and how far the dissolve has gone.
pub data Blend { outgoing: Source, clip: Clip, step: Int, steps: Int }

// What the comments call a source, such as `CLIP NAME: calle.mov` and `FILE: /calle.mov`.
pub type Clip = List<List<u8>>

pub spec fn assigns(event: Event, assignment: Assignment) -> Bool {
  offset = assignment.frame - event.start
  event.tracks.has(assignment.track)
    and event.start <= assignment.frame < event.end
    and is_ahead(assignment.source, event.source, offset)
    and assignment.clip == playing_clip(event)
    and assignment.files == playing_files(event)
    and if event.dissolve is some(mix) and offset < mix.frames {
      assignment.blend is some(blend)
        and is_ahead(blend.outgoing, mix.outgoing, offset)
        and blend.clip == from_clip(event.comments)
        and blend.step == offset
        and blend.steps == mix.frames
    } else {
      assignment.blend is none
    }
}

// Whether `origin` has got to `place` after `offset` record frames.
pub spec fn is_ahead(place: Source, origin: Source, offset: Int) -> Bool {
  place.name == origin.name
    and place.timebase == origin.timebase
    and place.speed == origin.speed
    and place.frame == frame_ahead(origin, offset)
}

pub spec fn frame_ahead(origin: Source, offset: Int) -> Int {
  speeds.frame_after(origin.frame, origin.timebase, origin.speed, offset)
}

// Under a cut, FROM names the clip that plays. Under a dissolve, it names the one that fades out.
pub spec fn playing_clip(event: Event) -> [[u8]] {
  if event.dissolve is none { from_clip(event.comments) } else { to_clip(event.comments) }
}

pub spec fn from_clip(comments: [[u8]]) -> [[u8]] {
  comments.filter_map(comment => name_after("FROM ", comment))
}

pub spec fn to_clip(comments: [[u8]]) -> [[u8]] {
  comments.filter_map(comment => name_after("TO ", comment))
}

// A cut has one source, so every file that its comments give is taken for that one's.
pub spec fn playing_files(event: Event) -> [[u8]] {
  if event.dissolve is none { source_files(event.comments) } else { incoming_files(event.comments) }
}

pub spec fn source_files(comments: [[u8]]) -> [[u8]] { comments.filter(is_source_file) }

pub spec fn is_source_file(comment: [u8]) -> Bool {
  after_label("SOURCE FILE:", comment) is not none
}

// A dissolve's files, apart from those whose nearest name above is the outgoing clip's.
pub spec fn incoming_files(comments: [[u8]]) -> [[u8]] {
  last = comments.last() else return []
  above = comments[..comments.size - 1]
  incoming_files(above)
    + if is_source_file(last) and not last_name_is_from(above) { [last] } else { [] }
}

pub spec fn last_name_is_from(comments: [[u8]]) -> Bool {
  last = comments.last() else return false
  name_after("FROM ", last) is not none
    or (name_after("TO ", last) is none and last_name_is_from(comments[..comments.size - 1]))
}

// A label stands at the start of a comment, after its asterisk and any blanks.
pub spec fn after_label(label: [u8], comment: [u8]) -> [u8]? {
  body = comment.strip_prefix("*") else comment
  body.trim_start_chars(ascii_set(" \t\n\r\u{c}")).strip_prefix(label)
}

// Returns the rest of a comment whose label begins with `direction`.
pub spec fn name_after(direction: [u8], comment: [u8]) -> [u8]? {
  name = try after_label(direction, comment)
  is_label =
    name.starts_with("CLIP NAME:") or name.starts_with("CLIP:") or name.starts_with("FILE:")
  if is_label { name } else { none }
}

// A dissolve's comments, as they read under a cut to its incoming clip.
pub spec fn cut_comments(comments: [[u8]]) -> [[u8]] {
  last = comments.last() else return []
  above = comments[..comments.size - 1]
  is_outgoing =
    name_after("FROM ", last) is not none or (is_source_file(last) and last_name_is_from(above))
  cut_comments(above) + if is_outgoing { [] } else { [cut_comment(last)] }
}

pub spec fn cut_comment(comment: [u8]) -> [u8] {
  copied_comment(comment, "TO ", "FROM ") else comment
}

// The comments whose label begins with `direction`, as they read with `new_direction` in its place.
pub spec fn copied_comments(comments: [[u8]], direction: [u8], new_direction: [u8]) -> [[u8]] {
  comments.filter_map(comment => copied_comment(comment, direction, new_direction))
}

pub spec fn copied_comment(comment: [u8], direction: [u8], new_direction: [u8]) -> [u8]? {
  name = try name_after(direction, comment)
  comment[..comment.size - name.size - direction.size] + new_direction + name
}
