// Lemmas about how markers stand beside names and files.

part of marker

pub proof fn markers_name_nothing(comment: [u8], timebase: Timebase) {
  claim if frame_named(comment, timebase) is not none {
    name_after("FROM ", comment) is none
      and name_after("TO ", comment) is none
      and not is_source_file(comment)
  }
}

pub proof fn cuts_keep_markers(comments: [[u8]], timebase: Timebase) {
  claim every marker: Marker {
    if frame_named(marker.comment, timebase) is not none {
      copies_of(marker, cut_comments(comments)) == copies_of(marker, comments)
    }
  }

  if comments.last() is some(last) {
    cuts_keep_markers(comments[..comments.size - 1], timebase)
    naming.copy_keeps_name(last, "TO ", "FROM ")
  }
}
