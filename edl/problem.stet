// Why a list was refused.

import ./timecode { TimecodeProblem }
import ./tracks

// Lines are counted from 1.
pub data BadList { line: Int, reason: Reason }

pub type Reason =
  | not_text
  | not_an_edit_list
  | second_title
  | bad_frame_mode
  | no_drop_frame_at_this_rate
  | bad_event
  | bad_tracks
  | bad_timecode(TimecodeProblem)
  | unsupported_effect
  | no_frames
  | lengths_differ
  | dissolve_from_nothing
  | dissolve_too_long
  | channel_too_high
  | bad_speed_change
  | speed_fits_no_line
  | too_many_speeds
  | hidden_event
  | damaged_keyword(Keyword)

pub table Keyword | spelling: Str {
  frame_mode      | "FCM"
  speed           | "M2"
  split           | "SPLIT:"
  channels        | "AUD"
}

pub BadList is Shown {
  fn text(self) -> Text { "line {@line}: {explain(@reason)}" }
}

fn explain(reason: Reason) -> Text {
  match reason {
    :not_text => "there's a zero byte, so this isn't plain text (is it UTF-16?)"
    :not_an_edit_list => "there's no title, FCM line or event"
    :second_title => "there's a second title, as if two lists were joined"
    :bad_frame_mode => "FCM has to be DROP FRAME or NON-DROP FRAME"
    :no_drop_frame_at_this_rate => "this frame rate has no drop-frame timecode"
    :bad_event => "an event needs a number, a source, tracks, a transition and four timecodes"
    :bad_tracks => "the event's tracks are missing or unknown"
    :bad_timecode(problem) => "{problem}"
    :unsupported_effect => "wipes, keys and split edits aren't supported"
    :no_frames => "the event has to end after it starts"
    :lengths_differ => "the source and record timecodes give different lengths"
    :dissolve_from_nothing =>
      "a dissolve has to follow a line on the same tracks that ends where it starts"
    :dissolve_too_long => "the dissolve is longer than its event"
    :channel_too_high => "the highest audio channel is {tracks.highest_channel}"
    :bad_speed_change => "an M2 line needs just a source, a speed such as 012.5 and a timecode"
    :speed_fits_no_line => "the M2 line's source and timecode don't fit the event above it"
    :too_many_speeds => "there's one M2 line too many for this source"
    :hidden_event =>
      "an event seems to have run on to the end of this line, as if a line end were lost"
    :damaged_keyword(keyword) => "this seems to be a damaged {keyword.spelling} line, "
      + "but if it's a comment, put an asterisk before it"
  }
}
