// The lines and helpers that this folder's tests share.

import dubbing { EditList, parse, split, timecode_to_frames }
import ../edl/written { lines_of, read_back }

// The street plays for ten seconds from 01:00:00:00. The kitchen follows it by a cut, after a gap,
// or by a dissolve, which may have a lead: a cut of no frames that names what fades out.
pub const street_cut = "001 CALLE V C 00:00:10:00 00:00:20:00 01:00:00:00 01:00:10:00"
pub const kitchen_cut = "002 COCINA V C 00:01:00:00 00:01:15:00 01:00:10:00 01:00:25:00"
pub const kitchen_after_gap = "002 COCINA V C 00:01:00:00 00:01:05:00 01:00:20:00 01:00:25:00"
pub const street_lead = "002 CALLE V C 00:00:20:00 00:00:20:00 01:00:10:00 01:00:10:00"
pub const kitchen_dissolve = "002 COCINA V D 024 00:01:00:00 00:01:10:00 01:00:10:00 01:00:20:00"

// This follows the kitchen's dissolve.
pub const fade_to_black = "003 BL V D 024 00:00:00:00 00:00:01:00 01:00:20:00 01:00:21:00"

// This is on a sound track, and plays beside the street.
pub const music = "002 MUSICA A C 00:00:00:00 00:00:10:00 01:00:00:00 01:00:10:00"

// At the second of these speeds, the street comes to a whole frame only once in 60.
pub const street_at_half_speed = "M2 CALLE 012.0 00:00:10:00"
pub const street_at_uneven_speed = "M2 CALLE 047.6 00:00:10:00"

pub const from_street = "* FROM CLIP NAME: calle.mov"
pub const to_kitchen = "* TO CLIP NAME: cocina.mov"
pub const from_kitchen = "* FROM CLIP NAME: cocina.mov"
pub const street_file = "* SOURCE FILE: calle.mov"
pub const kitchen_file = "* SOURCE FILE: cocina.mov"
pub const street_table_line = ">>> SOURCE CALLE CALLE_LARGO 060a2b"

// Editing programs often call every source AX, and then the names don't tell the lines apart.
pub fn as_ax(line: Str) -> Text { line.replace("CALLE", "AX").replace("COCINA", "AX") }

pub fn list_of(lines: [Str]) -> EditList { parse(lines.join("\n"), :fps24) }

// Returns each reel as it reads back, which has to be just as it was cut.
pub fn cut_and_read_back(edits: EditList, timecodes: [Str]) -> List<EditList> {
  boundaries = timecodes.map(text => timecode_to_frames(text, edits.timebase))
  split(edits, boundaries).map(reel => read_back(reel.edits))
}

pub fn lines_below_heading(edits: EditList) -> List<Text> { copy lines_of(edits)[2..] }

pub fn comments_by_event(edits: EditList) -> List<List<Text>> {
  edits.events.map(event => event.comments.map(comment => comment.utf8_lossy()))
}
