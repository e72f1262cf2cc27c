// The lines and helpers that this folder's tests share.

import dubbing { EditList, parse }

// The street plays for ten seconds from 01:00:00:00. The kitchen follows it by a cut, after a gap,
// or by a dissolve, which may have a lead: a cut of no frames that names what fades out.
pub const street_cut = "001 CALLE V C 00:00:10:00 00:00:20:00 01:00:00:00 01:00:10:00"
pub const kitchen_cut = "002 COCINA V C 00:01:00:00 00:01:15:00 01:00:10:00 01:00:25:00"
pub const street_lead = "002 CALLE V C 00:00:20:00 00:00:20:00 01:00:10:00 01:00:10:00"
pub const kitchen_dissolve = "002 COCINA V D 024 00:01:00:00 00:01:10:00 01:00:10:00 01:00:20:00"

pub const street_at_half_speed = "M2 CALLE 012.0 00:00:10:00"

pub const from_street = "* FROM CLIP NAME: calle.mov"

pub fn list_of(lines: [Str]) -> EditList { parse(lines.join("\n"), :fps24) }

pub fn comments_by_event(edits: EditList) -> List<List<Text>> {
  edits.events.map(event => event.comments.map(comment => comment.utf8_lossy()))
}
