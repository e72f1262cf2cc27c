// Clip names in generated lists, against models that never read a comment.

import dubbing { EditList, events, frames_to_timecode, parse, split }
import ../edl/written { read_back }
import ./fixtures {
  as_ax, cut_and_read_back, fade_to_black, from_street, kitchen_dissolve, street_cut, street_lead,
}

table Margin | bytes: [u8] | allows_label: Bool {
  bare       | ""          | true
  asterisk   | "*"         | true
  space      | "* "        | true
  blanks     | "* \t "     | true
  asterisks  | "** "       | false
  note       | "* NOTE "   | false
}

table Opening | bytes: [u8] {
  outgoing    | "FROM "
  incoming    | "TO "
  lower_from  | "From "
  lower_to    | "to "
  spaced_to   | "TO  "
  joined_from | "FROM"
  source      | "SOURCE "
}

table Subject | bytes: [u8]  | is_label: Bool {
  clip_name   | "CLIP NAME:" | true
  clip        | "CLIP:"      | true
  file        | "FILE:"      | true
  no_colon    | "CLIP NAME"  | false
  lower       | "file:"      | false
  other       | "FILE NAME:" | false
}

table Ending | bytes: [u8] {
  nothing    | ""
  name       | " a.mov"
  labels     | "TO FILE: b FROM CLIP: c"
  legacy     | [' ', 0xf1]
}

// A comment that's made of parts, so that a test knows its label without reading it.
data Remark { margin: Margin, opening: Opening, subject: Subject, ending: Ending }

fn Remark.line(self) -> List<u8> {
  concat([@margin.bytes, @opening.bytes, @subject.bytes, @ending.bytes])
}

fn Remark.has_label(self) -> Bool { @margin.allows_label and @subject.is_label }

fn Remark.is_name(self) -> Bool { @has_label() and @opening is :outgoing | :incoming }

fn Remark.under_a_cut(self, above: [Remark]) -> Remark? {
  if not @has_label() { return self }
  match @opening {
    :outgoing => none
    :incoming => Remark { ..self, opening: :outgoing }
    :source if @subject == :file and above.last_where(Remark.is_name)?.opening == :outgoing => none
    else => self
  }
}

fn under_a_cut(remarks: [Remark]) -> List<Remark> {
  var kept = List<Remark>()
  for at, remark in remarks {
    if remark.under_a_cut(remarks[..at]) is some(line) { kept.push(line) }
  }

  kept
}

// The street and then the kitchen, with some comments under the first line of event 002 and some
// under its second. A cut has just the second line, so it gets them all.
fn list_with_remarks(transition: Str, first: [Remark], second: [Remark]) -> EditList {
  lead = copy as_ax(street_lead).bytes
  main = copy as_ax(kitchen_dissolve).replace("D 024", transition).bytes
  event = if transition == "C" {
    [main] + (first + second).map(Remark.line)
  } else {
    [lead] + first.map(Remark.line) + [main] + second.map(Remark.line)
  }

  above = "TITLE: CAP 1\nFCM: NON-DROP FRAME\n{as_ax(street_cut)}\n{from_street}\n"
  parse(concat([above, event.join("\n")]), :fps30)
}

test "an event's comments become a cut's just where it loses its dissolve" (
  first: List<Remark>,
  second: List<Remark>,
) {
  transition = each("D 024", "D 000", "C")
  remarks = first + second
  as_given = remarks.map(Remark.line)
  as_a_cut = under_a_cut(remarks).map(Remark.line)

  edits = read_back(list_with_remarks(transition, first, second))
  reels = cut_and_read_back(edits, ["01:00:10:12", "01:00:10:13", "01:00:15:00"])
  for part in [edits] + reels[1..] {
    event = events(part).last() else panic("each reel has some of event 002")
    is_new_cut = transition != "C" and event.dissolve is none
    expect event.comments == if is_new_cut { as_a_cut } else { as_given }
  }
}

table Entrance | transition: Str | label: Str {
  cut          | "C"             | "FROM"
  dissolve     | "D 012"         | "TO"
  no_frames    | "D 000"         | "TO"
}

// Returns the remarks that have a label, with `new_label` in its place.
fn copies(remarks: [Remark], label: Opening, new_label: Opening) -> List<Remark> {
  remarks
    .filter(remark => remark.has_label() and remark.opening == label)
    .map(remark => Remark { ..remark, opening: new_label })
}

fn Entrance.comments(self, remarks: [Remark]) -> List<List<u8>> {
  (if self == :no_frames { under_a_cut(remarks) } else { copy remarks }).map(Remark.line)
}

test "a line that doesn't name the clip that it shares gets just the other's names, byte for byte" (
  above: List<Remark>,
  below: List<Remark>,
) {
  (first, second) = (each(Entrance.all), each(Entrance.dissolve, :no_frames))

  // If the line above is a dissolve, some of its comments stand under its own lead.
  under_lead = if first == :cut { 0 } else { above.size / 2 }
  lines = (if first == :cut { [] } else { [copy as_ax(street_lead).bytes] })
    + above[..under_lead].map(Remark.line)
    + [copy as_ax(kitchen_dissolve).replace("D 024", first.transition).bytes]
    + above[under_lead..].map(Remark.line)
    + [copy fade_to_black.replace("D 024", second.transition).bytes]
    + below.map(Remark.line)
  edits = read_back(parse(lines.join("\n"), :fps24))

  label: Opening = if first == :cut { :outgoing } else { :incoming }
  (upward, downward) = (copies(below, :outgoing, label), copies(above, label, :outgoing))
  expect events(edits).map(event => event.comments) == [
    first.comments(if downward.is_empty() { above + upward } else { above }),
    second.comments(if upward.is_empty() { downward + below } else { below }),
  ]
}

// Each shot lasts a second, and plays a clip of its own. A lead brings in another to fade out, but
// at the same source frame, so that only the names tell them apart.
data Shot {
  entrance: Entrance,
  has_lead: Bool,
  is_renumbered: Bool,
  is_named: Bool,
  names_outgoing: Bool,
}

type Shots = List<Shot> where 2 <= it.size <= 8

fn carries_on(shots: [Shot], at: Int) -> Bool {
  0 < at < shots.size and shots[at].entrance != :cut and not shots[at].has_lead
}

fn outgoing_clip(shots: [Shot], at: Int) -> Text {
  if carries_on(shots, at) { "shot {at - 1}" } else { "lead {at}" }
}

fn film_of(shots: [Shot]) -> EditList {
  var text = "", number = 1
  for at, shot in shots {
    (start, end) = (frames_to_timecode(24 * at, :fps24), frames_to_timecode(24 * at + 24, :fps24))
    if shot.is_renumbered { number += 1 }
    if shot.entrance != :cut and not carries_on(shots, at) {
      text.add("{number} AX V C {start} {start} {start} {start}\n")
    }

    text.add("{number} AX V {shot.entrance.transition} {start} {end} {start} {end}\n")
    if shot.entrance != :cut and shot.names_outgoing {
      text.add("FROM CLIP: {outgoing_clip(shots, at)}\n")
    }

    if shot.is_named { text.add("{shot.entrance.label} CLIP: shot {at}\n") }
  }

  parse(text, :fps24)
}

// This doesn't go by format.stet, and knows each frame's clip without reading a comment.
test "a reel names each clip that either line named, and never names another" (shots: Shots) {
  edits = film_of(shots)
  for boundary in 4..24 * shots.size by 4 {
    for reel in split(edits, [boundary]) {
      for event in events(read_back(reel.edits)) {
        at = event.start / 24
        var names = List<Text>()
        if event.dissolve is not none
            and (shots[at].names_outgoing or (carries_on(shots, at) and shots[at - 1].is_named)) {
          names.push("FROM CLIP: {outgoing_clip(shots, at)}")
        }

        if shots[at].is_named or (carries_on(shots, at + 1) and shots[at + 1].names_outgoing) {
          names.push("{if event.dissolve is none { "FROM" } else { "TO" }} CLIP: shot {at}")
        }

        expect event.comments.map(comment => comment.utf8_lossy()) == names
      }
    }
  }
}
