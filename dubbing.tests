// A thorough run also damages this sample, and expects no panic.
const episode: [u8] = embed "examples/episode.edl"

test "an episode is read, checked, cut and written" {
  edits = parse(episode, :fps30)
  expect title(edits) == "LA CASA AZUL 12" and timebase(edits) == :fps30_drop
  expect events(edits).size == 6 and comments(edits).is_empty()
  expect write(edits).replace("\r\n", "\n") == episode
  expect find_flaws(edits).map(finding => finding.track) == [:audio(2), :audio(1)]

  cut = split(edits, [timecode_to_frames("01:10:00;00", :fps30_drop)])
  expect cut.map(reel => frames_to_timecode(reel.start, :fps30_drop))
    == ["01:00:00;00", "01:10:01;00"]
}

test "a list that's still accepted after an edit is written so that it reads the same" (
  at: u16,
  byte: u8,
) {
  var text = copy episode
  text[Int(at) % text.size] = byte
  edits = parse(text, :fps30) catch _ { return }
  expect parse(write(edits), :fps30) == edits
}

test "a frame count outside the day has no timecode" {
  expect frames_to_timecode(each(-1, 2_589_408), :fps30_drop) fails :out_of_range
  expect frames_to_timecode(2_589_407, :fps30_drop) == "23:59:59;29"
}

const chapter = """
  TITLE: CAP 104
  FCM: NON-DROP FRAME
  001  AX  V  C      00:00:00:00 00:00:20:00 01:00:00:00 01:00:20:00
  * FROM CLIP NAME: calle.mov
  002  AX  V  C      00:00:20:00 00:00:20:00 01:00:20:00 01:00:20:00
  002  AX  V  D 030  00:10:00:00 00:10:20:00 01:00:20:00 01:00:40:00

  """

const street = "* FROM CLIP NAME: calle.mov"
const to_kitchen = "* TO CLIP NAME: cocina.mov"
const from_kitchen = "* FROM CLIP NAME: cocina.mov"
const street_to_kitchen = "{street}\n{to_kitchen}\n* toma 2"
const kitchen = "{from_kitchen}\n* toma 2"

fn cut_at(edits: EditList, timecodes: [Str]) -> List<EditList> {
  boundaries = timecodes.map(text => timecode_to_frames(text, edits.timebase))
  split(edits, boundaries).map(reel => reel.edits)
}

// Describes each event by its transition, its first source frame and its comments. The list's text
// has to say the same.
fn outline(edits: EditList) -> List<Text> {
  expect parse(write(edits), edits.timebase) == edits

  events(edits).map(event => {
    transition = if event.dissolve is none { "C" } else { "D" }
    lines = event.comments.map(comment => comment.utf8_lossy()).join("\n")
    "{transition} {frames_to_timecode(event.source.frame, edits.timebase)}\n{lines}"
  })
}

test "a reel that begins after a dissolve names the clip that plays on" {
  edits = parse(chapter + street_to_kitchen, :fps30)
  expect cut_at(edits, ["01:00:30:00"]).map(outline) == [
    ["C 00:00:00:00\n{street}", "D 00:10:00:00\n{street_to_kitchen}"],
    ["C 00:10:10:00\n{kitchen}"],
  ]
}

test "a boundary that moves out of a dissolve leaves both names with the dissolve" {
  edits = parse(chapter + street_to_kitchen, :fps30)
  expect outline(cut_at(edits, ["01:00:20:16"])[1]) == ["C 00:10:01:00\n{kitchen}"]
  expect outline(cut_at(edits, ["01:00:20:15"])[1]) == ["D 00:10:00:00\n{street_to_kitchen}"]
}

test "every part of an event names its clip, however often it's cut" {
  edits = parse(chapter + street_to_kitchen, :fps30)
  parts = cut_at(edits, ["01:00:10:00", "01:00:25:00", "01:00:30:00"])
  expect parts.map(outline) == [
    ["C 00:00:00:00\n{street}"],
    ["C 00:00:10:00\n{street}", "D 00:10:00:00\n{street_to_kitchen}"],
    ["C 00:10:05:00\n{kitchen}"],
    ["C 00:10:10:00\n{kitchen}"],
  ]
  expect cut_at(parts[3], ["01:00:35:00"]).map(outline)
    == [["C 00:10:10:00\n{kitchen}"], ["C 00:10:15:00\n{kitchen}"]]
}

test "the black after a fade names no clip" {
  edits = parse(chapter.replace("AX  V  D", "BL  V  D") + "{street}\n* toma 2", :fps30)
  expect outline(cut_at(edits, ["01:00:30:00"])[1]) == ["C 00:10:10:00\n* toma 2"]
}

test "a cut with frames gets its name from the dissolve that carries on from it" {
  text = """
    001  AX  V  C      00:00:00:00 00:00:20:00 01:00:00:00 01:00:20:00
    001  AX  V  D 030  00:10:00:00 00:10:20:00 01:00:20:00 01:00:40:00
    {street_to_kitchen}
    """
  expect cut_at(parse(text, :fps30), ["01:00:20:00"]).map(outline)
    == [["C 00:00:00:00\n{street}"], ["D 00:10:00:00\n{street_to_kitchen}"]]
}

test "a dissolve gets no name from above the cut of no frames that leads into it" {
  expect cut_at(parse(chapter + to_kitchen, :fps30), ["01:00:20:00"]).map(outline)
    == [["C 00:00:00:00\n{street}"], ["D 00:10:00:00\n{to_kitchen}"]]
}

test "only a label in capitals at the start of a comment counts, and other bytes stay" {
  year = each(copy "Año 2".bytes, concat(["A", [0xf1], "o 2"]))
  others = "\n* to clip name: x\n* NOTE FROM FILE: y\nEFFECTS NAME IS CROSS DISSOLVE"
  labelled = "*FROM CLIP: /a.mov\nTO FILE: b TO c.mov\n*  TO CLIP NAME:  "
  reel = cut_at(parse(concat([chapter, labelled, year, others]), :fps30), ["01:00:30:00"])[1]
  expect events(reel)[0].comments.join("\n")
    == concat(["FROM FILE: b TO c.mov\n*  FROM CLIP NAME:  ", year, others])
  expect parse(write(reel), :fps30) == reel
}

test "a dissolve of no frames is read and written with a cut's comments" {
  edits = parse(chapter.replace("D 030", "D 000") + street_to_kitchen, :fps30)
  expect outline(edits) == ["C 00:00:00:00\n{street}", "C 00:10:00:00\n{kitchen}"]
  expect write(edits).replace("\r\n", "\n").ends_with("01:00:40:00\n{kitchen}\n")
}

const cut_line = "001 AX V C     00:00:00:00 00:00:10:00 01:00:00:00 01:00:10:00"
const lead_line = "001 AX V C     00:00:10:00 00:00:10:00 01:00:10:00 01:00:10:00"
const mix_line = "001 AX V D 024 00:01:00:00 00:01:10:00 01:00:10:00 01:00:20:00"
const fade_line = "002 BL V D 024 00:00:00:00 00:00:01:00 01:00:20:00 01:00:21:00"

fn list_of(lines: [Str]) -> EditList { parse(lines.join("\n"), :fps24) }

test "a reel that ends before a dissolve names the clip that only the dissolve named" {
  edits = list_of([cut_line, mix_line, street_to_kitchen])
  expect cut_at(edits, ["01:00:05:00"]).map(outline) == [
    ["C 00:00:00:00\n{street}"],
    ["C 00:00:05:00\n{street}", "D 00:01:00:00\n{street_to_kitchen}"],
  ]
}

test "a dissolve of no frames gives its names to the line above before it loses them" {
  edits = list_of([cut_line, mix_line.replace("D 024", "D 000"), street_to_kitchen])
  expect outline(edits) == ["C 00:00:00:00\n{street}", "C 00:01:00:00\n{kitchen}"]
}

test "a reel that opens on a dissolve names what fades out, whatever the lines' numbers" {
  names = "{street}\nFROM FILE: /calle.mov"
  edits = list_of([cut_line, "* toma 1", names, mix_line.replace("001", "002"), to_kitchen])
  expect cut_at(edits, ["01:00:10:05"]).map(outline)
    == [["C 00:00:00:00\n* toma 1\n{names}"], ["D 00:01:00:00\n{names}\n{to_kitchen}"]]
}

test "a dissolve's TO is the FROM of the dissolve below it" {
  edits = list_of([cut_line, mix_line, street_to_kitchen, fade_line])
  expect outline(cut_at(edits, ["01:00:20:00"])[1]) == ["D 00:00:00:00\n{from_kitchen}"]
}

test "a dissolve's FROM is the TO of the dissolve above it, and two names that differ both stay" {
  (a, b) = ("* FROM CLIP: a", "* FROM CLIP NAME: b")
  edits = list_of([cut_line, a, mix_line, b, fade_line, from_kitchen])
  expect outline(edits)
    == ["C 00:00:00:00\n{a}", "D 00:01:00:00\n{b}\n{to_kitchen}", "D 00:00:00:00\n{from_kitchen}"]
  expect outline(cut_at(edits, ["01:00:15:00"])[1])[0] == "C 00:01:05:00\n{from_kitchen}"
}

test "no name is copied across a cut of no frames, even once the list is written and read back" {
  expect outline(list_of([cut_line, street, lead_line, mix_line, to_kitchen]))
    == ["C 00:00:00:00\n{street}", "D 00:01:00:00\n{to_kitchen}"]
  expect outline(list_of([cut_line, lead_line, mix_line, street]))
    == ["C 00:00:00:00\n", "D 00:01:00:00\n{street}"]
}
