# Dubbing Edit Lists
This library cuts an episode's edit list into reels. It's for the programmers of a dubbing studio,
whose own C++ program keeps the sound and picture. The library only works on the list's text, and
opens no files.

An **edit list** is a text table, in the CMX 3600 format, that an editing program exports. Each of
its **events** says which stretch of a **source**, such as a tape or a file, fills which stretch of
the episode, and on which picture and sound tracks. An event begins with a cut, or with a
**dissolve**, in which the source before it fades out. Places in the episode are called **record**
timecodes, and may be **drop-frame**, which skips some frame numbers to keep up with the clock.

A studio works on an episode in sections, which are called **reels**. You say where the reels should
begin, or how long they may be, and the library gives each one a list of its own. Together those
lists play every frame of the episode exactly once, and no dissolve is cut in two. The library also
reports the gaps and overlaps in each track.

## Cut an episode into reels
You need `stet` and a C++20 compiler. From the project's folder, these commands build the library
and its small caller, `cut_reels`:

    stet release dubbing.stet --lib c -o dist
    c++ -std=c++20 -O2 -Idist hosts/cpp/cut_reels.cpp dist/libdubbing.a -pthread -o dist/cut_reels

Give `cut_reels` a frame rate, a list, a folder for the reels, and the timecode at which each reel
after the first should begin:

    dist/cut_reels 30 examples/episode.edl dist/reels '01:10:00;00'

It reports the list's overlap and gap, and writes two reels. That timecode is inside a dissolve, so
the second reel begins a second later:

    overlap on A2: 01:05:00;02 to 01:05:01;00, events 5 and 6
    gap on A1: 01:15:00;02 to 01:15:02;02
    reel-1.edl: 01:00:00;00 to 01:10:01;00
    reel-2.edl: 01:10:01;00 to 01:22:00;02, start moved from 01:10:00;00

You can give the longest that a reel may be instead. Ten minutes of drop-frame are 17,982 frames:

    dist/cut_reels 30 examples/episode.edl dist/tens --longest 17982

The first reel then stops short of the dissolve. After the same overlap and gap, it prints:

    reel-1.edl: 01:00:00;00 to 01:09:58;00
    reel-2.edl: 01:09:58;00 to 01:19:58;00
    reel-3.edl: 01:19:58;00 to 01:22:00;02

The folder has to be new or empty, so remove it before you run an example again. If several runs
start into one folder together, just one succeeds. The others say that it isn't empty, exit with 1,
and change nothing in it.

## Call it from C++
This program reads a list, and prints the lists of its two reels. Once you've built the library as
above, save the program as dist/example.cpp.

```cpp
#include <iostream>
#include <iterator>

#include "dubbing.hpp"

int main() try {
  std::string text(std::istreambuf_iterator<char>(std::cin), {});
  auto list = dubbing::EditList::parse(text, dubbing::Timebase::fps30);
  std::cerr << list.find_flaws().size() << " gaps or overlaps\n";

  int64_t boundary = dubbing::to_frames("01:10:00;00", list.timebase());
  for (const dubbing::Reel &reel : list.split({boundary})) std::cout << reel.edits.write();
} catch (const dubbing::Error &error) {
  std::cerr << error.what() << '\n';  // line 8: drop-frame timecode skips this frame number
  return 1;
}
```

These commands build it and run it:

    c++ -std=c++20 -Idist -Ihosts/cpp dist/example.cpp dist/libdubbing.a -pthread -o dist/example
    dist/example < examples/episode.edl

It says `2 gaps or overlaps`, and then prints the same two lists that are in dist/reels.

hosts/cpp/dubbing.hpp has all of the calls. For C, or C++ without exceptions, use dist/dubbing.h,
which also describes the fields of an event and a finding.

- A list doesn't state its frame rate, so you pass it: 24, 25, 30, 50 or 60, with 30 for 29.97. The
  list's FCM (frame code mode) lines and semicolons say what's drop-frame. If it has neither, your
  timebase does.
- Frames are counted from midnight. A range includes its start, and not its end.
- Titles, names and comments keep their bytes, in any encoding that extends ASCII, such as UTF-8 or
  Windows-1252.

An episode of 5,000 events takes about 10 ms. A list with an event for every frame of a day, 2.6
million of them, takes about 4 s and 1.4 GB, even if each has a speed change. Cutting it by
length adds little to that, or 2 s and 2 GB if every reel is one frame. Each part of an event goes
through all of its comments, so one event with a marker on every frame of a day takes about 3 s to
cut into twenty-minute reels, and longer for more reels.

## How reels are cut
A reel can't begin or end inside a dissolve, on any track. Nor can it where a speed change has left
an event partway through a source frame, since a list can't say "half a frame in". Every other frame
is allowed.

An event that crosses from one reel to the next is cut in two. Both parts keep its number, its speed
and its comments, apart from what "Clip names" and "Markers and source tables" say below. A reel
keeps the episode's record timecodes, so that it stays in sync with the picture. It has the list's
own comments, and the episode's title with " REEL n" after it.

Gaps and overlaps don't stop a cut, and are kept as they are. A list with no events can't be cut.

**At boundaries.** `list.split(boundaries)` takes the first frame of each reel after the first, so
two boundaries give three reels.

- The boundaries have to rise, and each needs some of the episode on both sides.
- Each goes to the nearest frame that's allowed, or the earlier of two. So one in the exact middle
  of a dissolve lets the dissolve open the next reel.
- Two boundaries may move to the same frame, or one may move to the episode's start or end. That
  leaves an empty reel, which is still returned, so that the later reels keep their numbers.

**By length.** `list.split_by_length(17982)` takes the longest that a reel may be. It gives as few
reels as it can, and they're just as if their boundaries had been given to `split`.

- The first reel starts where the episode does. Each is as long as it can be, and the next starts
  where it ends. The last has what's left, which is at least a frame.
- The length counts record frames, gaps included. A reel that lies wholly in a gap has no events,
  and is still returned.
- A reel ends at the last allowed frame that it can reach, even if a later one is nearer.
- A length below 1 is an error. So is one that won't hold some stretch that can't be cut, such as a
  dissolve. That error gives the shortest length that will do, and the timecodes of the longest such
  stretch.

## Limits
- **No export from an editing program has been tried.** Every sample was written for this project.
- **A written reel doesn't state its start or end.** If a reel begins or ends in a gap, that gap is
  gone when its text is read back, so the file alone doesn't give the reel's running time.
- **A source with colons is non-drop beside record semicolons, even under `FCM: DROP FRAME`.** If
  its tape is really drop-frame, a reel may start on the wrong frame of it, or the list may be
  refused because its lengths differ.
- **No name is copied across a cut of no frames.** A clip that's named on just one side of such a
  line has no name on the other, so a reel may fade out a clip that it doesn't name.
- **Slow shots that are out of step can forbid every cut.** If two play at half speed, and one
  starts a frame after the other, then one of them is always partway through a frame. A boundary
  moves all the way out of that stretch, and a length that won't hold it is refused.
- **Wipes, keys and split edits are refused** at their line, since cutting them as if they were
  plain cuts would give wrong source positions.
- **Audio channels go from 1 to 999.** A higher one, in an event's track letters or in an AUD line,
  is refused at that line.
- **Some damage goes unnoticed,** because almost any line can be a comment. "Damaged lines" says
  which.

## What's proved
Stet's prover shows that these hold for every input. Running out of memory, or passing the library a
value that its header rules out, still ends the process.

- **Timecodes.** Every frame of the day becomes a timecode that reads back as that frame. Every
  valid timecode is accepted, and becomes a frame that gives back the same four numbers. Later
  timecodes are later frames. Skipped frame numbers are refused, and no frame is given one.
  Drop-frame stays within 0.15 s of the clock all day.
- **Reading.** A text is accepted just when it follows the format, as edl/format.stet spells it out.
  The list then has the title, timebase and comments that the text gives, and each event has the
  number, tracks, record frames, source frames, speeds, dissolve and comments that its lines give.
  Each event line that fills any frames becomes one event, in the same order, and there are no
  others. A refusal names a line that's at fault, or line 1 if there's no title, FCM line or event.
- **Playing.** `frame_played` and `frame_faded` answer for just an event's own frames, and by the
  rule under "Speed changes".
- **Writing.** Every list, and so every reel, reads back exactly the same at its own frame rate,
  whether the caller expects drop-frame or not. That leaves out a reel's start and end, which aren't
  in its text.
- **Given boundaries.** Each goes to the nearest frame that's inside no dissolve on any track, and
  where no event is partway through a source frame, or the earlier of two. Any rising boundaries
  inside the episode are accepted, and no others.
- **Lengths.** Each reel has at least a frame and at most the length. Each but the last ends on the
  latest allowed frame that it can reach. No other cut within that length has fewer reels, and a
  length is refused only if there's no such cut. If a stretch that can't be cut is the reason, that
  stretch's length is the shortest that's accepted.
- **Reels.** However they're cut, they run from the episode's start to its end, and each ends where
  the next starts. Each plays just what the episode did in that stretch, so no frame of any track is
  lost, repeated or made up. A frame keeps its source, speed and source frame. In a dissolve, so
  does the frame that fades out, and the dissolve is just as far along. A reel still plays the same
  after it's written, read back and cut again.
- **Clip names.** Each frame of a reel, playing or fading out, has exactly the clip names that the
  episode's text gave it. That includes the names that a dissolve shares with the line above it, if
  that line has frames. Only the FROM and TO labels under "Clip names" count as names.
- **Source files.** Each frame of a reel has exactly the `SOURCE FILE:` comments that go with the
  source that it plays, by the rule under "Clip names". So a cut that was a dissolve has none that
  stood under a FROM name, and has all the others.
- **Markers.** Together the reels have each of the events' markers exactly once, byte for byte. It's
  in the reel that has its frame, or the nearest frame of its event. That still holds after a reel
  is written, read back and cut again.
- **Source tables.** The list's own comments have every `>>> SOURCE` line of its text, in order, and
  no event has one. Each reel has exactly the list's own comments.
- **Gaps and overlaps.** The report covers exactly the frames that a track in use leaves empty
  between the list's first frame and its last, and those that a track fills more than once. It's in
  order of time.
- **No panics.** No list, timecode, boundary or length can make the library panic.

## What's only tested
The proofs about reading and writing go by edl/format.stet, which is this project's own account of
CMX 3600. They can't show that an editing program agrees with it.

The following are only tested, by examples, damaged input and generated lists:

- That a damaged event or keyword isn't taken for a comment, that no line swallows the event after
  it, and that a file's marks hide no keyword. The proofs take edl/format.stet's word for what kind
  each line is, and that has the limits that are given under "Damaged lines".
- The reason that a refusal gives, its words, which boundary it names, and which of several
  faulty events.
- The layout of the written text: its columns, its blank lines, its choice of track letters, and
  when a dissolve gets a cut of no frames before it.
- How many digits a speed is written with, that a normal one is written only where it's needed, and
  the source out of a line with an M2 line.
- A reel's title, its events' numbers and order, and that an event is divided only where two reels
  meet. Also the order of an event's comments, which event has each marker, and an event's comments
  that aren't clip names, source files or markers.
- That a cut by length is written just as if its boundaries had been given.
- Which two events an overlap names, that a gap is reported in one piece, and the order of findings
  that start together.
- The number of frames in a second at each timebase, and the exports `title` and `comments`.
- All of the C++ code. Its tests use every timebase and share a list between threads, and run with
  the address and undefined-behavior sanitizers. Runs of the small caller race for one folder.

## Speed changes
Slow motion, fast motion, freezes and reverse are read, cut and written, on any track. **Speeds are
taken as written,** so a long shot may drift from an editing program that rounded its speed.

**Reading.** A speed change is a line of four words, anywhere among the lines under an event line:

    M2   AX       012.0          00:00:10:00

Those words are M2, a source's name, a speed and a timecode. The speed is in source frames a second:
perhaps a minus, then one to four digits, then perhaps a point and one digit. Zero is a freeze, and
a minus plays backwards. A speed equal to the list's rate (30 for 29.97) is normal.

- An M2 line fits an event line that has its name, and whose source in has the same four numbers.
- It belongs to the event line above it. Under a dissolve, it may belong to the line before that
  instead, even one with frames. It has to fit. Where it fits both, a lone one is the dissolve's,
  and of two, the first is the earlier line's.
- One that's malformed, fits no such line, or is one too many is refused at its own line, and the
  reason says which.
- The source out of a line with an M2 line may be any valid timecode, and is ignored. Other lines
  have to span as many source frames as record frames, which is checked once every line is read.

**Playing.** At k frames into an event, its source has moved k × speed ÷ rate frames, rounded toward
zero. It may pass midnight in either direction. A dissolve's outgoing source starts on the frame
that the line above would play next. It moves from there by the same rule, counted from the
dissolve's start, at that line's speed. The incoming source has its own speed.

- `event.source.speed` and a dissolve's `outgoing.speed` are in tenths of a frame a second, so 012.5
  is exactly 125.
- `frame_played(event, record_frame)` gives the source frame that plays there.
- `frame_faded(event, record_frame)` gives the one that fades out, or nothing outside a dissolve.
- For either, a frame outside the event is an error.

**Reels.** A boundary may fall inside an event only where k × speed ÷ rate is a whole number. That
may carry it past a dissolve's end, or a long way if speeds on different tracks seldom agree. Gaps
and overlaps go by record frames, whatever the speeds.

**Writing.** Each speed that isn't normal gets an M2 line, with at least three digits before the
point and one after. Its event line's source out is the frame that it would play next. A normal
speed gets one only where the M2 line of the cut before its dissolve would otherwise be read as the
dissolve's.

## Clip names
Editing programs often call every source AX, and name the clip only in a comment. Under a cut,
`FROM CLIP NAME:` names the clip that plays. Under a dissolve it names the one that fades out, and
`TO CLIP NAME:` the one that plays on.

So wherever an event that had a dissolve becomes a cut, its comments become a cut's, both in the
events and in the text. That happens to each part of it that lies after its dissolve in a later
reel, and to a dissolve of no frames when it's read.

- Comments labelled `FROM CLIP NAME:`, `FROM CLIP:` or `FROM FILE:` are left out, even when no TO
  comment follows.
- In those labelled `TO CLIP NAME:`, `TO CLIP:` or `TO FILE:`, that TO becomes FROM. Every other
  byte stays.
- A comment labelled `SOURCE FILE:` goes by the nearest FROM or TO name above it among the event's
  comments, copied names included. It's left out if that's a FROM name, and otherwise stays.
- A label counts only in capitals, as spelled here, at the start of the comment, after its asterisk
  and any blanks if it has those.
- Other comments, and the order of all, stay. Apart from sharing out markers, cutting changes no
  comment of the part that has the dissolve, or of an event that was a cut already.

When the event line above a dissolve has frames, the clip that it plays is the one that fades out,
whatever their numbers. If just one of the two names that clip, the other gets those comments too,
as the list is read. If both do, nothing is copied, even if the names differ.

- The line above names it by FROM comments if it's a cut, and by TO comments if it's a dissolve. A
  dissolve of no frames counts as the cut that it becomes. The dissolve below names it by FROM
  comments. Any one of the labels above is a name.
- All of those comments are copied, in their order. The line above gets them after its own, and the
  dissolve below gets them before its own.
- In a copy, FROM and TO are swapped where that's needed to name the same clip. Every other byte
  stays.
- A dissolve of no frames gives its names to the line above before it loses them.

A dissolve often has a **lead** instead, which is a cut of no frames that gives its outgoing source.
Nothing is copied across a lead, since where every source is AX, it would be a guess that its source
is the clip that played before. The written text has a lead wherever it needs one to read back the
same.

`SOURCE FILE:` isn't itself a clip name, and is never copied to another event. **Which clip it
belongs to is a guess from its place.** If a list gives each file before its clip's name, or both
files after both names, or a file with no name above it, a reel may keep the file of a clip that it
doesn't play, or lose that of one that it does. A dissolve that's given its FROM name by the line
above has that name first, so it loses any file that stands before its own TO name.

## Markers and source tables
A marker is an event's comment labelled `LOC:`, whose first word after that is a valid record
timecode for the episode. That label counts just as FROM and TO do.

    * LOC: 01:00:02:00 RED entra Maria

When its event is cut, a marker goes only with the part that has that frame. If it's before the
event, it goes with the first part, and if it's at or after the event's end, with the last. It never
moves to another event. Any other `LOC:` comment stays in every part.

A comment that starts with `>>> SOURCE`, with no asterisk before it, is a line of the table of full
source names. It's one of the list's own comments, wherever it stands, so every reel has it. The
list's own comments keep their order, and are written before the first event.

No other comment is interpreted or copied.

## Damaged lines
Almost any line can be a comment, so damage could hide what a line meant. A comment or a title that
looks damaged is refused at its line. That's a guess, and it can be wrong either way.

**A damaged event.** A comment needs no asterisk. But a line without one is taken for an event if
its first word is a number, or if it has four timecodes, whatever comes between them. It's refused
if it isn't a proper event.

**A lost line end.** A title or a comment is refused if its last four words are timecodes, since an
event seems to have run on to it. The exception is an event that's commented out: a comment whose
first word after its asterisks is a number.

- An event is still lost without warning if it runs on to a comment such as `*` or `* 2 tomas`,
  which makes it look commented out, or if more text runs on after it.
- An M2, AUD or FCM line that runs on to a comment or a title isn't noticed.
- A real note that ends in four timecodes is refused. Give it an asterisk, and a word after them.

**A damaged keyword.** A comment with no asterisk before it is refused if, in capitals or not, it
starts with `FCM`, `M2` or `SPLIT:`, or starts with `AUD` and has no further letter from A to Z. The
reason names the keyword.

- Other damage still makes a comment, and its meaning is lost without warning. That's so for
  `N2 AX …`, `F CM: …`, `SPLIT AUDIO DELAY…`, `AUD3 y 4` and `title: …`, and for a keyword with a
  non-breaking space or any other stray character before it.
- A real note such as `m2 de la escena` is refused. Put an asterisk before it.

## Working on it
To prove the claims and run all of the tests, run `stet prove --thorough` and then
`stet test --thorough --scripts`. NOTES.md has the rules that must always hold, and the finer rules
of reading and writing.

| Where | What it holds |
|-|-|
| dubbing.stet | What callers get, and what each call promises |
| proved.stet | The promises that take several calls, such as that a list reads back |
| edl/reader.stet | Reading, in three steps: line_kinds.stet, rows.stet and row_events.stet |
| edl/reels.stet, edl/boundary.stet | Cutting, and choosing where to cut |
| The rest of edl/ | The other modules, with any tests of their own beside them |
| edl/proofs/ | Every lemma, in a part of the module that it's about |
| dubbing.tests, tests/ | The library's tests, from end to end and then by subject |
| hosts/cpp/ | The C++ header, the small caller and the C++ tests |
| test/hosts.sh | A script that runs those, this page's examples, and lists of a whole day |

Some modules in edl/ only define the words that claims use, and aren't built. They stay apart from
the code that they check, however alike the two look, so that one slip can't change both.

| Module | What it defines |
|-|-|
| format.stet, words.stet | What a list's text means, and what its words and lines are |
| writable.stet | What a list may hold, so that it can be written and read again |
| naming.stet | How comments name clips and their files |
| assignment.stet, marker.stet | What each frame plays, and which frame each marker goes with |
| contents.stet | Frames and markers together, which are what reels have to keep |
