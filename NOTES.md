# Notes

## Open questions
There are none.

## Rules that must always hold
1. A timecode becomes a frame count and comes back unchanged, and so does a frame count.
2. A frame number that drop-frame skips is never accepted, and never written.
3. No reel begins or ends inside a dissolve, or where an event's source is partway through a frame.
   A boundary moves only to get clear of those, and no further than it has to. In a cut by length,
   it only moves back.
4. Together the reels play exactly what the episode did: each frame of each track once, from the
   same frame of the same source, and at the same point of the same dissolve. That holds at any
   speed, for what fades out too, and once a reel is written, read back and cut again.
5. Every gap and every overlap is reported, and nothing else is.
6. A list that the library writes reads back the same, with its comments and speeds.
7. A bad list is refused with its line number, and never crashes the studio's program.
8. Each frame of a reel comes from the clip that the episode named for it, and never from another.
   Where a dissolve follows straight on from a line with frames, and either names the clip that they
   share, every reel that plays or fades out that clip there names it.
9. In a cut by length, no reel is longer than the length that was asked for, and there are no more
   reels than there have to be.
10. A run of the small caller that succeeds leaves all of its own reels, and no others.
11. Together the reels have each marker exactly once, also when they're cut again.

## Other rules
The owner has decided these, on which SPEC.md is silent.

- The format is CMX 3600.
- A list with a wipe, a key or a split edit is refused at that line, since cutting those as if they
  were plain cuts would give wrong source positions.
- Speed changes are read from M2 lines, on any track, and are played, cut and written as README.md
  says.
- The source out of a line with an M2 line is ignored, but a semicolon in it still marks that source
  as drop-frame, and it has to be valid for that source.
- The episode's timecodes are drop-frame if its first event has a semicolon in them. Otherwise an
  FCM line before that event decides, and otherwise the caller. A source's are if they have a
  semicolon, and aren't if they have none while the record timecodes beside them do. Otherwise the
  latest FCM line decides, and otherwise they follow the episode's.
- A given boundary goes to the nearest frame that's inside no dissolve, and at which every event
  that it falls inside, on any track, has moved a whole number of source frames. Of two, it goes to
  the earlier, so one in the exact middle of a dissolve lets the dissolve open the next reel.
- If two boundaries move to the same frame, the reel between them is empty. It's still returned, so
  that the later reels keep the numbers that were asked for.
- A reel keeps the episode's record timecodes, so that it stays in sync with the episode's picture.
- A caller may give the longest that a reel may be, in record frames, in place of boundaries. Each
  reel is then as long as it can be, and the last has at least a frame. Gaps count, and a reel that
  lies wholly in one is still returned. A length below 1 is refused, as is a list with no events.
- A length that won't hold a stretch that can't be cut is refused, since no reels could keep both
  rule 3 and rule 9. The error gives the longest such stretch.
- `* >>> SOURCE …`, with an asterisk, isn't a line of the source table, and stays with its event.

These hold too.

- Titles, names and comments keep their bytes, in any encoding that extends ASCII. Blank lines and
  the spaces around a line aren't kept. Keywords and track letters are in capitals.
- A line that isn't an event or a keyword is a comment, even without an asterisk, unless README.md
  calls it damaged. But with no asterisk, one whose first word is a number or that has four
  timecodes, whatever comes between them, is taken for a damaged event, and refused as one.
- A title's words are those after `TITLE:`. A comment's asterisks are those that it starts with,
  with no blank between them, so `* * 002` doesn't comment an event out. In the last four words, a
  timecode only has to look like one.
- A comment belongs to the event above it, or to the list if it comes before them all or is a line
  of the source table. One under the cut of no frames that leads into a dissolve belongs to the
  dissolve.
- The blanks before a comment's label are spaces, tabs or form feeds, as elsewhere in a list.
- Lines may end in LF, CR LF or CR. Byte order marks and DOS end-of-file marks are ignored at the
  start of any line, as is an end-of-file mark at the text's end. A line with a zero byte is
  refused.
- An AUD line adds its channels to the event line above it. If that's a dissolve, the line before it
  gets them too, even one with frames, provided that it has the same number, ends where the dissolve
  starts, and is on the same tracks so far.
- An M2 line under a dissolve of no frames may belong to the line before it, as under any dissolve.
- If the line before a dissolve already has an M2 line, and two under the dissolve fit both lines,
  the second of those is the one too many.
- A refusal names the first line that can't be read. If every line can be, it names the first whose
  source and record lengths differ. Failing that, it names the first event that has no frames or no
  tracks, or dissolve that doesn't fit.
- A source's name is one word. Unless its line has an M2 line, its timecodes have to span as many
  frames as the record's.
- A source's timecode may run through midnight. The episode's may not.
- A text with a second title, or with no title, FCM line or event, is refused.
- A dissolve's outgoing source carries on from the line above it, which has to be on the same
  tracks and end where the dissolve starts. A dissolve has to fit in its event, and one of no frames
  is a cut. An event with no frames is refused, unless it's the cut that leads into a dissolve.
- Lists are written with CR LF, a semicolon in each drop-frame timecode, and an FCM line wherever
  the sources' mode changes. Events keep their numbers and their order, and names aren't shortened.
- A dissolve is written with a cut of no frames before it, unless it carries on from the event
  above at that event's speed, has that event's number, and either both or neither name the clip
  that they share.
- An event's M2 lines are written after its event lines and any AUD line, and before its comments.
  That of a cut of no frames comes first.
- Each track that a list uses is checked from the list's earliest frame to its latest, so a track
  that starts late or stops early has a gap. An event that overlaps several earlier ones is reported
  once for each track, against the one that lasts longest.
- Boundaries have to rise, and each needs some of the episode on both sides. A list with no events
  can't be cut into reels. Gaps and overlaps don't stop a cut, and are kept as they are.
- A boundary may move as far as the episode's start or end. The first or last reel is then empty,
  and is still returned.
- A reel's title is the episode's with " REEL n" after it, and it has the list's own comments. Both
  parts of an event that's cut in two have its number and its comments, except that each marker goes
  with just one part, and a part after a dissolve has a cut's comments, as README.md says.
- A marker's timecode is read as a record timecode would be, so colons will do in a drop-frame
  episode, and one with a semicolon in a non-drop episode isn't a marker.
- A run of the small caller that fails partway leaves what it had written, so its folder has to be
  emptied before another try.
- After `--longest`, the small caller never says that a start moved, since none was asked for.
- Its FRAMES may have a sign, so 0 and -1 get the library's error, and not the usage. A number too
  large for 64 bits gives one reel, like any other that the episode fits in.
