# Notes

## Open questions
There are none.

## Rules that must always hold
1. A timecode becomes a frame count and comes back unchanged, and so does a frame count. A frame
   number that drop-frame skips is never accepted, and never written.
2. No reel begins or ends inside a dissolve, or where an event's source is partway through a frame.
   A boundary moves only to get clear of those, and no further than it has to. In a cut by length,
   it only moves back.
3. In a cut by length, no reel is longer than the length that was asked for, and there are no more
   reels than there have to be.
4. Together the reels have exactly what the episode did: each marker once, and each frame of each
   track once, from the same frame of the same source, and at the same point of the same dissolve.
   That holds at any speed, for what fades out too, and once a reel is written, read back and cut
   again.
5. Each frame of a reel comes from the clip that the episode named for it, and never from another.
   Where a dissolve follows straight on from a line with frames, and either names the clip that they
   share, every reel that plays or fades out that clip there names it.
6. Every gap and every overlap is reported, and nothing else is.
7. A list that the library writes reads back the same, with its comments and speeds.
8. A bad list is refused with its line number, and never crashes the studio's program.
9. A run of the small caller that succeeds leaves all of its own reels, and no others.

## Other rules
Neither SPEC.md nor README.md gives these.

### Lines and comments
- Lines may end in LF, CR LF or CR. Blank lines and the blanks around a line aren't kept. Blanks are
  spaces, tabs or form feeds, also before a comment's label.
- Byte order marks and DOS end-of-file marks are ignored at the start of any line, as is an
  end-of-file mark at the text's end. A line with a zero byte is refused.
- Keywords and track letters are in capitals, and a source's name is one word.
- A comment belongs to the event above it, or to the list if it comes before them all. One under a
  lead belongs to its dissolve. `* >>> SOURCE …`, with an asterisk, isn't a line of the source
  table, so it stays with its event.
- In the test for a lost line end, a title's words are those after `TITLE:`, and a timecode only has
  to look like one. A comment's asterisks are those that it starts with, with no blank between them,
  so `* * 002` doesn't comment an event out.

### Timecodes
- The episode's timecodes are drop-frame if its first event has a semicolon in them. Otherwise an
  FCM line before that event decides, and otherwise the caller.
- A source's are drop-frame if either has a semicolon, even a source out that an M2 line makes the
  reader ignore. That one still has to be valid for its source. With no semicolon in them or in the
  record timecodes beside them, the latest FCM line decides, and otherwise they follow the
  episode's.
- A source's timecode may run through midnight. The episode's may not.
- A marker's timecode is read as a record timecode would be, so colons will do in a drop-frame
  episode, and one with a semicolon in a non-drop episode isn't a marker.

### Events
- A dissolve has to fit in its event. The line above it has to be on the same tracks, and end where
  the dissolve starts.
- A dissolve of no frames is a cut, but an M2 line under it may still belong to the line before.
- If the line before a dissolve already has an M2 line, and two under the dissolve fit both lines,
  the second of those is the one too many.
- An AUD line adds its channels to the event line above it. If that's a dissolve, the line before it
  gets them too, even one with frames, provided that it has the same number, ends where the dissolve
  starts, and is on the same tracks so far.

### Refusals
- A text with a second title, or with no title, FCM line or event, is refused. So is an event with
  no tracks, and one with no frames that isn't a lead.
- A refusal names the first line that can't be read. If every line can be, it names the first whose
  source and record lengths differ. Failing that, it names the first event that has no frames or no
  tracks, or dissolve that doesn't fit.

### Writing
- Lists are written with CR LF, a semicolon in each drop-frame timecode, and an FCM line wherever
  the sources' mode changes. Events keep their numbers and their order, and names aren't shortened.
- A dissolve is written with a lead, unless it carries on from the event above at that event's
  speed, has that event's number, and either both or neither name the clip that they share.
- An event's M2 lines are written after its event lines and any AUD line, and before its comments.
  A lead's comes first.

### Gaps and overlaps
- Each track that a list uses is checked from the list's earliest frame to its latest, so a track
  that starts late or stops early has a gap.
- An event that overlaps several earlier ones is reported once for each track, against the one that
  lasts longest.

### The small caller
- A run that fails partway leaves what it had written, so its folder has to be emptied before
  another try.
- After `--longest`, it never says that a start moved, since none was asked for. The length may have
  a sign, so 0 and -1 get the library's error, and not the usage. A number too large for 64 bits
  gives one reel, like any other that the episode fits in.
