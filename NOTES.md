# Notes

## Open questions
SPEC.md is silent on these. Each has the answer that the library gives today.

- **Which format?** CMX 3600, the usual text edit list.
- **Are wipes, keys, speed changes and split edits needed?** SPEC.md names only cuts and dissolves.
  A list that has the others is refused at that line, since cutting them as if they were plain
  cuts would give wrong source positions.
- **Which timecodes are drop-frame?** The episode's are if its first event has a semicolon in them.
  Otherwise an FCM line before that event decides, and otherwise the caller. A source's are if they
  have a semicolon, and aren't if they have none while the record timecodes beside them do.
  Otherwise the latest FCM line decides, and otherwise they follow the episode's.
- **Which end is nearer from the exact middle of a dissolve?** The earlier one, so the dissolve
  opens the next reel.
- **What if the nearer end is inside another track's dissolve?** Dissolves that overlap count as
  one, and the boundary moves to the nearer end of them all.
- **What if two boundaries move to the same frame?** The reel between them is empty, and is still
  returned, so that the later reels keep the numbers that were asked for.
- **Does a reel's timecode start again?** No. It keeps the episode's record timecodes, so that it
  stays in sync with the episode's picture.

## Rules that must always hold
1. A timecode becomes a frame count and comes back unchanged, and so does a frame count.
2. A frame number that drop-frame skips is never accepted, and never written.
3. No reel begins or ends inside a dissolve. A boundary moves only to get out of one, and no
   further than it has to.
4. Together the reels play exactly what the episode did: each frame of each track once, from the
   same frame of the same source, and at the same point of the same dissolve.
5. Every gap and every overlap is reported, and nothing else is.
6. A list that the library writes reads back the same, with its comments.
7. A bad list is refused with its line number, and never crashes the studio's program.

## Other rules
- Titles, names and comments keep their bytes, in any encoding that extends ASCII. Blank lines and
  the spaces around a line aren't kept. Keywords and track letters are in capitals.
- A line that isn't an event or a keyword is a comment, even without an asterisk, unless it begins
  with a number or has four timecodes: that's taken for a damaged event, and refused.
- A comment belongs to the event above it, or to the list if it comes before them all.
- A source's name is one word, and its timecodes have to span as many frames as the record's.
- A source's timecode may run through midnight. The episode's may not.
- A text with a second title, or with no title, FCM line or event, is refused.
- A dissolve's outgoing source carries on from the line above it, which has to be on the same
  tracks and end where the dissolve starts. A dissolve has to fit in its event, and one of no frames
  is a cut. An event with no frames is refused, unless it's the cut that leads into a dissolve.
- Lists are written with CR LF, a semicolon in each drop-frame timecode, and an FCM line wherever
  the sources' mode changes. Events keep their numbers and their order, and names aren't shortened.
- Each track that a list uses is checked from the list's earliest frame to its latest, so a track
  that starts late or stops early has a gap. An event that overlaps several earlier ones is reported
  once for each track, against the one that lasts longest.
- Boundaries have to rise, and each needs some of the episode on both sides. A list with no events
  can't be cut into reels. Gaps and overlaps don't stop a cut, and are kept as they are.
- A reel's title is the episode's with " REEL n" after it, and it has the list's own comments. Both
  parts of an event that's cut in two have its number and its comments.
