# Reviews

## 2027-01-09, at b9546fb
**No bug found.**

### What was tried
- 10,000 lists built from a known answer, at all seven timebases, with dissolves, speeds, AUD lines,
  gaps, overlaps, sources through midnight, odd bytes, and sources named M2 or AUD. Each went
  through cut_reels, by length or at boundaries. A separate reader and a frame-by-frame model agreed
  with every reel, clip name, source out, gap, overlap and refused length.
- 160,000 damaged lists on eight threads that also shared a list, every truncation of one list, and
  the extreme 64-bit arguments, with and without sanitizers. Nothing crashed or leaked.
- A day at 60 with 1.3 million slow dissolves (4 s, 1.2 GB). Also 200,000 identical events, 999
  channels in reverse order, a million comments and a 40 MB line, each under 2 s.
- README.md's commands and its C++ example.

### For the owner to decide
Each of these follows README.md or NOTES.md, but could hurt a user. The first four give no warning.
All are at 24 frames a second, except the fourth.

1. **A damaged M2 or AUD keyword makes the line a comment.** Under
   `001 AX V C 00:00:00:00 00:00:10:00 01:00:00:00 01:00:10:00`, put `m2 AX 012.0 00:00:00:00` or
   `M2AX 012.0 00:00:00:00`, and cut at 01:00:05:00. Reel 2 starts on source 00:00:05:00 at normal
   speed, where `M2` gives 00:00:02:12 at half speed. That needs a source out that spans the
   record's length, or the list is refused. Likewise `AUD3` adds no channel. Should these be
   refused, as a damaged event is?
2. **A reel can keep the file name of a clip that it doesn't play.** Under a dissolve, put
   `* FROM CLIP NAME: calle.mov`, `* SOURCE FILE: calle.mov`, `* TO CLIP NAME: cocina.mov` and
   `* SOURCE FILE: cocina.mov`, and cut after the dissolve. Reel 2 plays only cocina.mov, but its
   first comment is `* SOURCE FILE: calle.mov`. Should that label be understood too?
3. **A written reel doesn't say where it starts or ends.** With events at 01:00:00:00 to 01:00:10:00
   and 01:00:20:00 to 01:00:30:00, `--longest 360` starts reel 2 at 01:00:15:00. Read back, it
   starts at 01:00:20:00 and has no gap. Whoever gets only the file can't tell the reel's running
   time. Should the text give it?
4. **A source with colons is non-drop beside record semicolons, even under `FCM: DROP FRAME`.** At
   30, take `001 AX V C 00:00:58:00 00:01:03:02 01:00:00;00 01:00:10;00` with
   `M2 AX 015.0 00:00:58:00`, and cut at 01:00:04;00. Reel 2 starts on source 00:01:00:00, which a
   drop-frame tape doesn't have. Without an M2 line, a drop-frame source that crosses that minute is
   refused for its length. Should a list whose FCM line disagrees like this be refused?
5. **A clip loses its name across a cut of no frames.** Event 1 is AX with
   `* FROM CLIP NAME: calle.mov`. Event 2 is a cut of no frames at event 1's source out, and a
   dissolve with only a TO name. Cut where they meet, and reel 2 fades out an unnamed AX.
6. **Two slow shots can forbid every cut.** Put 25 minutes at 012.0 on V, and the same on A but
   starting a frame later. `--longest 28800` is refused, and the boundary 01:12:00:00 moves twelve
   minutes, leaving reel 1 empty. Both are reported. This belongs with NOTES.md's open question.

No list here was an export from an editing program, so agreement with one is still untried.

## 2027-01-09, a second review, at 1968dde
**One bug, in the small caller. None found in the library.**

### The bug: two runs at once overwrite each other's reels, and both succeed
**Input.** a.edl is `001 CALLE V C 00:00:00:00 00:45:00:00 01:00:00:00 01:45:00:00`, and b.edl is
the same with COCINA. Start both into one new folder, as a parallel batch might by mistake:

    cut_reels 24 a.edl reels --longest 28800 & cut_reels 24 b.edl reels --longest 28800 & wait

**The right answer.** At most one succeeds. When they run in turn, the second is refused because the
folder isn't empty. A run that succeeds has to leave reels with all of its episode's frames and no
others, as SPEC.md and NOTES.md's rule 4 say.

**What it did.** In 72 of 300 tries, both exited with 0. In 41 of those, the folder had some reels
of each episode, and in the other 31, all of one episode's reels were gone.

### What was tried
- The library in a long-lived host, with its own allocator: thousands of cuts and refusals, lists
  freed on another thread or after their thread ended, a call before `main`, a fork, a 128 KB stack,
  and a plug-in loaded 2,000 times. Nothing crashed, and the repeated cuts didn't grow its memory.
  Plain C, C++ without exceptions, and null texts worked too.
- All 24 million timecodes of the seven timebases, both ways from C++, against a plain counter. They
  agreed, and every skipped number was refused.
- The small caller with links, a pipe, a closed output, its own reels as input, and odd arguments.
- Hand-written lists in the style of exports, with fades, markers, source tables and reverse. Also
  a list given twice, one quoted in another's comments, and comments that look like keywords.
- 50,000 and 200,000 events in four orders, over 999 tracks, and as one chain of dissolves, and as
  many AUD lines under one event. Each took under 4 s.

### For the owner to decide
These carry on from the six above. Each looks deliberate, but gives no warning. Points 7 and 9 use
these lines, at 24 frames a second:

    ONE    001 CALLE  V C 00:00:10:00 00:00:20:00 01:00:00:00 01:00:10:00
    TWO    002 COCINA V C 00:01:00:00 00:01:15:00 01:00:10:00 01:00:25:00

7. **A lost line end can hide a whole event.** Under ONE, put `* FROM CLIP NAME: calle.mov` with TWO
   straight after it, as joining two files does if the first has no final line end. The episode then
   ends at 01:00:10:00, fifteen seconds short, with no gap. Without the asterisk, it's refused.
   Likewise, ONE on the end of a `TITLE:` line becomes part of the title. A test allows an event to
   be commented out, but NOTES.md's rule on four timecodes makes no exception for an asterisk.
   Should a title or comment with other text before an event be refused?
8. **A damaged FCM line moves source positions.** This is point 1, for another keyword. At 30, put
   `FCM DROP FRAME` above `001 AX V C 03:00:30:00 03:10:30:00 01:00:00:00 01:10:00:00`, and cut at
   01:00:45:00. Reel 2 starts on source 03:01:15:00, where `FCM: DROP FRAME` gives 03:01:15;02. Each
   reel says `FCM: NON-DROP FRAME`, with the damaged line just under it. `FCM : DROP FRAME` and
   `fcm: drop frame` are comments too. Should these be refused?
9. **Comments can land in the wrong reel.** Put `* LOC: 01:00:02:00 RED entra Maria` under ONE, and
   cut at 01:00:05:00. Both reels have that marker, so a cue sheet made from them has it twice. And
   a closing `>>> SOURCE CALLE CALLE_LARGO 060a2b` under TWO counts as TWO's comment, so with a cut
   at 01:00:10:00, no reel that plays CALLE has it. Should markers and source tables be understood?
10. **A forgotten FOLDER loses the first boundary.**
    `cut_reels 30 examples/episode.edl '01:10:00;00' '01:20:00;00'` writes two reels, not three,
    into a folder named `01:10:00;00`. Should a FOLDER that's a timecode get the usage?

A real export from an editing program is still untried.
