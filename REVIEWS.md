# Reviews

## 2027-01-09, at b9546fb
**No bug found.**

### What was tried
- 10,000 lists built from a known answer, at all seven timebases, with dissolves, speeds, AUD lines,
  gaps, overlaps, sources through midnight, odd bytes, and sources named M2 or AUD. Each went
  through cut_reels, by length or at boundaries. A separate reader and a frame-by-frame model agreed
  with every reel, clip name, source out, gap, overlap and refused length.
- 160,000 damaged lists on eight threads that also shared a list, every truncation of one list, and
  the extreme 64-bit arguments, with and without sanitizers. Nothing crashed or leaked.
- A day at 60 with 1.3 million slow dissolves (4 s, 1.2 GB). Also 200,000 identical events, 999
  channels in reverse order, a million comments and a 40 MB line, each under 2 s.
- README.md's commands and its C++ example.

### For the owner to decide
Each of these follows README.md or NOTES.md, but could hurt a user. The first four give no warning.
All are at 24 frames a second, except the fourth.

1. **A damaged M2 or AUD keyword makes the line a comment.** Under
   `001 AX V C 00:00:00:00 00:00:10:00 01:00:00:00 01:00:10:00`, put `m2 AX 012.0 00:00:00:00` or
   `M2AX 012.0 00:00:00:00`, and cut at 01:00:05:00. Reel 2 starts on source 00:00:05:00 at normal
   speed, where `M2` gives 00:00:02:12 at half speed. That needs a source out that spans the
   record's length, or the list is refused. Likewise `AUD3` adds no channel. Should these be
   refused, as a damaged event is?
2. **A reel can keep the file name of a clip that it doesn't play.** Under a dissolve, put
   `* FROM CLIP NAME: calle.mov`, `* SOURCE FILE: calle.mov`, `* TO CLIP NAME: cocina.mov` and
   `* SOURCE FILE: cocina.mov`, and cut after the dissolve. Reel 2 plays only cocina.mov, but its
   first comment is `* SOURCE FILE: calle.mov`. Should that label be understood too?
3. **A written reel doesn't say where it starts or ends.** With events at 01:00:00:00 to 01:00:10:00
   and 01:00:20:00 to 01:00:30:00, `--longest 360` starts reel 2 at 01:00:15:00. Read back, it
   starts at 01:00:20:00 and has no gap. Whoever gets only the file can't tell the reel's running
   time. Should the text give it?
4. **A source with colons is non-drop beside record semicolons, even under `FCM: DROP FRAME`.** At
   30, take `001 AX V C 00:00:58:00 00:01:03:02 01:00:00;00 01:00:10;00` with
   `M2 AX 015.0 00:00:58:00`, and cut at 01:00:04;00. Reel 2 starts on source 00:01:00:00, which a
   drop-frame tape doesn't have. Without an M2 line, a drop-frame source that crosses that minute is
   refused for its length. Should a list whose FCM line disagrees like this be refused?
5. **A clip loses its name across a cut of no frames.** Event 1 is AX with
   `* FROM CLIP NAME: calle.mov`. Event 2 is a cut of no frames at event 1's source out, and a
   dissolve with only a TO name. Cut where they meet, and reel 2 fades out an unnamed AX.
6. **Two slow shots can forbid every cut.** Put 25 minutes at 012.0 on V, and the same on A but
   starting a frame later. `--longest 28800` is refused, and the boundary 01:12:00:00 moves twelve
   minutes, leaving reel 1 empty. Both are reported. This belongs with NOTES.md's open question.

No list here was an export from an editing program, so agreement with one is still untried.
