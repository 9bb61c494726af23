# Reviews

## 2027-01-07, at 1b4e27b
Limits are the defaults, with one speaker and no cuts or video, unless a case says otherwise.

### What I tried
- 30,000 random scenes against a separate model of the README's rules: shares, turns, ends, flags,
  widths, dashes, `after_video` and the exact text of both files. They had ties, overlaps, blank words,
  markup and cuts, at six frame rates and with no video. Nothing differed.
- 3,000 scenes of talk with marks set apart. Moving them by ten hours, reversing and repeating the
  cuts, and measuring in pixels changed nothing else.
- French, German, Chinese and Georgian text, odd characters, the largest limits, and the README's
  three examples from another project.
- For speed, a day of talk (0.4 s), a cut on every frame of it (1.9 s), 80,000 blanks or periods, a
  word of 4 MB, and the limits on lines, width and span lifted in turn.

### Bugs, worst first
**1. After a pause, a mark that's set apart is torn from its word.**
- Input: the six words of "Are you sure about that one", 400 ms each from 0. Then "?" from 3.6 to
  3.6 s, as when an aligner times a mark at the next word's start. Then "Yes I am.", 400 ms each from
  3.6 s.
- Right: `Are you sure about that one ?` and then `Yes I am.` NOTES.md says that a word that's only a
  closing mark "is kept with the word before it". That breaks no limit, and it's what comes out if
  the pause is 1 s and not 1.2 s.
- Got: `Are you sure about that one` from 0 to 2.9 s, and `? Yes I am.` from 3.6 to 5.3 s, unflagged.
- With "?" from 3.9 to 3.98 s and the answer from 6 s, `?` is a caption by itself, from 3.9 to 4.7 s.
  So is an opening `«` that comes 1.5 s before its word.

**2. A half-hour transcript takes three minutes, though it follows the README's advice on speed.**
- Input: "When the storm reached the island, the lamp had been dark for a week." 360 times, 400 ms a
  word (5,040 words), with `Limits { line_width: 1_000_000, max_span: 1h }`. That's a caller who leaves
  wrapping to the player, and wants no limit on span. `max_lines` is still 2.
- Right: seconds at most. README.md says to "keep either `max_lines` or `max_span` small", and with
  only one of those two changes it takes about 0.015 s.
- Got: 360 captions of 14 words, after 171 s. Twice the words take eight or nine times as long. On
  other text with `max_lines: 1`, 4,000 words took 9 s.

### Gaps for the owner to decide
These follow the written rules, or no rule covers them, but they could hurt a user.
1. **At a low frame rate, captions fall ever further behind, unflagged.** Each word takes a frame, even
   within a caption. Say bug 2's sentence ten times (56 s) at 1 frame a second, as over slides. The last
   one is said from 50.4 s, and shown from 126 to 131 s. If the video is 60 s long, word 60, which is
   said at 24 s, is refused. It drifts at 2 frames a second too.
2. **An interjection squeezes a sentence that's timed as a whole.** Give every word of "When the river
   rose in the night, the whole village climbed the hill behind the church, and nobody came down until
   morning." the times 0 to 9 s, and let Bo say "Mm." from 0.5 to 0.7 s. The first 16 words are gone
   by 0.354 s, flagged, and the rest stay until 9.5 s.
3. **With a video, rule 9 in NOTES.md doesn't hold for shares under a frame,** as a later note there
   implies. At 25 frames a second with `max_lines: 1`, six speakers say "Extraordinarily" and "I" five
   times, all from 0 to 240 ms. The last two come up only once they're over, and a word at 240 ms waits
   until 320 ms. With a frame each, all six would have been in time.
4. **A cut just before zero can make both files fail.** With no video, "Hello there." from 100 ms and a
   cut at −100 ms, as in a trimmed clip, give a caption from −100 ms, which can't be written.
5. **A blank word counts as speech.** Some recognizers fill silences with them. "Hello.", a blank from
   0.4 to 60 s and then "Bye." keep "Hello." up for the whole minute.
6. **Some sentence ends are missed or made up.** "We climbed Mt." and "Everest with Sgt." are captions.
   A small letter next weakens a sentence's end, so captions run across it in lowercase text, and in
   Georgian, where sentences have no capitals. A German `“` that's set apart begins the next caption,
   and a French `—` that opens a reply ends the one before, if speakers aren't given.
7. **Room for a dash can cost a caption its time.** With dashes and `line_width: 21`, Ann's
   "Antidisestablishment" from 0 to 200 ms can't share a caption with Bo's "No." from 200 ms. It's up
   for 200 ms, flagged. This is the second open question in NOTES.md.
