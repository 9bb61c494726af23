# Reviews

## 2027-01-07, at 1b4e27b
Limits are the defaults, with one speaker and no cuts or video, unless a case says otherwise.

### What I tried
- 30,000 random scenes against a separate model of the README's rules: shares, turns, ends, flags,
  widths, dashes, `after_video` and the exact text of both files. They had ties, overlaps, blank words,
  markup and cuts, at six frame rates and with no video. Nothing differed.
- 3,000 scenes of talk with marks set apart. Moving them by ten hours, reversing and repeating the
  cuts, and measuring in pixels changed nothing else.
- French, German, Chinese and Georgian text, odd characters, the largest limits, and the README's
  three examples from another project.
- For speed, a day of talk (0.4 s), a cut on every frame of it (1.9 s), 80,000 blanks or periods, a
  word of 4 MB, and the limits on lines, width and span lifted in turn.

### Bugs, worst first
**1. After a pause, a mark that's set apart is torn from its word.**
- Input: the six words of "Are you sure about that one", 400 ms each from 0. Then "?" from 3.6 to
  3.6 s, as when an aligner times a mark at the next word's start. Then "Yes I am.", 400 ms each from
  3.6 s.
- Right: `Are you sure about that one ?` and then `Yes I am.` NOTES.md says that a word that's only a
  closing mark "is kept with the word before it". That breaks no limit, and it's what comes out if
  the pause is 1 s and not 1.2 s.
- Got: `Are you sure about that one` from 0 to 2.9 s, and `? Yes I am.` from 3.6 to 5.3 s, unflagged.
- With "?" from 3.9 to 3.98 s and the answer from 6 s, `?` is a caption by itself, from 3.9 to 4.7 s.
  So is an opening `«` that comes 1.5 s before its word.

**2. A half-hour transcript takes three minutes, though it follows the README's advice on speed.**
- Input: "When the storm reached the island, the lamp had been dark for a week." 360 times, 400 ms a
  word (5,040 words), with `Limits { line_width: 1_000_000, max_span: 1h }`. That's a caller who leaves
  wrapping to the player, and wants no limit on span. `max_lines` is still 2.
- Right: seconds at most. README.md says to "keep either `max_lines` or `max_span` small", and with
  only one of those two changes it takes about 0.015 s.
- Got: 360 captions of 14 words, after 171 s. Twice the words take eight or nine times as long. On
  other text with `max_lines: 1`, 4,000 words took 9 s.

### Gaps for the owner to decide
These follow the written rules, or no rule covers them, but they could hurt a user.
1. **At a low frame rate, captions fall ever further behind, unflagged.** Each word takes a frame, even
   within a caption. Say bug 2's sentence ten times (56 s) at 1 frame a second, as over slides. The last
   one is said from 50.4 s, and shown from 126 to 131 s. If the video is 60 s long, word 60, which is
   said at 24 s, is refused. It drifts at 2 frames a second too.
2. **An interjection squeezes a sentence that's timed as a whole.** Give every word of "When the river
   rose in the night, the whole village climbed the hill behind the church, and nobody came down until
   morning." the times 0 to 9 s, and let Bo say "Mm." from 0.5 to 0.7 s. The first 16 words are gone
   by 0.354 s, flagged, and the rest stay until 9.5 s.
3. **With a video, rule 9 in NOTES.md doesn't hold for shares under a frame,** as a later note there
   implies. At 25 frames a second with `max_lines: 1`, six speakers say "Extraordinarily" and "I" five
   times, all from 0 to 240 ms. The last two come up only once they're over, and a word at 240 ms waits
   until 320 ms. With a frame each, all six would have been in time.
4. **A cut just before zero can make both files fail.** With no video, "Hello there." from 100 ms and a
   cut at −100 ms, as in a trimmed clip, give a caption from −100 ms, which can't be written.
5. **A blank word counts as speech.** Some recognizers fill silences with them. "Hello.", a blank from
   0.4 to 60 s and then "Bye." keep "Hello." up for the whole minute.
6. **Some sentence ends are missed or made up.** "We climbed Mt." and "Everest with Sgt." are captions.
   A small letter next weakens a sentence's end, so captions run across it in lowercase text, and in
   Georgian, where sentences have no capitals. A German `“` that's set apart begins the next caption,
   and a French `—` that opens a reply ends the one before, if speakers aren't given.
7. **Room for a dash can cost a caption its time.** With dashes and `line_width: 21`, Ann's
   "Antidisestablishment" from 0 to 200 ms can't share a caption with Bo's "No." from 200 ms. It's up
   for 200 ms, flagged. This is the second open question in NOTES.md.

## 2027-01-07, second review, at f337158
The first review's model checked times and flags, so this one looked at which breaks get chosen.
Cases have the same defaults as above, and ` / ` stands for a line break.

### What I tried
- 4,000 scenes built from known captions, 1.5 s or more apart, with nearby cuts, with a video and
  without. All came back as built. At 0.7 or 1 s apart, 838 of 4,000 didn't, which led to bug 1.
- 8,000 scenes of dialogue, run again with one argument changed: the cuts, `snap`, `linger`, dashes of
  no width, or a limit on lines, width, span, speed or duration. That found bug 2.
- 8,000 scenes with marks set apart and no long pauses. No mark began a line.
- Widths and reading times of emoji, Hindi, Thai, Korean and Arabic, and huge words of flags, accents,
  joiners or initials (under 0.03 s each). I saw nothing wrong.

### Bugs, worst first
**1. A pause between two sentences takes away the caption break there.**
- Input: Ann says "Who did it?" from 0, Bo "The butler did." from 1.8 s, and Cy "I knew it." from 3 s,
  at 400 ms a word. So the only pause is the 600 ms before Bo.
- Right: a caption break at the pause. SPEC.md says that breaks favor "punctuation and pauses". With
  no pause, or one of 400 or 800 ms, each sentence is a caption, with no flags.
- Got: `Who did it? / The butler did.` from 0 to 3 s, and then `I knew it.` The one break is where
  there's no pause, and the answer is up 1.8 s before it's said.
- Pauses of 450, 500, 700 and 750 ms do the same. So do 400, 600 and 700 ms with one speaker.

**2. A cut that no caption lands on splits a sentence, and makes it too fast.**
- Input: Ann says "When the storm reached the island, the lamp had been dark for a week." from 0, and
  Bo "Are you sure about that?" from 4.1 s, at 250 ms a word. There's a cut at 200 ms.
- Right: Ann's sentence from 0 to about 4.059 s, and then Bo's, with no flags. That comes out with
  `snap: 0s`, with the cut at 300 ms, or with no cut. NOTES.md allows a flag that "uglier breaks" would
  have avoided, but these read better, and cross the same cut.
- Got: `When the storm reached the island,` from 0 to 1.5 s, too fast, and then
  `the lamp had been dark for a week. / Are you sure about that?` until 5.85 s.
- README.md does say that costs are "worked out with every word on its nearby cut", but not that the
  answer can be worse for it. In 4,000 brisk scenes with cuts near sentences' starts, 85 had more
  flags or more split sentences than with `snap: 0s`, with no fewer of either, or of cuts crossed.

**3. "MS." before a number is taken for a title.**
- Input: "She was diagnosed with MS. 20 years later she still walks.", at 400 ms a word from 0.
- Right: two captions, the first ending in "MS.", as with "Twenty" for "20", or "TB." for "MS.".
  NOTES.md says that it's a title "only if the word after it is in capitals too", and "20" has none.
- Got: one caption, `She was diagnosed / with MS. 20 years later she still walks.`

### Gaps for the owner to decide
1. **One mark that takes no time stops a whole sentence from sharing its time.** Give every word of
   the river sentence above the times 0 to 9 s, after a `“` from 0 to 0. Its first ten words are up for
   11 ms, flagged. That's the ticket's rule, but it's also the harm that the ticket set out to end.
2. **A mark at the video's very end gets the whole transcript refused.** That happens to "Good night"
   from 59.2 s and "." from 60 to 60 s, in a 60 s video at 25 frames a second.
3. **A mark with no speaker counts as another person.** With dashes, Ann's "Are you sure about that"
   from 0 to 2 s, a "?" with no speaker or length at 2 s, and Bo's reply from 2 s give
   `- Are you sure about that / - ?`.
4. **A short first word keeps its caption off a cut.** After a silence, "I" from 3 to 3.08 s begins a
   sentence, with a cut at 3.1 s. The caption comes up 100 ms before the cut, since "I" is over by then.
5. **A space at the front of each word, as some recognizers write, is shown and read twice.** "We went
   up the hill." in 1.25 s, with a reply right after, then has double spaces and is flagged as too fast.
6. **`．`, `｡`, `‼`, `⁉`, and the Burmese `။` and Khmer `។`, don't end a sentence,** so a caption runs
   across them where it would stop at `。`.
7. **With no limit on lines or span, 2,002 words took 12 s,** or 28 s with `line_width: 10`. README.md
   says about seven. The words were those of Ann's sentence in bug 2, repeated.
