# Notes
README.md explains the terms, such as a word's *turn* and its *share*.

## Rules that must always hold
1. Every word appears exactly once, in order and unchanged.
2. Captions never overlap in time, and each is on screen for some time. With a video, each starts and
   ends on a frame within it, and lasts at least one.
3. No caption has too many lines, or more than 200 words, counting marks and blanks. No line is too
   wide unless it's a single word. A line's dash counts toward its width, and never makes it too wide.
4. Two speakers never share a line.
5. With dashes on, a viewer can see every change of speaker within a caption: if it has several
   speakers, its first line has a dash, and so does each line whose speaker differs from that of the
   line above. No other line has one, and with dashes off, their width makes no difference.
6. A caption is flagged exactly when it's over the reading speed (too fast), is up for less than
   `min_duration` (too brief), leaves fewer than `gap` frames before the next (too close), or comes up
   more than a second after its first word or that word's share starts (too late).
7. A caption is on screen while its words are said: it comes up on its first word's turn, or on a cut
   close to it, and stays until the last has ended or it has to give way. It gives way to the next
   caption, and with a video, to the gap before that and to the video's end. No word is shown only
   before it's said, or only after, unless it's over by its turn.
8. No caption is left too fast while there's silence after it that it could use, apart from the gap,
   and none that's too fast, too brief or too close has lost time to a cut. But a caption that's
   done may leave on a cut before its last word's turn, even if it's then too close.
9. Once a caption has been said and read, and up for `min_duration`, it doesn't stay past a cut. Nor
   does it stay more than `linger` after its words, except that with a video it stays to the next
   frame, or to a deadline that's less than `hold` after that.
10. Sharing time moves no other word's start, and a share that's delayed begins before its word ends.
    Turns can still fall behind, if shares are under 1 ms or a frame (see below).
11. With no cuts, a longer pause between two sentences or speakers never takes away the caption break
    there, unless words need the time: the break would leave some of them too fast or too brief.
12. A mark that's set apart, or a blank word, stays on its word's line unless `line_width`, `max_span`,
    the 200 words or a change of speaker force them apart. No pause or cut parts them, and neither
    does the reading speed or `min_duration`.
13. A WebVTT file reads back as the same captions, with the same times and lines, except that times
    are rounded down to a millisecond and a blank line becomes a no-break space. U+0000 is an
    exception too: it's written as it is, and doesn't read back.
14. No words, cuts, limits or video make it panic.

## Other rules
Breaks:
- A flag isn't avoided at any price. Time on screen is weighed against the other aims, so a caption
  can be flagged though uglier breaks would have avoided it.
- Sharing a caption is as costly across a pause between sentences as it is with none, so a slight
  shortage of time is flagged instead. If they do share one, the pause doesn't add a line break.
- Being too close isn't weighed in choosing the breaks, beyond the time that the caption has and the
  cuts that it crosses.
- A dash isn't weighed either. It only rules out lines that have no room for it. A word that's too
  wide anyway may get one.
- Speakers are the same only if their names are exactly the same.
- A title in capitals, such as "DR.", counts as one unless the word after it has a small letter from
  a to z, or is a single ASCII character. So "MS." is taken for a title before "20", but not "5".
- A break after "St.", "ST." or a word of initials is judged as if its last period weren't there, so
  "A." counts as the article. Opening marks make no difference, and a capital may have accents.

Marks:
- A closing mark belongs to the word before it, and an opening mark to the word after it. « and “ are
  taken to open, and » and ” to close. A straight quotation mark does neither.
- If a word's line can't take all of its marks, it keeps the nearest that fit, and closing marks come
  before opening ones.
- Keeping a mark can cost a flag, or split a sentence before its last word, if only that word is
  within `max_span` of the mark.
- A long silence before a closing mark favors a caption break just after that mark.

Times:
- Reading speed counts characters, whatever their widths. A line break inside a caption counts as a
  space does.
- Only a caption's end is extended into silence. It doesn't come up early to borrow any.
- A share that's under 1 ms isn't widened. If "Absolutely.", "I" and "I" all run from 0 to 4 ms, their
  turns are at 0, 3 and 4 ms, and a word that starts at 4 ms waits until 5 ms. With a video, the
  same goes for a share that's under a frame. So a word that shares its time can come up only after
  it has been said, and can delay the words that follow, even if there was a frame for each.

Cuts:
- Of the two words on either side of a cut, the one that best begins a caption is moved onto it. It
  has to start within `snap` of the cut, not be over by then, and stay 1 ms from its neighbors, or
  with a video, a frame. If two cuts pick the same word, the later one gets it.
- In judging whether a cut has to be given up, a caption doesn't count on the next one waiting for a
  cut.
- With a video, `snap` is measured from a word's own start to the frame that the cut has moved to.
- Frames are taken to go on before zero. So a cut that's just before zero moves to zero, and counts,
  and one that's no nearer to zero than to the frame before it is ignored.

Files:
- A line break is any of the seven that a word may not hold, even in what joins the words, and white
  space is all that Unicode calls so.
- Captions are written in the order given, and aren't checked for overlaps or for ending before they
  start.
