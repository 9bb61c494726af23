# Notes

## Open questions
- **Should a share that's under 1 ms be widened, at the cost of the words ahead of it?** We keep the
  shares in proportion and the turns 1 ms apart, and take "beyond the 1 ms between turns" to excuse
  what follows. If "Absolutely.", "I" and "I" all run from 0 to 4 ms, their turns are at 0, 3 and
  4 ms, so the last is just over by its turn, and a word that starts at 4 ms waits until 5 ms.

## Rules that must always hold
1. Every word appears exactly once, in order and unchanged.
2. Captions never overlap in time, and each is on screen for some time.
3. No caption has too many lines, and no line is too wide unless it's a single word.
4. Two speakers never share a line.
5. A caption is flagged as too fast exactly when it's over the reading speed, and as too brief
   exactly when it's up for less than `min_duration`.
6. A caption is on screen while its words are said: it comes up with its first word, or on a cut
   close to it, and stays until the last has ended or the next caption comes up. No word is shown
   only before it's said, or only after, unless it's over by its turn (see below).
7. No caption is left too fast while there's silence after it that it could use, and none that's
   too fast or too brief has lost time to a cut.
8. Once a caption has been said and read, and up for `min_duration`, it stays neither past a cut nor
   more than `linger` after its words.
9. Sharing time never puts a word on screen only after it has been said, and never delays any other
   word, beyond the 1 ms between turns.
10. No words, cuts or limits make it panic.

## Other rules
- A word's *turn* is when it starts, or 1 ms after the turn of the word before it if that's later.
  Words that start together count as starting where their shares begin, as README.md describes.
  Rule 6 goes by turns, so words with no time to share come up 1 ms apart if they fall in different
  captions.
- Only a caption's end is extended into silence. It doesn't come up early to borrow any.
- The time to read wins over a cut: a caption that needs it stays past the cut, or misses the cut by
  up to `snap`. So does showing a word as it's said, for which any overlap counts, however brief.
- Crosstalk that's listed turn by turn, so that its starts are out of order, is refused.
- A flag isn't avoided at any price. Time on screen is weighed against the other aims, so a caption
  can be flagged though uglier breaks would have avoided it.
- Reading speed counts characters, whatever their widths.
- A title in capitals, such as "DR.", counts as one only if the word after it is in capitals too.
- The gap after "St.", "ST." or a word of initials is judged as if its last period weren't there, so
  "A." counts as the article. Opening marks make no difference, and a capital may have accents. If a
  mark follows the period, it's read like any other period.
- A word that's blank, or only a closing mark, is kept with the word before it. One that's only an
  opening mark is kept with the word after it. « and “ are taken to open, and » and ” to close.
- A line break inside a caption counts as one character to read, as a space does.
- Speakers are the same only if their names are exactly the same.
- Of the two words on either side of a cut, the one that best begins a caption is moved onto it. It
  has to start within `snap` of the cut, not be over by then, and stay 1 ms from its neighbors. If
  two cuts pick the same word, the later one gets it. It moves back if the caption that it would
  shorten needs the time, and that caption doesn't count on the next one waiting for a cut.
- The package isn't told where the video ends, so the last caption may run past it.
