# Notes

## Open questions
- **May a caption come up early, to borrow the silence before it?** The spec only says that display
  times are extended into silences. We extend the end alone, so that a caption gives nothing away.
- **Which wins, a cut or the time to read?** We let a caption stay past a cut if it needs the time,
  since the spec's aim is captions that can be read. For the same reason, a change of caption doesn't
  move onto a cut if that takes time from one that's too fast, or briefer than `min_duration`. The
  change then misses the cut by up to `snap`, which can look like a flash.
- **Which wins, a cut or showing a word as it's said?** A caption doesn't wait for a cut if its first
  word would be over by then, or if a later word has started. It comes up with its word instead, and
  may cross the cut just afterward. Any overlap with the word counts, however brief.
- **What about crosstalk that's listed turn by turn,** so that a word starts before the one listed
  ahead of it? We refuse it and name the word, because it looks just like one wrong timestamp, which
  would drag later captions away from their speech. Words that only overlap are accepted.
- **Should a flag be avoided at any price?** We weigh reading speed against the other aims, so a
  caption can be flagged though uglier breaks would have avoided it. In the day-long script, that's
  about half of the flags. With `min_duration: 0s`, the first of two speakers who start together can
  even get a caption of 1 ms, though a second line would have shown both.
- **What about words that start together and don't fit in one caption,** such as three speakers at
  once, or a long sentence whose words all carry the sentence's times? Every caption but the last is
  up for 1 ms a word, which is too brief to see, and is flagged as too fast. Sharing the time out
  would show them all, but would put captions up later than their words.
- **Should a caption that's briefer than `min_duration` be flagged?** The spec only flags reading
  speed, so "I" can be up for 70 ms with no flag.
- **Does the period of an initial or an abbreviation end a sentence?** Before a capital we take it
  that it does, except after Mr., Mrs., Ms., Dr. and Prof., since it may really be the end. So a
  caption is likely to break inside "J. K. Rowling", "St. Louis" or "U.S. Army".
- **Is reading speed measured in widths or in characters?** We count characters, as caption
  standards do, so that widths can be pixels.

## Rules that must always hold
1. Every word appears exactly once, in order and unchanged.
2. Captions never overlap in time, and each is on screen for some time.
3. No caption has too many lines, and no line is too wide unless it's a single word.
4. Two speakers never share a line.
5. A caption is flagged as too fast exactly when it's over the reading speed.
6. A caption is on screen while its words are said: it comes up with its first word, or on a cut
   close to it, and stays until the last has ended or the next caption comes up. No word is shown
   only before it's said, or only after, unless it's over by its turn (see below).
7. No caption is left too fast while there's silence after it that it could use, and none that's
   too fast or too brief has lost time to a cut.
8. Once a caption has been said and read, and up for `min_duration`, it stays neither past a cut nor
   more than `linger` after its words.
9. No words, cuts or limits make it panic.

## Other rules
- A word's *turn* is when it starts, or 1 ms after the turn of the word before it if that's later.
  Rule 6 goes by turns, so words that start together come up 1 ms apart if they fall in different
  captions.
- A title in capitals, such as "DR.", counts as one only if the word after it is in capitals too.
- A word that's blank, or only a closing mark, is kept with the word before it. One that's only an
  opening mark is kept with the word after it. « and “ are taken to open, and » and ” to close.
- A line break inside a caption counts as one character to read, as a space does.
- Speakers are the same only if their names are exactly the same.
- Of the two words on either side of a cut, the one that best begins a caption is moved onto it. It
  has to start within `snap` of the cut, not be over by then, and stay 1 ms from its neighbors. If
  two cuts pick the same word, the later one gets it. It moves back if the caption that it would
  shorten needs the time, and that caption doesn't count on the next one waiting for a cut.
- The package isn't told where the video ends, so the last caption may run past it.
