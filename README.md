# captions

A Stet package that cuts a timed transcript into captions. It chooses caption breaks and line breaks
together, favoring punctuation, pauses, even lines and changes of speaker or scene. It extends each
caption into the silence after it, and flags those that are still too fast or too brief. It can
mark changes of speaker with dashes, time the captions on a video's frames, and write them as SRT or
WebVTT.

Add it to a project with `stet add PATH/TO/THIS/FOLDER video/captions`.

```stet
import video/captions { Limits, Word }

fn main() {
  words = [
    Word("We", 0ms, 200ms, "Ann"),
    Word("went", 200ms, 500ms, "Ann"),
    Word("upstairs,", 500ms, 1200ms, "Ann"),
    Word("and", 1300ms, 1500ms, "Ann"),
    Word("there", 1500ms, 1800ms, "Ann"),
    Word("it", 1800ms, 1900ms, "Ann"),
    Word("was.", 1900ms, 2300ms, "Ann"),
  ]

  for caption in captions.break_words(words, cuts: [1250ms], limits: Limits { line_width: 32 }) {
    fast = if caption.is_too_fast { " (too fast)" } else { "" }
    brief = if caption.is_too_brief { " (too brief)" } else { "" }
    Console.print("{caption.start} to {caption.end}{fast}{brief}: {caption.text()}")
  }
}
```
```text
0s to 1.25s: We went upstairs,
1.25s to 2.8s: and there it was.
```
demo/main.stet captions a longer scene, with several speakers.

## What goes in
`Word(text, start, end, speaker)` measures a word in columns. For another unit, such as pixels, write
`Word { text, start, end, width, speaker }`, and give `line_width`, `space_width` and `dash_width` in
that unit. Words come in order of their start times, and may overlap. Cuts come in any order.

| Limit | Default | Meaning |
|-|-|-|
| `max_lines` | 2 | The most lines in a caption |
| `line_width` | 42 | The widest that a line may be |
| `space_width` | 1 | The width between words, or 0 for a language without spaces |
| `characters_per_second` | 17 | The reading speed. Spaces count, unless they have no width |
| `min_duration` | 800ms | How long any caption stays, if there's room |
| `linger` | 500ms | How long a caption stays after its last word, if there's room and no cut |
| `snap` | 250ms | How far a caption's start may move from its first word, to land on a cut |
| `max_span` | 6s | A caption's words all start within this time of its first |
| `has_dashes` | false | Whether dashes show where the speaker changes within a caption |
| `dash_width` | 2 | The width of a dash and the space after it |

Whatever the limits, a caption holds at most 200 words.

`break_words` fails with a `Problem` that gives a word's index if that word ends before it starts,
starts before the one ahead of it, holds a line break, is timed over 1,000 years from zero, or takes
the transcript past 30 GB of text, counting a space after each word. A line break is any of Unicode's
seven: LF, VT, FF, CR, U+0085, U+2028 and U+2029.

### Words that start together
Words with exactly the same start share out their time, whoever says them, so a transcript may give
every word the times of its sentence. That time runs until the earliest of their ends, or until the
next word starts if that's sooner. They take it in the order given, each in proportion to its
characters plus one. Each is then timed as if it started where its share begins, with the delay
rounded down to a millisecond, and `snap` and `max_span` go by that start. Its end stays its own,
and it comes back with the times that you gave. If one of the words takes no time, there's none to
share.

## What comes out
A `Caption` has a `start`, an `end` and `lines`, and each `Line` has its `speaker`, its `words` and
`has_dash`. Both have `text()`. `is_too_fast` flags a caption that's over the reading speed,
`is_too_brief` one that's up for less than `min_duration`, and `is_too_wide` one with a word that's
wider than a line. With a video, `is_too_close` flags one that leaves less than `gap` frames before
the next comes up. `is_too_late` flags one that comes up more than a second after its first word
starts, or that word's share begins, with a video or without. It isn't weighed in choosing the breaks.
Words are never dropped, split or changed.

Punctuation is read in several scripts. Only English gets help from its words, such as keeping "the"
or "Dr." with what follows. The weights of all the preferences are in src/costs.stet.

A mark such as "?" or "«" may be a word of its own. It stays on its word's line however long the pause
between them, unless `line_width`, `max_span`, the 200 words or a change of speaker force them apart.

The period of "St.", "ST." or initials in any script, such as "J." or "U.S.", doesn't end a sentence
unless a mark follows it. "I." isn't taken for an initial. So a sentence that really ends this way,
as in "plan B.", is missed, and other abbreviations, such as "Mt.", still end one.

A day of talk (240,000 words) takes about a second, whether it's timed by the word or by the
sentence, and with dashes, a video and a file or without. The time grows in step with the
transcript's length, and with up to the square of the number of words that one caption can hold. At
200 words, half an hour of talk (5,000 words) takes about a second, and a day under a minute. A small
`max_span` keeps it faster whatever the lines are, unless the words all come at once. A small
`max_lines` is little help unless `line_width` is small too.

### Pauses and cuts
With no cuts, a pause of any length between two sentences or speakers gets a caption break, unless
that would leave some words too fast or too brief. If a small letter comes next, the sentence is taken
to go on, as after a comma.

A caption comes up on a cut within `snap` of its first word, but gives the cut up if it or the caption
before needs the time. A cut that's given up weighs just what it does with `snap` at 0. The breaks can
still be worse than with `snap` at 0 in two rare cases:
- **A caption does land on a cut.** That can be worth a split sentence or a flag. Coming up early can
  also give a caption nearly enough time, so that it stands alone, flagged, where it would have shared.
- **Cuts come in quick succession,** so that a caption that landed on one would have to stay past
  others. The breaks may then move to avoid that caption, and none may land on a cut.

## Dashes for changes of speaker
```stet
import video/captions { Limits, Word }

fn main() {
  words = [
    Word("Yes.", 0s, 400ms, "Ann"),
    Word("No.", 400ms, 800ms, "Bo"),
    Word("Welcome.", 5s, 5500ms, "Cy"),
  ]

  Console.print(captions.to_srt(captions.break_words(words, limits: Limits { has_dashes: true })))
}
```
```text
1
00:00:00,000 --> 00:00:01,300
- Yes.
- No.

2
00:00:05,000 --> 00:00:06,000
Welcome.
```
In a caption with more than one speaker, the first line gets a dash, and so does each line whose
speaker differs from that of the line above. It works with a video or without.

The dash is `- `, whatever the line says and whatever joins its words. It's in both `text()` methods
and both files, but not in the line's `words`, and it takes no time to read.

It does take `dash_width` of its line, so the breaks move if a line has no room for it. A word that
only fits on a line without a dash is put where it needs none, even if a caption is then too fast or
too brief.

## Timing for a video
```stet
import video/captions { Rate, Video, Word }

fn main() {
  words = [Word("Hello.", 1s, 1500ms, "Ann"), Word("Hi.", 2300ms, 2600ms, "Bo")]
  video = Video { rate: Rate { frames: 30_000, seconds: 1_001 }, length: 60s }
  Console.print(captions.to_webvtt(captions.break_words(words, video: video)))
}
```
```text
WEBVTT

00:00:00.967 --> 00:00:02.202
Hello.

00:00:02.268 --> 00:00:03.103
Hi.
```

| Field | Default | Meaning |
|-|-|-|
| `rate` | | From 1 to 240 frames a second, such as `Rate { frames: 25 }` |
| `length` | | How long the video is |
| `gap` | 2 | The frames that are left empty between captions. It may be 0 |
| `hold` | 500ms | A caption that would leave less than this before its deadline stays until then |

Building a `Rate` that's out of range panics. For a rate that's read from a file, use
`Rate.of(frames, seconds)`, which returns none instead.

- **Frames.** Frame n begins at n ÷ rate, rounded down to a millisecond. The video's end and each cut
  move to the nearest beginning of a frame, the earlier on a tie. Cuts that are then before zero, or
  from the end on, are ignored.
- **Coming up.** A word's turn is the frame in which it or its share starts, or the frame after the
  turn before it if that's later. A caption comes up on its first word's turn, or on a nearby cut.
- **Leaving.** A caption's *deadline* is the soonest of the video's end, `gap` frames before the next
  caption, and the first cut once it has been said and read and up for `min_duration`. It leaves
  once it has had that time and has lingered, rounded up to a frame, or at its deadline if that's
  sooner or less than `hold` later.
- **The gap** wins over the time to read, `min_duration` and the end of a word. It gives way only for
  a caption's first frame and the frame of its last word's turn, and that caption is too close.
- **Flags and breaks** go by the time that a caption then has.
- **Refusals.** If the transcript has none of the problems above, a word is still refused if it
  starts before zero (`before_video`), or its turn isn't before the video's end (`after_video`). So a
  sentence whose words all carry its times can be refused for running past the end.

### Slides and other slow videos
Each word takes a frame, so with fewer frames a second than words, captions fall ever further behind.
They're flagged with `is_too_late`, or refused for running past the video's end. Check for that flag
at anything under about 5 frames a second.

For such a video, leave out `video`, or give it a usual rate such as 25 frames a second, with its real
length. SRT and WebVTT go by time and not by frames, so the files still fit. If the captions are to be
drawn into the picture, convert the video to that rate first.

## Writing files
`to_srt(captions)` and `to_webvtt(captions)` return a file's text, for any list of captions. Words
are joined with a space, or with what you pass as `space`. Times are rounded down to a millisecond,
and speakers and flags aren't written. A line that's empty or only white space would end its caption
early, so it's written as one no-break space, unless it has a dash. Both fail with an `Unwritable`
that gives a caption's index, if that caption has a negative time, or a line break within a line.

WebVTT writes `&`, `<` and `>` as `&amp;`, `&lt;` and `&gt;`. **SRT has no escapes, so a player may
misread such text,** and take `<b>` for a tag or `-->` for a caption's times. U+0000 is written as it
is, though a WebVTT reader shows U+FFFD for it.

## What's proved
These hold of `break_words` for all words, cuts and limits, with any video or none.

Words and lines:
- It never panics, it comes to an end, and it refuses a transcript only for the reasons above.
  Building its arguments can still panic, if a value is out of range, such as `max_lines: 0`.
- Every word appears exactly once, in order and unchanged.
- No caption has too many lines or more than 200 words, and two speakers never share a line.
- A word and all the marks that are set apart from it share a line, if they fit within `line_width`,
  `max_span` and the 200 words. Which words count as such marks is only tested.
- Every line has a word, though it may be a blank one that you gave.
- Every line fits, counting its dash. The exception is a single word that's wider than a line, and
  its caption is flagged.
- With dashes on, exactly the lines described above have one. So every change of speaker within a
  caption has a dash, and a caption with one speaker has none. With dashes off, no line has one.

The rules on time use two terms. A word *starts* where its share begins, if it shares its time. Its
*turn* is when it starts, or a millisecond after the turn of the word before it if that's later.
With a video, turns go by frames, as "Coming up" says.
- Words that start together share out their time exactly as described above. Sharing moves no other
  word's start, and a share that's delayed begins before its word ends and before any later word.
- Captions never overlap, and each is up for at least a millisecond. That can be too brief to see.
- A caption's words all start within `max_span` of its first.
- A caption comes up on its first word's turn, or on a cut within `snap` of that word's start. It
  waits for a cut only while that word is still being said.
- Every word is on screen for some of the time that it's said, however briefly, unless it's over by
  its turn, as a word that takes no time can be. Such a word's caption is up by that turn, and
  doesn't leave before the word starts.
- A caption is flagged as too fast exactly when it's over the reading speed, not counting dashes,
  and as too brief exactly when it's up for less than `min_duration`. With either flag, it has used
  all the time up to the next one, or with a video, up to the gap or the video's end.
- A caption that's too fast, too brief or too close doesn't wait for a cut, and the next one doesn't
  come up early for one.
- A caption is flagged as too late exactly when it comes up more than a second after its first word
  starts. So with no such flag, none of its words has to wait longer than that.

**These rules keep captions close to their turns, and turns can fall behind the speech.** Each word
takes a millisecond, or with a video a whole frame, so words that come faster than that have to
wait. Nothing limits the delay, and only `is_too_late` shows it.

With no video:
- Unless the next caption comes up first, a caption stays until it's done: its words have ended,
  there has been time to read it, and `min_duration` has passed. It then stays until `linger` after
  its words' end, or until a cut if that's sooner, and no longer.
- No caption is flagged as too close.

With a video:
- Every caption starts and ends on a frame within it, and lasts at least one.
- Captions are at least `gap` frames apart, except exactly those that are flagged as too close.
- Each leaves exactly when "Leaving" and "The gap" say above.

All of that is about a caption's fields, such as `words` and `has_dash`. **That its text and the
files show them rightly is only tested,** apart from this:
- `to_srt` and `to_webvtt` never panic, and refuse just the lists that are described above.
- The `text()` of a line with a dash begins with `- `.
- WebVTT's escaping leaves no `<` or `>`. That every line gets escaped is only tested.

The proofs assume that memory doesn't run out, and rely on the claims of Stet's own libraries.
Characters are counted by its `unicode` library, and widths are taken as they're given.

## What's only tested
- That no other breaks cost less. The search is compared with trying every way to break up to seven
  words, and with a slow model on scenes of up to 60 words and four lines to a caption. All three
  use the same costs. Those go by the times that captions end up with, once they have given up any
  cuts. With a video, it's only compared with the slow model.
- That with no cuts, a caption runs across a pause between two sentences or speakers only if a break
  there would leave some words too fast or too brief, on generated transcripts.
- That a word keeps its nearest marks if not all of them fit, on generated transcripts.
- That a cut which no caption lands on changes nothing from `snap: 0s`, on generated transcripts with
  one cut.
- That the breaks read well, on examples. Nothing that's proved says that a flag couldn't have been
  avoided by other breaks, and some could.
- Which periods end a sentence, on examples, on generated initials and on every capital letter.
- That words that start together aren't too fast if their time is enough to read them with a space
  after each, on generated transcripts with no cuts.
- That a caption does move onto a nearby cut when it can, and which word moves, on examples.
- That dashes change nothing else if they all fit, and that `dash_width` changes nothing with dashes
  off, on generated transcripts.
- That the order of the cuts doesn't matter, on generated transcripts.
- Which problem a refusal names, and which word or caption, and which characters count as line breaks.
- The form of both files, on examples. That a WebVTT file reads back with the same times and lines,
  apart from rounding, blank lines and U+0000, is tested on generated captions, with a reader of our
  own.
- The rest of the `text()` methods, and the widths that `Word(…)` measures.
- Its speed.

## Where the tests are
| Where | What it holds |
|-|-|
| captions.tests, src/*.tests | The tests of the module that each is beside |
| tests/ | The tests of the whole package, with a file for each subject, such as cuts or marks |
| tests/helpers/ | The samples, generated scenes and slow model that those share |
| test/ | A script that runs the largest inputs. Stet looks for scripts only in a folder of this name |
