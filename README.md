# captions

This Stet package turns a timed transcript into captions that viewers have time to read. You give it
words with their times and speakers. It chooses where each line and caption breaks, times the
captions, and flags those that an editor should look at. It can then write an SRT or a WebVTT file.

It's proved that no word is lost, that captions never overlap, and that the flags are exact. That the
breaks read well, and that the files have the right form, is only tested. The full lists are in
[What's proved](#whats-proved) and [What's only tested](#whats-only-tested).

## From words to a caption file
Make a project with `stet new subtitles tool empty`. In its folder, add this package with
`stet add PATH/TO/THIS/FOLDER video/captions`, and put this in src/main.stet:

```stet
import io
import video/captions { Caption, Word }

fn main() {
  words = [
    Word("We", 0ms, 200ms, "Ann"),
    Word("went", 200ms, 500ms, "Ann"),
    Word("upstairs.", 500ms, 1200ms, "Ann"),
    Word("Absolutely", 3000ms, 3600ms, "Bo"),
    Word("unbelievable!", 3600ms, 4300ms, "Bo"),
    Word("There", 4300ms, 4700ms, "Ann"),
    Word("it", 4700ms, 4900ms, "Ann"),
    Word("was.", 4900ms, 5400ms, "Ann"),
  ]

  timed = captions.break_words(words)
  io.save("talk.srt", captions.to_srt(timed))

  for index, caption in timed {
    for flag in flags_of(caption) {
      Console.print("Caption {index + 1} is {flag}: {caption.text()}")
    }
  }
}

fn flags_of(caption: Caption) -> List<Text> {
  var flags = List<Text>()
  if caption.is_too_fast { flags.push("too fast") }
  if caption.is_too_brief { flags.push("too brief") }
  if caption.is_too_wide { flags.push("too wide") }
  if caption.is_too_close { flags.push("too close") }
  if caption.is_too_late { flags.push("too late") }
  flags
}
```
Run `stet needs --fix` once, to let the program write its file. Then `stet run src/main.stet` lists
the flagged captions:
```text
Caption 2 is too fast: Absolutely unbelievable!
```
It also writes talk.srt:
```text
1
00:00:00,000 --> 00:00:01,700
We went upstairs.

2
00:00:03,000 --> 00:00:04,300
Absolutely unbelievable!

3
00:00:04,300 --> 00:00:05,900
There it was.
```
A `Caption` has a `start`, an `end`, its `lines` and five flags. Each `Line` has its `speaker` and its
`words`, and both types have a `text()` method. demo/main.stet captions a longer scene.

## What you can give it
The full call is `break_words(words, cuts, limits, video)`, and only the words are required.

- **`words`** come in order of their start times, and may overlap. `Word(text, start, end, speaker)`
  makes one, and its text includes its punctuation. The call fails if a word is out of order, or for
  one of the other reasons in [Refusals](#refusals).
- **`cuts`** are the moments when the picture changes to another shot, in any order, as in
  `cuts: [1250ms, 4s]`. Captions change on a cut where they can.
- **`limits`** say how much a caption may have and how long it stays. Name just those that you want to
  change, as in `limits: captions.Limits { line_width: 32 }`.
- **`video`** puts the captions on a video's frames, with a *gap* of a few empty frames between them.
  See [Timing for a video](#timing-for-a-video).

| Limit | Default | Meaning |
|-|-|-|
| `max_lines` | 2 | The most lines in a caption |
| `line_width` | 42 | The widest that a line may be |
| `space_width` | 1 | The width between words, or 0 for a language without spaces |
| `characters_per_second` | 17 | The reading speed. Spaces count, unless they have no width |
| `min_duration` | 800ms | How long any caption stays, if there's room |
| `linger` | 500ms | How long a caption stays after its last word, if there's room and no cut |
| `snap` | 250ms | How far a caption's start may move from its first word, to land on a cut |
| `max_span` | 6s | A caption's words all start within this time of its first |
| `has_dashes` | false | Whether dashes show where the speaker changes within a caption |
| `dash_width` | 2 | The width of a dash and the space after it |

Whatever the limits, a caption holds at most 200 words.

## The five flags
The package never drops, splits or changes a word. When a caption falls short, it sets a flag and
leaves the rest to an editor, who can change the words or the limits and run it again.

| Flag | What it means | What an editor can do |
|-|-|-|
| `is_too_fast` | The caption is over the reading speed. | Shorten its wording, or start the next words later. For fast readers, raise `characters_per_second`. |
| `is_too_brief` | It's up for less than `min_duration`. | Start the next words later, or remove a stray "Mm." More or wider lines may let it join its neighbor. |
| `is_too_wide` | One of its words is wider than a line. | Shorten that word, split it in two, or raise `line_width`. |
| `is_too_close` | With a video, the next caption follows it by less than the gap. | Start the next words a few frames later, or lower the video's `gap`. |
| `is_too_late` | It comes up more than a second after its first word starts. | Use a higher frame rate (see [Slides](#slides-and-other-slow-videos)), spread out words whose times are bunched, and keep `snap` to a second or less. |

## Dashes for changes of speaker
Two people who speak in quick succession may share a caption, with a line each. Set `has_dashes` to
show the viewer where the speaker changes.
```stet
import video/captions { Limits, Word }

fn main() {
  words = [
    Word("Yes.", 0s, 400ms, "Ann"),
    Word("No.", 400ms, 800ms, "Bo"),
    Word("Welcome.", 5s, 5500ms, "Cy"),
  ]

  Console.print(captions.to_srt(captions.break_words(words, limits: Limits { has_dashes: true })))
}
```
```text
1
00:00:00,000 --> 00:00:01,300
- Yes.
- No.

2
00:00:05,000 --> 00:00:06,000
Welcome.
```
In a caption with more than one speaker, the first line gets a dash, and so does each line whose
speaker differs from that of the line above. It works with a video or without.

## Timing for a video
Pass a `Video` to have every caption start and end on one of its frames.
```stet
import video/captions { Rate, Video, Word }

fn main() {
  words = [Word("Hello.", 1s, 1500ms, "Ann"), Word("Hi.", 2300ms, 2600ms, "Bo")]
  video = Video { rate: Rate { frames: 30_000, seconds: 1_001 }, length: 60s }
  Console.print(captions.to_webvtt(captions.break_words(words, video: video)))
}
```
```text
WEBVTT

00:00:00.967 --> 00:00:02.202
Hello.

00:00:02.268 --> 00:00:03.103
Hi.
```

| Field | Default | Meaning |
|-|-|-|
| `rate` | | From 1 to 240 frames a second, such as `Rate { frames: 25 }` |
| `length` | | How long the video is |
| `gap` | 2 | The frames that are left empty between captions. It may be 0 |
| `hold` | 500ms | A caption that would leave less than this before the gap, a cut or the video's end stays until then |

Building a `Rate` that's out of range panics. For a rate that's read from a file, use
`Rate.of(frames, seconds)`, which returns none instead.

### Slides and other slow videos
Each word needs a frame of its own, so with fewer frames a second than words, captions fall ever
further behind. They're flagged with `is_too_late`, or refused for running past the video's end. Check
for that flag at anything under about 5 frames a second.

For such a video, leave out `video`, or give it a usual rate such as 25 frames a second, with its real
length. SRT and WebVTT go by time and not by frames, so the files still fit. If the captions are to be
drawn into the picture, convert the video to that rate first.

## Writing files
`to_srt(captions)` and `to_webvtt(captions)` return a file's text, for any list of captions. Words
are joined with a space, or with what you pass as `space`. Times are rounded down to a millisecond,
and speakers and flags aren't written. A line that's empty or only white space would end its caption
early, so it's written as one no-break space, unless it has a dash. Both fail with an `Unwritable`
that gives a caption's index, if that caption has a negative time, or a line break within a line.

WebVTT writes `&`, `<` and `>` as `&amp;`, `&lt;` and `&gt;`. **SRT has no escapes, so a player may
misread such text,** and take `<b>` for a tag or `-->` for a caption's times. U+0000 is written as it
is, though a WebVTT reader shows U+FFFD for it.

## Inputs that give poor captions
The package takes a transcript as it's given, so look for these first. Many of them raise no flag. A
*mark* is punctuation that's given as a word of its own, such as "?" or "«". A sentence is *timed as a
whole* if each of its words has the sentence's start and end, which usually works well.

| Input | What goes wrong | How to prepare it |
|-|-|-|
| Words with a space at the front | The extra spaces are shown, and take time to read. | Trim each word. |
| A blank word that fills a silence | The caption before it stays up for the whole silence. | Remove blank words. |
| A mark with no speaker, among words that have one | It's taken for another person, and gets a line of its own. | Join it to its word's text, or give it that word's speaker. |
| A mark that's timed at the video's very end | The transcript is refused. | Join it to its word's text. |
| A mark that takes no time, at the start of a sentence that's timed as a whole | The sentence's first captions flash by. | Join it to its word's text, or give it the sentence's times. |
| An interjection, such as "Mm.", during a sentence that's timed as a whole | Most of the sentence is squeezed in before it. | Remove it, move it to the sentence's end, or time each word. |
| Crosstalk, where two people's words alternate | It comes out as a word or two to a caption. | Keep one speaker, or time one's sentence after the other's. |
| Lowercase text, or a sentence that ends in `．` or `‼` | The sentence's end is missed, so a caption may run across it. | Begin sentences with capitals, and end them with `.`, `。` or `!`. |
| A sentence that ends in "MS." before a number such as "20" | "MS." is taken for a title, so the end is missed too. | Spell out the number. |
| An abbreviation such as "Mt." | It's taken to end a sentence, so a caption may end there. | Spell it out, or give "Mt. Everest" as one word. |
| A first word that's over before a nearby cut | Its caption comes up just before the cut, and not on it. | Move that word to start on the cut, and keep the later words in order. |
| A cut just before zero, with no video | A caption can start before zero, and both files refuse it. | Remove negative cuts, or pass the video. |

## Fine points
### Widths
`Word(text, start, end, speaker)` measures a word in the columns of a fixed-width font. For another
unit, such as pixels, write `Word { text, start, end, width, speaker }`, and give `line_width`,
`space_width` and `dash_width` in that unit.

### Words that start together
Words with exactly the same start share out their time, whoever says them, which is why a sentence may
be timed as a whole. That time runs until the earliest of their ends, or until the next word starts if
that's sooner. If one of the words takes no time, there's none to share.

Each word's part of that time is its *share*. They take their shares in the order given, each in
proportion to its characters plus one. A word is then timed as if it started where its share begins,
with the delay rounded down to a millisecond, and `snap`, `max_span` and `is_too_late` go by that
start. Its end stays its own, and it comes back with the times that you gave.

### Frames
Frame n of a video begins at n ÷ rate, rounded down to a millisecond. The video's end and each cut
move to the nearest beginning of a frame, the earlier on a tie. Cuts that are then before zero, or
from the end on, are ignored.

### When a caption comes up
A word's *turn* is when it's due on screen. That's when it or its share starts, or a millisecond after
the turn of the word before it if that's later. With a video, it's the frame in which the word or its
share starts, or the frame after the turn before it if that's later.

A caption comes up on its first word's turn, or on a cut within `snap` of that word's start. It *gives
up* the cut, and comes up on the turn after all, if it or the caption before it needs the time.

### When a caption leaves
A caption is *done* once its words have been said, there has been time to read them, and it has been
up for `min_duration`. Its *deadline* is when the next caption comes up, or the first cut once it's
done if that's sooner. It leaves when it's done and `linger` has passed since its words ended, or at
its deadline if that's sooner.

With a video, the deadline is the soonest of that cut, the video's end, and `gap` frames before the
next caption. The time to leave is rounded up to a frame, and if the deadline is less than `hold`
later, the caption stays until the deadline.

The gap wins over the time to read, `min_duration` and the end of a word. It gives way only for a
caption's first frame and the frame of its last word's turn, and that caption is then too close. Flags
and breaks go by the time that a caption ends up with.

### How the breaks are chosen
Caption breaks and line breaks are chosen together. Each possible choice has a *cost*, and the package
searches for the lowest total. The costs favor punctuation, pauses, even lines, time to read, and
changes of speaker or shot, and they're all in src/costs.stet. Being too late has no cost.

**Sentences.** Punctuation is read in several scripts. Only English gets help from its words, such as
keeping "the" or "Dr." with what follows. The period of "St.", "ST." or initials in any script, such
as "J." or "U.S.", doesn't end a sentence unless more punctuation follows it. So a sentence that really
ends this way, as in "plan B.", is missed. "I." isn't taken for an initial. If a small letter comes
after a sentence's end, the sentence is taken to go on, as after a comma.

**Marks.** A mark stays on its word's line however long the pause between them, unless `line_width`,
`max_span`, the 200 words or a change of speaker force them apart. A blank word stays with the word
before it in the same way.

**Pauses.** With no cuts, a pause of any length between two sentences or speakers gets a caption
break, unless that would leave some words too fast or too brief.

**Cuts.** A cut that's given up costs just what it does with `snap` at 0. The breaks can still be worse
than with `snap` at 0 in two rare cases:
- A caption does land on a cut. That can be worth a split sentence or a flag. Coming up early can
  also give a caption nearly enough time, so that it stands alone, flagged, where it would have shared.
- Cuts come in quick succession, so that a caption that landed on one would have to stay past
  others. The breaks may then move to avoid that caption, and none may land on a cut.

### Dashes
A line's `has_dash` says whether it has one. The dash is `- `, whatever the line says and whatever
joins its words. It's in both `text()` methods and both files, but not in the line's `words`, and it
takes no time to read.

It does take `dash_width` of its line, so the breaks move if a line has no room for it. A word that
only fits on a line without a dash is put where it needs none, even if a caption is then too fast or
too brief.

### Refusals
`break_words` fails with a `Problem` that gives a word's index if that word ends before it starts,
starts before the one ahead of it, holds a line break, is timed over 1,000 years from zero, or takes
the transcript past 30 GB of text, counting a space after each word. A line break is any of Unicode's
seven: LF, VT, FF, CR, U+0085, U+2028 and U+2029.

With a video, a transcript that has none of those problems is still refused if a word starts before
zero (`before_video`), or its turn isn't before the video's end (`after_video`). So a sentence that's
timed as a whole can be refused for running past the end.

### Speed
A day of talk (240,000 words) takes about a second, whether it's timed by the word or by the
sentence, and with dashes, a video and a file or without. The time grows in step with the
transcript's length, and with up to the square of the number of words that one caption can hold. At
200 words, half an hour of talk (5,000 words) takes about a second, and a day under a minute. A small
`max_span` keeps it faster whatever the lines are, unless the words all come at once. A small
`max_lines` is little help unless `line_width` is small too.

## What's proved
Stet's prover has shown that these hold of `break_words` for all words, cuts and limits, with any
video or none.

Words and lines:
- It never panics, it comes to an end, and it refuses a transcript only for the reasons in "Refusals".
  Building its arguments can still panic, if a value is out of range, such as `max_lines: 0`.
- Every word appears exactly once, in order and unchanged.
- No caption has too many lines or more than 200 words, and two speakers never share a line.
- A word and all the marks that are set apart from it share a line, if they fit within `line_width`,
  `max_span` and the 200 words. Which words count as such marks is only tested.
- Every line has a word, though it may be a blank one that you gave.
- Every line fits, counting its dash. The exception is a single word that's wider than a line, and
  its caption is flagged.
- With dashes on, exactly the lines described above have one. So every change of speaker within a
  caption has a dash, and a caption with one speaker has none. With dashes off, no line has one.

Times, where a word that shares its time counts as starting when its share begins:
- Words that start together share out their time exactly as described above. Sharing moves no other
  word's start, and a share that's delayed begins before its word ends and before any later word.
- Captions never overlap, and each is up for at least a millisecond. That can be too brief to see.
- A caption's words all start within `max_span` of its first.
- A caption comes up on its first word's turn, or on a cut within `snap` of that word's start. It
  waits for a cut only while that word is still being said.
- Every word is on screen for some of the time that it's said, however briefly, unless it's over by
  its turn, as a word that takes no time can be. Such a word's caption is up by that turn, and
  doesn't leave before the word starts.
- A caption is flagged as too fast exactly when it's over the reading speed, not counting dashes,
  and as too brief exactly when it's up for less than `min_duration`. With either flag, it has used
  all the time up to the next one, or with a video, up to the gap or the video's end.
- A caption that's too fast, too brief or too close doesn't wait for a cut, and the next one doesn't
  come up early for one.
- A caption is flagged as too late exactly when it comes up more than a second after its first word
  starts. So with no such flag, none of its words has to wait longer than that.

**These rules keep captions close to their turns, and turns can fall behind the speech.** Each word
takes a millisecond, or with a video a whole frame, so words that come faster than that have to
wait. Nothing limits the delay, and only `is_too_late` shows it.

With no video:
- Unless the next caption comes up first, a caption stays until it's done: its words have ended,
  there has been time to read it, and `min_duration` has passed. It then stays until `linger` after
  its words' end, or until a cut if that's sooner, and no longer.
- No caption is flagged as too close.

With a video:
- Every caption starts and ends on a frame within it, and lasts at least one.
- Captions are at least `gap` frames apart, except exactly those that are flagged as too close.
- Each leaves exactly as "When a caption leaves" says.

All of that is about a caption's fields, such as `words` and `has_dash`. **That its text and the
files show them rightly is only tested,** apart from this:
- `to_srt` and `to_webvtt` never panic, and refuse just the lists that are described above.
- The `text()` of a line with a dash begins with `- `.
- WebVTT's escaping leaves no `<` or `>`. That every line gets escaped is only tested.

The proofs assume that memory doesn't run out, and rely on the claims of Stet's own libraries.
Characters are counted by its `unicode` library, and widths are taken as they're given.

## What's only tested
The tests check the following, and no proof covers them:
- That no other breaks cost less. The search is compared with trying every way to break up to seven
  words, and with a slow model on scenes of up to 60 words and four lines to a caption. All three
  use the same costs. Those go by the times that captions end up with, once they have given up any
  cuts. With a video, it's only compared with the slow model.
- That with no cuts, a caption runs across a pause between two sentences or speakers only if a break
  there would leave some words too fast or too brief, on generated transcripts.
- That a word keeps its nearest marks if not all of them fit, on generated transcripts.
- That a cut which no caption lands on changes nothing from `snap: 0s`, on generated transcripts with
  one cut.
- That the breaks read well, on examples. Nothing that's proved says that a flag couldn't have been
  avoided by other breaks, and some could.
- What comes of the inputs that give poor captions, on examples.
- Which periods end a sentence, on examples, on generated initials and on every capital letter.
- That words that start together aren't too fast if their time is enough to read them with a space
  after each, on generated transcripts with no cuts.
- That a caption does move onto a nearby cut when it can, and which word moves, on examples.
- That dashes change nothing else if they all fit, and that `dash_width` changes nothing with dashes
  off, on generated transcripts.
- That the order of the cuts doesn't matter, on generated transcripts.
- Which problem a refusal names, and which word or caption, and which characters count as line breaks.
- The form of both files, on examples. That a WebVTT file reads back with the same times and lines,
  apart from rounding, blank lines and U+0000, is tested on generated captions, with a reader of our
  own.
- The rest of the `text()` methods, and the widths that `Word(…)` measures.
- Its speed.

## Working on the package
captions.stet has `break_words` and its claims, and src/terms.stet defines the terms that they use. A
call goes through these steps, each in its own files in src/:

1. transcript.stet checks the words, and sharing.stet shares out the time of those that start together.
2. snapping.stet finds each word's turn and any cut near it, on the frames that video.stet counts.
3. junctions.stet says where a break may fall (marks.stet) and what it costs (phrases.stet, costs.stet).
4. search.stet picks the cheapest captions. For each that it weighs, layout.stet breaks the lines,
   giving_up.stet says which cuts are given up, and timeline.stet gives the times.
5. building.stet makes the captions and sets their flags, and files.stet writes them.

The tests are in four places:

| Where | What it holds |
|-|-|
| captions.tests, src/*.tests | The tests of the module that each is beside |
| tests/ | The tests of the whole package, with a file for each subject, such as cuts or marks |
| tests/helpers/ | The samples, generated scenes and slow model that those share |
| test/ | A script that runs the largest inputs. Stet looks for scripts only in a folder of this name |

To check a change, run `stet prove --thorough` and then `stet test --thorough --scripts`.
