// Examples of captions that are timed for a video.

import captions { Caption, Rate, Video, Word, break_words }
import ./helpers/samples { ntsc, one_line, pal, quick_answers }
import ./helpers/showings { Flag, times_and_flags }

// Gives each speaker's words a caption of their own, so that an example is only about their times.
fn one_liners(words: [Word], cuts: [Duration] = [], video: Video? = pal) -> List<Caption> {
  break_words(words, cuts, one_line, video)
}

test "a caption comes up in its word's frame, and stays to the end of a frame" {
  expect times_and_flags(one_liners([Word("Hello.", 1039ms, 1501ms)])) == [(1s, 2040ms, [])]
  expect times_and_flags(one_liners([Word("Hello.", 1040ms, 1500ms)])) == [(1040ms, 2s, [])]
}

test "words in one frame come up a frame apart" {
  words = [Word("a", 1s, 2s, "Ann"), Word("b", 1001ms, 2s, "Bo"), Word("c", 1050ms, 2s, "Cy")]
  expect one_liners(words).map(caption => caption.start) == [1s, 1040ms, 1080ms]
}

test "a word's turn is the frame in which its share starts" {
  words = [Word("Yes.", 0s, 2s, "Ann"), Word("No.", 0s, 2s, "Bo")]
  expect one_liners(words).map(caption => caption.start) == [0s, 1080ms]
}

test "a word reaches a cut if the cut's frame is within the snap" {
  expect one_liners([Word("Hello.", 1010ms, 2s)], [741ms])[0].start == 760ms
  expect one_liners([Word("Hello.", 1011ms, 2s)], [779ms])[0].start == 1s
  expect one_liners([Word("Hello.", 100ms, 2s)], [-19ms])[0].start == 0s
  expect one_liners([Word("Hello.", 100ms, 2s)], [-20ms])[0].start == 80ms
}

test "the last caption ends with the video" {
  short = Video { ..pal, length: 2s }
  flagged: List<(Duration, Duration, List<Flag>)> = [(1600ms, 2s, [:too_fast, :too_brief])]
  expect times_and_flags(one_liners([Word("Goodbye.", 1600ms, 2100ms)], [], short)) == flagged

  // It has no time to wait for a cut.
  expect times_and_flags(one_liners([Word("Goodbye.", 1600ms, 2100ms)], [1680ms], short)) == flagged
}

test "a word that's outside the video is refused" {
  short = Video { ..pal, length: 2s }
  expect one_liners([Word("Goodbye.", 2s, 2100ms)], [], short) fails :after_video(0)
  expect one_liners([Word("Goodbye.", -10ms, 2100ms)], [], short) fails :before_video(0)
  expect one_liners([Word("a", 0s, 1s)], [], Video { ..pal, length: 20ms }) fails :after_video(0)
  expect times_and_flags(one_liners([], [], Video { ..pal, length: 0s })) == []
}

test "a word is refused if others push its turn to the video's end" {
  words = [Word("a", 1950ms, 2s), Word("b", 1951ms, 2s), Word("c", 1952ms, 2s), Word("d", 3s, 4s)]
  expect one_liners(words, [], Video { ..pal, length: 2s }) fails :after_video(2)
}

test "a problem with the transcript comes before one with the video" {
  expect one_liners([Word("a", -1s, 0s), Word("b", 70s, 69s)]) fails :ends_before_start(1)
}

test "the gap is counted in frames, and wins over the least duration" {
  words = [Word("Hello.", 1s, 1500ms, "Ann"), Word("Hi.", 1850ms, 2200ms, "Bo")]
  expect times_and_flags(one_liners(words, [], ntsc)) == [(967ms, 1768ms, []), (1835ms, 2702ms, [])]
  expect times_and_flags(one_liners(words, [], Video { ..ntsc, gap: 3 }))
    == [(967ms, 1735ms, [:too_brief]), (1835ms, 2702ms, [])]
}

test "a caption doesn't come up early for a cut if the gap would leave the last one too brief" {
  words = [Word("Hello.", 1s, 1500ms, "Ann"), Word("Hi.", 1920ms, 2200ms, "Bo")]
  expect times_and_flags(one_liners(words, [1840ms])) == [(1s, 1840ms, []), (1920ms, 2720ms, [])]
  expect times_and_flags(one_liners(words, [1840ms], Video { ..pal, gap: 0 }))
    == [(1s, 1840ms, []), (1840ms, 2720ms, [])]
}

test "the gap gives way for a caption's first frame" {
  ann = Word("I", 0s, 70ms, "Ann")
  expect times_and_flags(one_liners([ann, Word("No.", 70ms, 600ms, "Bo")]))
    == [(0s, 40ms, [:too_fast, :too_brief, :too_close]), (40ms, 1120ms, [])]
  expect times_and_flags(one_liners([ann, Word("No.", 120ms, 600ms, "Bo")]))
    == [(0s, 40ms, [:too_fast, :too_brief]), (120ms, 1120ms, [])]
}

// Ann's last word has its turn at 2 s.
fn interrupted(at: Duration) -> List<Word> {
  [Word("So", 1s, 2s, "Ann"), Word("do.", 2s, 2500ms, "Ann"), Word("No.", at, 3s, "Bo")]
}

test "the gap wins over the end of a word, but gives way for the frame of its turn" {
  expect times_and_flags(one_liners(interrupted(at: 2120ms)))[0] == (1s, 2040ms, [])
  expect times_and_flags(one_liners(interrupted(at: 2080ms)))[0] == (1s, 2040ms, [:too_close])
  expect one_liners(interrupted(at: 2120ms), [], Video { ..pal, gap: 1 << 56 })[0].end == 2040ms
}

test "a cut doesn't make a caption too close" {
  expect times_and_flags(one_liners(interrupted(at: 2200ms), [2120ms]))
    == [(1s, 2040ms, []), (2120ms, 3520ms, [])]
  expect times_and_flags(one_liners(interrupted(at: 2200ms), [2080ms]))
    == [(1s, 2120ms, []), (2200ms, 3520ms, [])]
}

test "a caption gives up its own cut only if it's too close anyway" {
  expect times_and_flags(one_liners(interrupted(at: 2200ms), [1080ms, 2080ms]))[0]
    == (1080ms, 2120ms, [])
  expect times_and_flags(one_liners(interrupted(at: 2080ms), [1080ms]))[0]
    == (1s, 2040ms, [:too_close])
}

test "the breaks go by the time that the gap leaves" {
  words = [Word("Yes.", 0s, 800ms, "Ann"), Word("No.", 800ms, 1600ms, "Bo")]
  expect break_words(words).size == 2
  expect break_words(words, video: Video { ..pal, gap: 0 }).size == 2
  expect break_words(words, video: Video { ..pal, gap: 12 }).size == 1
}

test "the breaks go by the time that the video's end leaves" {
  words = [Word("Yes.", 0s, 1600ms, "Ann"), Word("No.", 1600ms, 2s, "Bo")]
  expect break_words(words, video: pal).size == 2
  expect break_words(words, video: Video { ..pal, length: 1800ms }).size == 1
}

fn greetings() -> List<Word> {
  [
    Word("Hello.", 1010ms, 1500ms, "Ann"),
    Word("Hi.", 2300ms, 2600ms, "Bo"),
    Word("Welcome.", 5s, 5500ms, "Cy"),
  ]
}

test "a caption is held until the gap, if the screen would only be empty for a moment" {
  expect times_and_flags(one_liners(greetings()))
    == [(1s, 2200ms, []), (2280ms, 3120ms, []), (5s, 6s, [])]
  expect times_and_flags(one_liners(greetings(), [], Video { ..pal, hold: each(0s, 200ms) }))
    == [(1s, 2s, []), (2280ms, 3120ms, []), (5s, 6s, [])]
  expect times_and_flags(one_liners(greetings(), [], Video { ..pal, hold: 200ms + 1us }))[0]
    == (1s, 2200ms, [])
}

test "a caption is held until a cut or the video's end too" {
  expect times_and_flags(one_liners(greetings(), [2350ms, 3500ms]))
    == [(1s, 2280ms, []), (2360ms, 3480ms, []), (5s, 6s, [])]
  expect times_and_flags(one_liners(greetings(), [], Video { ..pal, length: 6480ms }))[2]
    == (5s, 6480ms, [])
}

test "the hold is counted from the frame on which the caption would leave" {
  // Bo has lingered by 3.1 s, which is 500 ms before the cut.
  expect times_and_flags(one_liners(greetings(), [3600ms]))[1] == (2280ms, 3600ms, [])
  expect times_and_flags(one_liners(greetings(), [3640ms]))[1] == (2280ms, 3120ms, [])
}

test "without a video there are no frames, no gap and no hold" {
  expect times_and_flags(one_liners(greetings(), [], none))
    == [(1010ms, 2s, []), (2300ms, 3100ms, []), (5s, 6s, [])]
}

test "a caption that's done leaves on a cut, even before its last word's turn" {
  // At a frame a second, these words have their turns at 0, 1, 2 and 3 s.
  words = List.filled(3, Word("a", 0s, 0s, "Ann")) + [Word("No.", 0s, 4s, "Bo")]
  slow = Video { ..pal, rate: Rate { frames: 1 }, hold: 5s }
  expect times_and_flags(one_liners(words, [], slow))[0] == (0s, 3s, [:too_close])
  expect times_and_flags(one_liners(words, [2s], slow))[0] == (0s, 2s, [:too_close])
}
