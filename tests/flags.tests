// Examples of captions that are too fast, brief, wide or late. Being too close is a matter of a
// video's gap, so it's in video.tests.

import captions { Limits, Rate, Video, Word, break_words }
import ./helpers/samples { one_line, say, slides, storms }
import ./helpers/showings { Flag, flags_of, showings, times_and_flags }

test "speech that's too fast is flagged, and keeps its words" {
  words = say("far too many words", pace: 100ms) + say("slow", from: 400ms, pace: 2s, speaker: "Bo")
  captions = break_words(words, [], one_line)
  expect captions.map(caption => (caption.text(), caption.is_too_fast))
    == [("far too many words", true), ("slow", false)]
}

test "fast speech isn't flagged if a silence gives time to read it" {
  captions =
    break_words(say("far too many words", pace: 100ms), [], Limits { characters_per_second: 9 })
  expect captions.map(caption => (caption.end, caption.is_too_fast)) == [(2s, false)]
}

test "a caption that's up for less than the least duration is flagged" {
  words = [Word("I", 0s, 70ms, "Ann"), Word("No.", 70ms, 600ms, "Bo")]
  expect times_and_flags(break_words(words, [], one_line))
    == [(0s, 70ms, [:too_brief]), (70ms, 1100ms, [])]
  expect times_and_flags(break_words(words, [], Limits { max_lines: 1, min_duration: 70ms }))
    == [(0s, 70ms, []), (70ms, 1100ms, [])]
  expect times_and_flags(break_words(words, [], Limits { max_lines: 1, min_duration: 70ms + 1us }))
    == [(0s, 70ms, [:too_brief]), (70ms, 1100ms, [])]
}

test "a caption can be both too fast and too brief" {
  words = [Word("Oh", 1s, 1s, "Ann"), Word("Right.", 1s, 1600ms, "Bo")]
  expect times_and_flags(break_words(words, [], one_line))
    == [(1s, 1001ms, [:too_fast, :too_brief]), (1001ms, 2100ms, [])]
}

test "a word that's wider than a line is flagged, and kept whole" {
  captions = break_words(say("visit example.org today", pace: 1s), [], Limits {
    line_width: 5,
    max_lines: 1,
  })

  expect captions.map(caption => (caption.text(), caption.is_too_wide))
    == [("visit", false), ("example.org", true), ("today", false)]
}

test "captions that fall behind in a slow video are flagged" {
  captions = break_words(storms(10), video: slides)
  expect captions.map(caption => caption.start) == List.filled_by(10, n => 14s * n)
  expect captions.map(caption => caption.is_too_late) == List.filled_by(10, n => n > 0)
}

test "the same talk isn't late at a usual frame rate, or with no video" {
  video: Video? = each(Video { ..slides, rate: Rate { frames: 25 } }, none)
  expect break_words(storms(10), video: video).map(flags_of) == List.filled(10, List<Flag>())
}

test "a caption that's late by exactly a second isn't flagged" {
  words = [
    Word("Yes.", 0s, 500ms, "Ann"),
    Word("No.", 500ms, 1s, "Bo"),
    Word("Why?", 1s, 1400ms, "Cy"),
    Word("Oh.", 1400ms, 1800ms, "Di"),
  ]

  video = Video { ..slides, length: 60s, gap: 0 }
  expect showings(break_words(words, [], one_line, video)) == [
    ("Yes.", 0s, 1s, []),
    ("No.", 1s, 2s, []),
    ("Why?", 2s, 3s, []),
    ("Oh.", 3s, 4s, [:too_late]),
  ]
}

test "with no video, a caption can be late by waiting for a cut" {
  (words, limits) = ([Word("Hello.", 0s, 3s)], Limits { snap: 2s })
  expect showings(break_words(words, [1s], limits)) == [("Hello.", 1s, 3500ms, [])]
  expect showings(break_words(words, [1s + 1us], limits))
    == [("Hello.", 1s + 1us, 3500ms, [:too_late])]
}

test "a word that shares its time isn't late for its share" {
  words = [Word("Yes.", 0s, 9s, "Ann"), Word("No.", 0s, 9s, "Bo")]
  expect showings(break_words(words)) == [("Yes.", 0s, 5s, []), ("No.", 5s, 9500ms, [])]
}
