// Examples of captions that come up long after their words are said.

import captions { Limits, Rate, Video, Word, break_words }
import ./helpers/samples { one_line, slides, storms }
import ./helpers/showings { Flag, flags_of, showings }

test "captions that fall behind in a slow video are flagged" {
  captions = break_words(storms(10), video: slides)
  expect captions.map(caption => caption.start) == List.filled_by(10, n => 14s * n)
  expect captions.map(caption => caption.is_too_late) == List.filled_by(10, n => n > 0)
}

test "the same talk isn't late at a usual frame rate, or with no video" {
  video: Video? = each(Video { ..slides, rate: Rate { frames: 25 } }, none)
  expect break_words(storms(10), video: video).map(flags_of) == List.filled(10, List<Flag>())
}

test "a caption that's late by exactly a second isn't flagged" {
  words = [
    Word("Yes.", 0s, 500ms, "Ann"),
    Word("No.", 500ms, 1s, "Bo"),
    Word("Why?", 1s, 1400ms, "Cy"),
    Word("Oh.", 1400ms, 1800ms, "Di"),
  ]

  video = Video { ..slides, length: 60s, gap: 0 }
  expect showings(break_words(words, [], one_line, video)) == [
    ("Yes.", 0s, 1s, []),
    ("No.", 1s, 2s, []),
    ("Why?", 2s, 3s, []),
    ("Oh.", 3s, 4s, [:too_late]),
  ]
}

test "with no video, a caption can be late by waiting for a cut" {
  (words, limits) = ([Word("Hello.", 0s, 3s)], Limits { snap: 2s })
  expect showings(break_words(words, [1s], limits)) == [("Hello.", 1s, 3500ms, [])]
  expect showings(break_words(words, [1s + 1us], limits))
    == [("Hello.", 1s + 1us, 3500ms, [:too_late])]
}

test "a word that shares its time isn't late for its share" {
  words = [Word("Yes.", 0s, 9s, "Ann"), Word("No.", 0s, 9s, "Bo")]
  expect showings(break_words(words)) == [("Yes.", 0s, 5s, []), ("No.", 5s, 9500ms, [])]
}
