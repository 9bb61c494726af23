// The simplest calls of `break_words`. The rest are in tests/, with a file for each subject.

import ./tests/helpers/samples { say }
import ./tests/helpers/showings { showings }

test "no words make no captions" { expect break_words([]) == [] }

test "a transcript with a bad word is refused" {
  expect break_words([Word("b", 2s, 3s), Word("a", 1s, 2s)]) fails :out_of_order(1)
}

test "each line says who speaks it" {
  words = say("Tea?", speaker: "Ann") + say("Please.", from: 400ms, speaker: "Bo")
  lines = break_words(words).flat_map(caption => caption.lines)
  expect lines.map(line => (line.speaker, line.text())) == [("Ann", "Tea?"), ("Bo", "Please.")]
}

test "words can be joined without spaces" {
  expect break_words(say("字幕 です"), [], Limits { space_width: 0 })[0].text(space: "")
    == "字幕です"
}

test "a space at the front of a word is kept, and takes time to read" {
  limits = Limits { characters_per_second: 10, linger: 0s }
  spaced = [Word(" We", 0s, 100ms), Word(" went.", 100ms, 200ms)]
  expect showings(break_words(spaced, [], limits)) == [(" We  went.", 0s, 1s, [])]

  trimmed = spaced.map(word => Word(word.text.trim(), word.start, word.end))
  expect showings(break_words(trimmed, [], limits)) == [("We went.", 0s, 800ms, [])]
}
