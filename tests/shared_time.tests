// Checks the captions of words that start together, and so share out their time.

import captions { Limits, Word, break_words }
import unicode
import ./helpers/samples { one_line }
import ./helpers/scenes { Said, Settings, limits_of, words_of }
import ./helpers/showings { showings, texts, times_and_flags }

const river_clauses: List<Text> = [
  "When the river rose in the night,",
  "the whole village climbed the hill behind the church,",
  "and nobody came down until morning.",
]

// Every word has the times of the whole sentence.
fn river(speaker: Str = "") -> List<Word> {
  river_clauses.join(" ").words().map(text => Word(text, 0s, 9s, speaker))
}

test "a sentence whose words all carry its times is shown a part at a time" {
  words = river()
  expect times_and_flags(break_words(words))
    == [(0s, 2467ms, []), (2467ms, 6387ms, []), (6387ms, 9500ms, [])]

  captions = break_words(words)
  expect captions.map(caption => caption.text().replace("\n", " ")) == river_clauses
  expect captions.map(caption => caption.lines.size) == [1, 2, 1]
  expect captions.flat_map(caption => caption.lines.flat_map(line => line.words)) == words
}

test "an interjection squeezes a sentence that's timed as a whole" {
  expect showings(break_words(river("Ann") + [Word("Mm.", 500ms, 700ms, "Bo")])) == [
    ("When the river rose in the night,", 0s, 137ms, [:too_fast, :too_brief]),
    (
      "the whole village climbed\nthe hill behind the church,",
      137ms,
      354ms,
      [:too_fast, :too_brief],
    ),
    ("and nobody came down until morning.\nMm.", 354ms, 9500ms, []),
  ]
}

test "a mark that takes no time leaves its sentence none to share" {
  expect times_and_flags(break_words([Word("“", 0s, 0s)] + river()))
    == [(0s, 11ms, [:too_fast, :too_brief]), (11ms, 9500ms, [])]
  expect times_and_flags(break_words([Word("“", 0s, 9s)] + river()))
    == [(0s, 2571ms, []), (2571ms, 6428ms, []), (6428ms, 9500ms, [])]
}

// Their shares are 5, 4 and 7 parts of 16.
fn three_answers(bo_ends: Duration = 3200ms) -> List<Word> {
  [
    Word("Yes.", 0s, 3200ms, "Ann"),
    Word("No.", 0s, bo_ends, "Bo"),
    Word("Maybe.", 0s, 3200ms, "Cy"),
  ]
}

test "speakers who start together share out their time" {
  expect times_and_flags(break_words(three_answers(), [], one_line))
    == [(0s, 1s, []), (1s, 1800ms, []), (1800ms, 3700ms, [])]
}

test "a word moves onto a cut that's close to its share" {
  expect times_and_flags(break_words(three_answers(), [1900ms], one_line))
    == [(0s, 1s, []), (1s, 1900ms, []), (1900ms, 3700ms, [])]
}

test "the time that's shared ends when the next word starts" {
  words = three_answers() + [Word("Stop!", 1600ms, 2s, "Di")]
  expect times_and_flags(break_words(words, [], one_line)) == [
    (0s, 500ms, [:too_brief]),
    (500ms, 900ms, [:too_brief]),
    (900ms, 1600ms, [:too_brief]),
    (1600ms, 2500ms, []),
  ]
}

test "the time that's shared ends when the first of its words does" {
  expect times_and_flags(break_words(three_answers(bo_ends: 1s), [], one_line))
    == [(0s, 312ms, [:too_brief]), (312ms, 562ms, [:too_brief]), (562ms, 3700ms, [])]
}

test "words that start together don't move any other caption" {
  words = [Word("Oh", 0s, 1s, "Ann"), Word("Ah", 0s, 1s, "Bo"), Word("Well.", 5s, 6s, "Ann")]
  captions = break_words(words, [], one_line)
  expect captions.map(caption => caption.start) == [0s, 500ms, 5s]
}

test "a caption's span goes by its words' shares" {
  words = ["aa", "bb", "cc"].map(text => Word(text, 0s, 3s))
  expect texts(break_words(words, [], Limits { max_span: 2s })) == ["aa bb cc"]
  expect texts(break_words(words, [], Limits { max_span: 999ms })) == ["aa", "bb", "cc"]

  // "dd" starts three seconds after "cc" does, but less than one after its share.
  more = [Word("aa", 0s, 3s), Word("Bb.", 0s, 3s), Word("cc", 0s, 3s), Word("dd", 3s, 4s)]
  expect texts(break_words(more, [], Limits { max_span: 2s })) == ["aa Bb.", "cc dd"]
}

test "turns stay a millisecond apart if the shares are shorter than that" {
  words = [
    Word("Absolutely.", 0s, 4ms, "Ann"),
    Word("I", 0s, 4ms, "Bo"),
    Word("I", 0s, 4ms, "Cy"),
    Word("Stop!", 4ms, 1s, "Di"),
  ]

  expect break_words(words, [], one_line).map(caption => caption.start) == [0s, 3ms, 4ms, 5ms]
}

// This doesn't depend on the model of shares, or on where the breaks fall.
test "words that start together can all be read, if they last long enough" (
  script: List<Said>,
  settings: Settings,
) {
  said = words_of(script)
  end = 100ms * said.sum(word => unicode.grapheme_count(word.text) + 1)
  words = said.map(word => Word { ..word, start: 0s, end })
  for caption in break_words(words, [], Limits {
    ..limits_of(settings),
    characters_per_second: 10,
  }) {
    expect not caption.is_too_fast and caption.start < end
  }
}
