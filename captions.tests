import ./tests/helpers/samples { one_line, say }
import ./tests/helpers/showings { texts, times_and_flags }

test "no words make no captions" { expect break_words([]) == [] }

test "a transcript with a bad word is refused" {
  expect break_words([Word("b", 2s, 3s), Word("a", 1s, 2s)]) fails :out_of_order(1)
}

test "the last caption isn't left with a single word" {
  expect texts(break_words(say("aa bb cc dd ee ff"), [], Limits { line_width: 14, max_lines: 1 }))
    == ["aa bb cc", "dd ee ff"]
}

test "each line says who speaks it" {
  words = say("Tea?", speaker: "Ann") + say("Please.", from: 400ms, speaker: "Bo")
  lines = break_words(words).flat_map(caption => caption.lines)
  expect lines.map(line => (line.speaker, line.text())) == [("Ann", "Tea?"), ("Bo", "Please.")]
}

test "speech that's too fast is flagged, and keeps its words" {
  words = say("far too many words", pace: 100ms) + say("slow", from: 400ms, pace: 2s, speaker: "Bo")
  captions = break_words(words, [], one_line)
  expect captions.map(caption => (caption.text(), caption.is_too_fast))
    == [("far too many words", true), ("slow", false)]
}

test "a caption that's up for less than the least duration is flagged" {
  words = [Word("I", 0s, 70ms, "Ann"), Word("No.", 70ms, 600ms, "Bo")]
  expect times_and_flags(break_words(words, [], one_line))
    == [(0s, 70ms, [:too_brief]), (70ms, 1100ms, [])]
  expect times_and_flags(break_words(words, [], Limits { max_lines: 1, min_duration: 70ms }))
    == [(0s, 70ms, []), (70ms, 1100ms, [])]
  expect times_and_flags(break_words(words, [], Limits { max_lines: 1, min_duration: 70ms + 1us }))
    == [(0s, 70ms, [:too_brief]), (70ms, 1100ms, [])]
}

test "a caption can be both too fast and too brief" {
  words = [Word("Oh", 1s, 1s, "Ann"), Word("Right.", 1s, 1600ms, "Bo")]
  expect times_and_flags(break_words(words, [], one_line))
    == [(1s, 1001ms, [:too_fast, :too_brief]), (1001ms, 2100ms, [])]
}

test "a word that's wider than a line is flagged, and kept whole" {
  captions = break_words(say("visit example.org today", pace: 1s), [], Limits {
    line_width: 5,
    max_lines: 1,
  })

  expect captions.map(caption => (caption.text(), caption.is_too_wide))
    == [("visit", false), ("example.org", true), ("today", false)]
}

test "words can be joined without spaces" {
  expect break_words(say("字幕 です"), [], Limits { space_width: 0 })[0].text(space: "")
    == "字幕です"
}

test "a line breaks at a comma, though another break would be more even" {
  expect texts(break_words(say("When the rain stopped, we all walked down to the old harbor.")))
    == ["When the rain stopped,\nwe all walked down to the old harbor."]
}

test "a caption ends with its sentence, though more words would fit" {
  words =
    say("The tide was out that day. We walked for miles along the shore and found nothing at all.")
  expect texts(break_words(words)) == [
    "The tide was out that day.",
    "We walked for miles along the shore\nand found nothing at all.",
  ]
}

test "a title stays with its name" {
  expect texts(break_words(say("We asked Dr. Lee to come by"), [], Limits { line_width: 18 }))
    == ["We asked Dr. Lee\nto come by"]
}

test "a title stays with its name after a quotation mark, and in capitals" {
  text = each("She said \"Dr. Lee is here now\" to me.", "WE ASKED DR. LEE TO COME BY THE HOUSE.")
  expect texts(break_words(say(text))) == [text]
}

test "a caption doesn't end inside a name, at \"St.\" or at initials" {
  text = each(
    "We flew to St. Louis last week.",
    "She served in the U.S. Army for years.",
    "That book is by J. K. Rowling herself.",
  )
  expect texts(break_words(say(text))) == [text]
}

test "a sentence can still end with \"I.\"" {
  expect texts(break_words(say("And so do I. Nobody else does, though.")))
    == ["And so do I.", "Nobody else does, though."]
}

test "speakers who have time get a caption each" {
  words = say("Is there any tea?", speaker: "Ann") + say("Not a drop.", from: 1600ms, speaker: "Bo")
  expect texts(break_words(words)) == ["Is there any tea?", "Not a drop."]
}

test "fast speech isn't flagged if a silence gives time to read it" {
  captions =
    break_words(say("far too many words", pace: 100ms), [], Limits { characters_per_second: 9 })
  expect captions.map(caption => (caption.end, caption.is_too_fast)) == [(2s, false)]
}

test "a burst of speech shares a caption with slow speech, so that it can be read" {
  rest = say("We will talk later.", from: 1600ms, pace: 500ms)
  expect texts(break_words(say("Absolutely unbelievable.", pace: 800ms) + rest))
    == ["Absolutely unbelievable.", "We will talk later."]

  captions = break_words(say("Absolutely unbelievable.", from: 600ms, pace: 500ms) + rest)
  expect captions.map(caption => (caption.text(), caption.is_too_fast))
    == [("Absolutely unbelievable.\nWe will talk later.", false)]
}

test "a quick exchange shares a caption, with a line for each speaker" {
  words = say("Tea?", pace: 300ms, speaker: "Ann") + say("Please.", from: 300ms, speaker: "Bo")
  expect texts(break_words(words)) == ["Tea?\nPlease."]
}

test "speech that's too fast throughout still breaks at its sentences" {
  sentence = "Terms and conditions apply to every single offer we make."
  expect texts(break_words(say("{sentence} ".repeat(4), pace: 200ms)))
    == List.filled(4, "Terms and conditions apply\nto every single offer we make.")
}

test "a sentence whose words all carry its times is shown a part at a time" {
  lines: List<Text> = [
    "When the river rose in the night,",
    "the whole village climbed the hill behind the church,",
    "and nobody came down until morning.",
  ]

  words = lines.join(" ").words().map(text => Word(text, 0s, 9s))
  expect times_and_flags(break_words(words))
    == [(0s, 2467ms, []), (2467ms, 6387ms, []), (6387ms, 9500ms, [])]

  captions = break_words(words)
  expect captions.map(caption => caption.text().replace("\n", " ")) == lines
  expect captions.map(caption => caption.lines.size) == [1, 2, 1]
  expect captions.flat_map(caption => caption.lines.flat_map(line => line.words)) == words
}

// Their shares are 5, 4 and 7 parts of 16.
fn three_answers(bo_ends: Duration = 3200ms) -> List<Word> {
  [
    Word("Yes.", 0s, 3200ms, "Ann"),
    Word("No.", 0s, bo_ends, "Bo"),
    Word("Maybe.", 0s, 3200ms, "Cy"),
  ]
}

test "speakers who start together share out their time" {
  expect times_and_flags(break_words(three_answers(), [], one_line))
    == [(0s, 1s, []), (1s, 1800ms, []), (1800ms, 3700ms, [])]
}

test "a word moves onto a cut that's close to its share" {
  expect times_and_flags(break_words(three_answers(), [1900ms], one_line))
    == [(0s, 1s, []), (1s, 1900ms, []), (1900ms, 3700ms, [])]
}

test "the time that's shared ends when the next word starts" {
  words = three_answers() + [Word("Stop!", 1600ms, 2s, "Di")]
  expect times_and_flags(break_words(words, [], one_line)) == [
    (0s, 500ms, [:too_brief]),
    (500ms, 900ms, [:too_brief]),
    (900ms, 1600ms, [:too_brief]),
    (1600ms, 2500ms, []),
  ]
}

test "the time that's shared ends when the first of its words does" {
  expect times_and_flags(break_words(three_answers(bo_ends: 1s), [], one_line))
    == [(0s, 312ms, [:too_brief]), (312ms, 562ms, [:too_brief]), (562ms, 3700ms, [])]
}

test "words that start together don't move any other caption" {
  words = [Word("Oh", 0s, 1s, "Ann"), Word("Ah", 0s, 1s, "Bo"), Word("Well.", 5s, 6s, "Ann")]
  captions = break_words(words, [], one_line)
  expect captions.map(caption => caption.start) == [0s, 500ms, 5s]
}

test "a sentence that needs two captions doesn't begin in the one before" {
  words = say(
    "It was dark. I climbed the tower with a can of oil in one hand and a box of wet matches in the other."
  )
  expect texts(break_words(words)) == [
    "It was dark.",
    "I climbed the tower\nwith a can of oil in one hand",
    "and a box of wet matches in the other.",
  ]
}

test "a caption's span goes by its words' shares" {
  words = ["aa", "bb", "cc"].map(text => Word(text, 0s, 3s))
  expect texts(break_words(words, [], Limits { max_span: 2s })) == ["aa bb cc"]
  expect texts(break_words(words, [], Limits { max_span: 999ms })) == ["aa", "bb", "cc"]

  // "dd" starts three seconds after "cc" does, but less than one after its share.
  more = [Word("aa", 0s, 3s), Word("Bb.", 0s, 3s), Word("cc", 0s, 3s), Word("dd", 3s, 4s)]
  expect texts(break_words(more, [], Limits { max_span: 2s })) == ["aa Bb.", "cc dd"]
}

test "turns stay a millisecond apart if the shares are shorter than that" {
  words = [
    Word("Absolutely.", 0s, 4ms, "Ann"),
    Word("I", 0s, 4ms, "Bo"),
    Word("I", 0s, 4ms, "Cy"),
    Word("Stop!", 4ms, 1s, "Di"),
  ]

  expect break_words(words, [], one_line).map(caption => caption.start) == [0s, 3ms, 4ms, 5ms]
}
