// Examples of where lines and captions break in steady talk, going by its punctuation, its speakers
// and its pace.

import captions { Limits, break_words }
import ./helpers/samples { say, storm, storms, wide_lines }
import ./helpers/showings { showings, texts, word_counts }

test "the last caption isn't left with a single word" {
  expect texts(break_words(say("aa bb cc dd ee ff"), [], Limits { line_width: 14, max_lines: 1 }))
    == ["aa bb cc", "dd ee ff"]
}

test "a line breaks at a comma, though another break would be more even" {
  expect texts(break_words(say("When the rain stopped, we all walked down to the old harbor.")))
    == ["When the rain stopped,\nwe all walked down to the old harbor."]
}

test "a caption ends with its sentence, though more words would fit" {
  words =
    say("The tide was out that day. We walked for miles along the shore and found nothing at all.")
  expect texts(break_words(words)) == [
    "The tide was out that day.",
    "We walked for miles along the shore\nand found nothing at all.",
  ]
}

test "a sentence that needs two captions doesn't begin in the one before" {
  words = say(
    "It was dark. I climbed the tower with a can of oil in one hand and a box of wet matches in the other."
  )
  expect texts(break_words(words)) == [
    "It was dark.",
    "I climbed the tower\nwith a can of oil in one hand",
    "and a box of wet matches in the other.",
  ]
}

test "a title stays with its name" {
  expect texts(break_words(say("We asked Dr. Lee to come by"), [], Limits { line_width: 18 }))
    == ["We asked Dr. Lee\nto come by"]
}

test "a title stays with its name after a quotation mark, and in capitals" {
  text = each("She said \"Dr. Lee is here now\" to me.", "WE ASKED DR. LEE TO COME BY THE HOUSE.")
  expect texts(break_words(say(text))) == [text]
}

test "\"MS.\" is taken for a title before a number of two digits, but not of one" {
  expect showings(break_words(say("She was diagnosed with MS. 20 years later she still walks.")))
    == [("She was diagnosed\nwith MS. 20 years later she still walks.", 0s, 4900ms, [])]
  expect showings(break_words(say("She was diagnosed with MS. 5 years later she still walks.")))
    == [
      ("She was diagnosed with MS.", 0s, 2s, []),
      ("5 years later she still walks.", 2s, 4900ms, []),
    ]
}

test "a caption doesn't end inside a name, at \"St.\" or at initials" {
  text = each(
    "We flew to St. Louis last week.",
    "She served in the U.S. Army for years.",
    "That book is by J. K. Rowling herself.",
  )
  expect texts(break_words(say(text))) == [text]
}

test "a sentence can still end with \"I.\"" {
  expect texts(break_words(say("And so do I. Nobody else does, though.")))
    == ["And so do I.", "Nobody else does, though."]
}

test "a sentence's end is missed in lowercase text, and at a mark that isn't known" {
  text = each(
    "the tide was out. we walked on.",
    "It was out． We walked on.",
    "It was out‼ We walked on.",
  )
  expect texts(break_words(say(text))) == [text]
}

test "an abbreviation that isn't known ends a sentence" {
  expect texts(break_words(say("We climbed Mt. Everest last year.")))
    == ["We climbed Mt.", "Everest last year."]
}

test "speakers who have time get a caption each" {
  words = say("Is there any tea?", speaker: "Ann") + say("Not a drop.", from: 1600ms, speaker: "Bo")
  expect texts(break_words(words)) == ["Is there any tea?", "Not a drop."]
}

test "a quick exchange shares a caption, with a line for each speaker" {
  words = say("Tea?", pace: 300ms, speaker: "Ann") + say("Please.", from: 300ms, speaker: "Bo")
  expect texts(break_words(words)) == ["Tea?\nPlease."]
}

test "crosstalk comes out as a word or two to a caption" {
  words =
    say("I never said that.", speaker: "Ann") + say("You told me so.", from: 200ms, speaker: "Bo")
  expect texts(break_words(words.sorted_by(word => word.start)))
    == ["I\nYou", "never\ntold", "said\nme", "that.\nso."]
}

test "a burst of speech shares a caption with slow speech, so that it can be read" {
  rest = say("We will talk later.", from: 1600ms, pace: 500ms)
  expect texts(break_words(say("Absolutely unbelievable.", pace: 800ms) + rest))
    == ["Absolutely unbelievable.", "We will talk later."]

  captions = break_words(say("Absolutely unbelievable.", from: 600ms, pace: 500ms) + rest)
  expect captions.map(caption => (caption.text(), caption.is_too_fast))
    == [("Absolutely unbelievable.\nWe will talk later.", false)]
}

test "speech that's too fast throughout still breaks at its sentences" {
  sentence = "Terms and conditions apply to every single offer we make."
  expect texts(break_words(say("{sentence} ".repeat(4), pace: 200ms)))
    == List.filled(4, "Terms and conditions apply\nto every single offer we make.")
}

test "with very wide lines, each sentence is a caption" {
  expect texts(break_words(storms(20), [], wide_lines)) == List.filled(20, Text(storm))
}

test "a caption holds 200 words, and no more" {
  expect word_counts(break_words(say("la ".repeat(200)), [], wide_lines)) == [200]
  expect word_counts(break_words(say("la ".repeat(201)), [], wide_lines)).size == 2
}
