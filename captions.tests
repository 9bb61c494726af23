import ./src/samples { say }

fn texts(words: [Word], limits: Limits = Limits {}) -> List<Text> {
  break_words(words, limits).map(caption => caption.text())
}

test "no words make no captions" { expect break_words([]) == [] }

test "a transcript with a bad word is refused" {
  expect break_words([Word("b", 2s, 3s), Word("a", 1s, 2s)]) fails :out_of_order(1)
}

test "the last caption isn't left with a single word" {
  expect texts(say("aa bb cc dd ee ff"), Limits { line_width: 14, max_lines: 1 })
    == ["aa bb cc", "dd ee ff"]
}

test "each line says who speaks it" {
  words = say("Tea?", speaker: "Ann") + say("Please.", from: 400ms, speaker: "Bo")
  [caption] = break_words(words) else panic("a quick exchange shares a caption")
  expect caption.lines.map(line => (line.speaker, line.text()))
    == [("Ann", "Tea?"), ("Bo", "Please.")]
}

test "speech that's too fast is flagged, and keeps its words" {
  words = say("far too many words", pace: 100ms) + say("slow", from: 400ms, pace: 2s, speaker: "Bo")
  captions = break_words(words, Limits { max_lines: 1 })
  expect captions.map(caption => (caption.text(), caption.is_too_fast))
    == [("far too many words", true), ("slow", false)]
}

test "a word that's wider than a line is flagged, and kept whole" {
  captions =
    break_words(say("visit example.org today", pace: 1s), Limits { line_width: 5, max_lines: 1 })
  expect captions.map(caption => (caption.text(), caption.is_too_wide))
    == [("visit", false), ("example.org", true), ("today", false)]
}

test "words can be joined without spaces" {
  expect break_words(say("字幕 です"), Limits { space_width: 0 })[0].text(space: "") == "字幕です"
}
