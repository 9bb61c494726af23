// Checks the text of caption files.

import captions { Caption, Line, Word, break_words, to_srt }

// A caption as a caller might build it. Each line is a list of its words.
fn caption(lines: [List<Text>], start: Duration = 0s, end: Duration = 1s) -> Caption {
  Caption {
    start,
    end,
    lines: lines.map(texts => Line {
      speaker: "Ann",
      words: texts.map(text => Word(text, start, end, "Ann")),
    }),
    is_too_fast: true,
    is_too_brief: true,
    is_too_wide: true,
  }
}

test "an SRT file numbers its captions, and leaves out speakers and flags" {
  expect to_srt([caption([["Yes."], ["No."]], 0s, 1320ms), caption([["Welcome."]], 5s, 6s)])
    == "1\n00:00:00,000 --> 00:00:01,320\nYes.\nNo.\n\n2\n00:00:05,000 --> 00:00:06,000\nWelcome.\n\n"
  expect to_srt([]) == ""
}

test "times are rounded down, and hours take the digits that they need" {
  expect to_srt([caption([["a"]], 1h - 1us, 9h + 8m + 7s + 6ms)])
    == "1\n00:59:59,999 --> 09:08:07,006\na\n\n"
  expect to_srt(break_words([Word("", 100h + 1500us, 100h + 400ms)]))
    == "1\n100:00:00,001 --> 100:00:00,900\n\u{a0}\n\n"
}

test "words are joined with what the caller chooses" {
  expect to_srt([caption([["字幕", "です"]])], space: "")
    == "1\n00:00:00,000 --> 00:00:01,000\n字幕です\n\n"
}

test "a blank line is written as one no-break space" {
  blank = each<List<Text>>([], [""], ["", ""], ["\t", "\u{3000}\u{a0}"])
  expect to_srt([caption([blank, ["", "a"]])]) == "1\n00:00:00,000 --> 00:00:01,000\n\u{a0}\n a\n\n"
}

test "a caption with a negative time is refused" {
  early = break_words([Word("Hello.", -1s, -500ms)])
  expect early.map(each => (each.start, each.end)) == [(-1s, 0s)]
  expect to_srt(early) fails :negative_time(0)

  (start, end) = each((-1us, 1s), (0s, -1us))
  expect to_srt([caption([["a"]]), caption([["b"]], start, end)]) fails :negative_time(1)
}

test "a caption with a line break within a line is refused" {
  line_break = each("\n", "\u{b}", "\u{c}", "\r", "\u{85}", "\u{2028}", "\u{2029}")
  good = caption([["a"]])
  expect to_srt([good, caption([["a"], ["b{line_break}c"]])]) fails :has_line_break(1)
  expect to_srt([caption([[line_break]]), caption([["a"]], -1s)]) fails :has_line_break(0)
  expect to_srt([good, caption([["a", "b"]])], space: line_break) fails :has_line_break(1)
}

test "a refusal says which caption to look at" {
  expect "{captions.Unwritable.negative_time(3)}" == "the caption at index 3 is timed before zero"
  expect "{captions.Unwritable.has_line_break(3)}"
    == "the caption at index 3 has a line break within a line"
}
