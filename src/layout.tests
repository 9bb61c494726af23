import ../tests/helpers/samples { say }
import ./junctions { junctions_after }

// The bounds of the lines of the longest caption that can begin at the first word.
fn longest(words: [Word], limits: Limits) -> List<Size> {
  layouts = cheapest_layouts(words, junctions_after(words, limits), 0, limits)
  layouts[layouts.size - 1].bounds
}

test "words that fit on one line stay on it" {
  expect longest(say("aa bb cc dd"), Limits { line_width: 11 }) == [0, 4]
}

test "two lines are balanced, and not filled from the top" {
  expect longest(say("aa bb cc dd"), Limits { line_width: 10 }) == [0, 2, 4]
}

test "a caption stops at its last line" {
  words = say("aa bb cc dd ee ff gg")
  expect longest(words, Limits { line_width: 5, max_lines: 1 }) == [0, 2]
  expect longest(words, Limits { line_width: 5, max_lines: 3 }) == [0, 2, 4, 6]
}

test "a limit on lines that's never reached costs no time" {
  expect longest(say("aa bb"), Limits { line_width: 2, max_lines: 1 << 56 }) == [0, 1, 2]
}

test "spaces take the width that they're given" {
  words = say("aa bb cc")
  expect longest(words, Limits { line_width: 6, max_lines: 1, space_width: 0 }) == [0, 3]
  expect longest(words, Limits { line_width: 6, max_lines: 1, space_width: 3 }) == [0, 1]
}

test "a new speaker begins a new line" {
  words = say("hi", speaker: "Ann") + say("oh hello", from: 1s, speaker: "Bo")
  expect longest(words, Limits {}) == [0, 1, 3]
}

test "a word that's too wide gets a line to itself" {
  expect longest(say("a enormous b"), Limits { line_width: 5, max_lines: 3 }) == [0, 1, 2, 3]
}

test "a caption's words start within its span" {
  expect longest(say("a b c d e", pace: 2s), Limits { max_span: 6s }) == [0, 4]
  expect longest(say("a b", pace: 1m), Limits { max_span: 0s }) == [0, 1]
}

test "there's a layout for each number of words, from any word" {
  words = say("aa bb cc")
  limits = Limits { line_width: 2 }
  layouts = cheapest_layouts(words, junctions_after(words, limits), 1, limits)
  expect layouts.map(layout => layout.bounds) == [[1], [1, 2], [1, 2, 3]]
}

test "a second speaker's dash takes room on both lines" {
  words = say("aa bb", speaker: "Ann") + say("cc dd", from: 1s, speaker: "Bo")
  limits = Limits { max_lines: 4, has_dashes: true }
  expect longest(words, Limits { ..limits, line_width: 7 }) == [0, 2, 4]
  expect longest(words, Limits { ..limits, line_width: 6 }) == [0, 1, 2, 3, 4]
  expect longest(words, Limits { ..limits, line_width: 6, dash_width: 1 }) == [0, 2, 4]
}

test "a line that gets no dash has its whole width" {
  limits = Limits { max_lines: 3, line_width: 5, has_dashes: true }
  expect longest(say("aa bb cc dd"), limits) == [0, 2, 4]

  words = say("hi", speaker: "Ann") + say("oh aa bb", from: 1s, speaker: "Bo")
  expect longest(words, limits) == [0, 1, 2, 4]
}

test "a caption stops short of a speaker if a dash would push a word over the edge" {
  (ann, bo) = each(("four", "a"), ("a", "four"))
  words = say(ann, speaker: "Ann") + say(bo, from: 1s, speaker: "Bo")
  expect longest(words, Limits { line_width: each(4, 5), has_dashes: true }) == [0, 1]
  expect longest(words, Limits { line_width: each(3, 6), has_dashes: true }) == [0, 1, 2]
}
