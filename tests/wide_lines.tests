// Checks captions whose lines and span are as good as unlimited.

import captions { Limits, Word, break_words }
import ./helpers/model { words_in }
import ./helpers/samples { say, storm, storms }
import ./helpers/showings { texts }

const wide = Limits { line_width: 1_000_000, max_span: 1h }

fn word_counts(words: [Word], limits: Limits = wide) -> List<Int> {
  break_words(words, [], limits).map(caption => words_in(caption).size)
}

test "each sentence is a caption" {
  expect texts(break_words(storms(20), [], wide)) == List.filled(20, Text(storm))
}

test "a caption holds 200 words, and no more" {
  expect word_counts(say("la ".repeat(200))) == [200]
  expect word_counts(say("la ".repeat(201))).size == 2
}

test "that limit can force a mark from its word" {
  expect word_counts(say("la" + " ?".repeat(200))) == [200, 1]
}
