// Keeps a mark that's set apart on its word's line. It's a rule and not a cost, since no pause, cut
// or shortage of time should outweigh it.

import ./fitting { fits_one_line }
import ./phrases { is_joined_by_mark, is_trailing }
import ./transcript { Limits, Word, is_transcript, most_words }

// Item n says whether a line may end after word n.
pub fn allowed_breaks(words: [Word], limits: Limits) -> List<Bool> {
  proved require is_transcript(words)
  claim result.size == words.size
  claim every at in 0..words.size { not (result[at] and tears_marks(words, at + 1, limits)) }

  // The rule never leaves a line with nowhere to end.
  claim every at in 0..words.size { can_end_line(result, words, at, limits) }

  var can_break = List.filled(words.size, true), first = 0
  while first < words.size {
    invariant first == words.size or not is_joined_by_mark(words, first)
    invariant every at in first..words.size { can_break[at] }
    invariant every at in 0..first { not (can_break[at] and tears_marks(words, at + 1, limits)) }
    invariant every at in 0..first { can_end_line(can_break[..first], words, at, limits) }
    decreases words.size - first

    var stop = first + 1
    while stop < words.size and is_joined_by_mark(words, stop) { stop += 1 }

    (from, to) = most_that_fit(words, first, stop, limits)
    for at in from..to - 1 { can_break[at] = false }
    first = stop
  }

  can_break
}

// Of a word and its marks, returns the range that one line can hold. It grows outward from the
// word, by the closing marks and then by the opening ones.
fn most_that_fit(words: [Word], first: Size, stop: Size, limits: Limits) -> (Size, Size) {
  proved require is_transcript(words) and is_word_with_marks(words, first, stop)
  claim first <= result.0 < result.1 <= stop and fits_one_line(words, result.0, result.1, limits)
  claim if fits_one_line(words, first, stop, limits) { result == (first, stop) }

  // If they all fit, so does any part of them, and nothing stops the range short.
  prove every from in first..stop {
    every to in from + 2..=stop {
      if fits_one_line(words, first, stop, limits) { can_share_line(words[from..to], limits) }
    }
  } by {
    part_fits(words, first, stop, from, to, limits)
  }

  var from = stop - 1
  while from > first and is_trailing(words, from) { from -= 1 }

  var to = from + 1
  while to < stop and can_share_line(words[from..to + 1], limits) { to += 1 }
  while from > first and can_share_line(words[from - 1..to], limits) { from -= 1 }
  (from, to)
}

fn can_share_line(run: [Word], limits: Limits) -> Bool {
  width = run.sum(word => i128(word.width)) + i128(run.size - 1) * limits.space_width
  run.size <= most_words
    and width <= limits.line_width
    and run[run.size - 1].start - run[0].start <= limits.max_span
}

// Whether a break just before words[at] would part a word and its marks, though they'd fit on a
// line.
pub spec fn tears_marks(words: [Word], at: Int, limits: Limits) -> Bool {
  opaque

  any first in 0..at {
    any stop in at + 1..=words.size {
      is_word_with_marks(words, first, stop) and fits_one_line(words, first, stop, limits)
    }
  }
}

// Whether the words from `first` up to `stop` are one word and all the marks on either side of it.
pub spec fn is_word_with_marks(words: [Word], first: Int, stop: Int) -> Bool {
  0 <= first < stop <= words.size
    and not is_joined_by_mark(words, first)
    and (every at in first + 1..stop { is_joined_by_mark(words, at) })
    and (stop == words.size or not is_joined_by_mark(words, stop))
}

// Whether a line that begins with words[first] can reach a place where it may end.
pub spec fn can_end_line(can_break: [Bool], words: [Word], first: Int, limits: Limits) -> Bool {
  any stop in first + 1..=can_break.size {
    fits_one_line(words, first, stop, limits) and can_break[stop - 1]
  }
}

proof fn part_fits(words: [Word], first: Int, stop: Int, from: Int, to: Int, limits: Limits) {
  require is_transcript(words), fits_one_line(words, first, stop, limits)
  require first <= from < to <= stop
  claim fits_one_line(words, from, to, limits)
}
