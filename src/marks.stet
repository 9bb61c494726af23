// Keeps a mark that's set apart on its word's line. It's a rule and not a cost, since no pause, cut
// or shortage of time should outweigh it.

import ./layout { is_in_span, is_line }
import ./phrases { is_joined_by_mark, is_trailing }
import ./transcript { Limits, Word, most_words }

// Item n says whether word n has to share its line with the word after it.
pub fn held_gaps(words: [Word], limits: Limits) -> List<Bool> {
  claim result.size == words.size

  var is_held = List.filled(words.size, false), first = 0
  while first < words.size {
    var stop = first + 1
    while stop < words.size and is_joined_by_mark(words, stop) { stop += 1 }

    (from, to) = most_that_fit(words, first, stop, limits)
    for at in from..to - 1 { is_held[at] = true }
    first = stop
  }

  is_held
}

// Of a word and its marks, returns the range that one line can hold. It grows outward from the
// word, by the closing marks and then by the opening ones.
fn most_that_fit(words: [Word], first: Size, stop: Size, limits: Limits) -> (Size, Size) {
  var from = stop - 1
  while from > first and is_trailing(words, from) { from -= 1 }

  var to = from + 1
  while to < stop and can_share_line(words[from..to + 1], limits) { to += 1 }
  while from > first and can_share_line(words[from - 1..to], limits) { from -= 1 }
  (from, to)
}

fn can_share_line(run: [Word], limits: Limits) -> Bool {
  width = run.sum(word => i128(word.width)) + i128(run.size - 1) * limits.space_width
  run.size <= most_words
    and width <= limits.line_width
    and run[run.size - 1].start - run[0].start <= limits.max_span
}

// Whether a break just before words[at] would part a word and its marks, though they'd fit on a
// line.
pub spec fn tears_marks(words: [Word], at: Int, limits: Limits) -> Bool {
  any first in 0..at {
    any stop in at + 1..=words.size {
      is_word_with_marks(words, first, stop) and fits_one_line(words, first, stop, limits)
    }
  }
}

// Whether the words from `first` up to `stop` are one word and all the marks on either side of it.
pub spec fn is_word_with_marks(words: [Word], first: Int, stop: Int) -> Bool {
  0 <= first < stop <= words.size
    and not is_joined_by_mark(words, first)
    and (every at in first + 1..stop { is_joined_by_mark(words, at) })
    and (stop == words.size or not is_joined_by_mark(words, stop))
}

pub spec fn fits_one_line(words: [Word], first: Int, stop: Int, limits: Limits) -> Bool {
  is_line(words, first, stop, limits) and is_in_span(words, first, stop, limits)
}
