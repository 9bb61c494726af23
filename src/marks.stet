// Keeps a mark that's set apart on its word's line. It's a rule and not a cost, since no pause, cut
// or shortage of time should outweigh it.

import ./layout { is_in_span, is_line }
import ./phrases { is_joined_by_mark }
import ./transcript { Limits, Word }

// Whether a break just before words[at] would part a word and its marks, though they'd fit on a line.
pub spec fn tears_marks(words: [Word], at: Int, limits: Limits) -> Bool {
  any first in 0..at {
    any stop in at + 1..=words.size {
      is_word_with_marks(words, first, stop) and fits_one_line(words, first, stop, limits)
    }
  }
}

// Whether the words from `first` up to `stop` are one word and all the marks on either side of it.
pub spec fn is_word_with_marks(words: [Word], first: Int, stop: Int) -> Bool {
  0 <= first < stop <= words.size
    and not is_joined_by_mark(words, first)
    and (every at in first + 1..stop { is_joined_by_mark(words, at) })
    and (stop == words.size or not is_joined_by_mark(words, stop))
}

pub spec fn fits_one_line(words: [Word], first: Int, stop: Int, limits: Limits) -> Bool {
  is_line(words, first, stop, limits) and is_in_span(words, first, stop, limits)
}
