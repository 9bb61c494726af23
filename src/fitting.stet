// The terms in which claims say that some words fit on a line, or in a caption.

import ./transcript { Limits, Word }

pub spec fn fits_one_line(words: [Word], first: Int, stop: Int, limits: Limits) -> Bool {
  is_line(words, first, stop, limits) and is_in_span(words, first, stop, limits)
}

// Whether the words from `first` up to `stop` are few enough, and start soon enough, to share a
// caption.
pub spec fn is_in_span(words: [Word], first: Int, stop: Int, limits: Limits) -> Bool {
  0 <= first
    and stop <= min(words.size, first + 200)
    and every at in first..stop { words[at].start - words[first].start <= limits.max_span }
}

pub spec fn is_line(words: [Word], from: Int, stop: Int, limits: Limits) -> Bool {
  0 <= from < stop <= words.size
    and (stop == from + 1 or width_of(words[from..stop], limits) <= limits.line_width)
    and every at in from..stop { words[at].speaker == words[from].speaker }
}

pub spec fn width_of(line: [Word], limits: Limits) -> Int {
  line.sum(word => word.width) + (line.size - 1) * limits.space_width
}
