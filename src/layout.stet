// Finds the best line breaks for every caption that could begin at one word.

import ./costs { Gap }
import ./transcript { Limits, Word }

// One caption's lines. Line n holds the words from bounds[n] up to bounds[n + 1].
pub data Layout { bounds: List<Size>, cost: Int }

// The index of the caption's first word, and the index just past its last.
pub fn Layout.first(self) -> Size { @bounds[0] }
pub fn Layout.stop(self) -> Size { @bounds[@bounds.size - 1] }

// Item n of the result is the cheapest layout of the n words that begin at `first`. The list stops
// where no more words fit, and one word always does.
pub fn cheapest_layouts(words: [Word], gaps: [Gap], first: Size, limits: Limits) -> List<Layout> {
  require first < words.size, gaps.size == words.size

  var layouts: List<Layout> = [Layout { bounds: [first], cost: 0 }]
  for line_count in 0..limits.max_lines {
    var has_grown = false

    // A new line only changes longer layouts, so going backward gives none two lines in one pass.
    for count in reverse 0..layouts.size {
      if layouts[count].bounds.size == line_count + 1 {
        try_next_lines(edit layouts, count, words, gaps, first, limits)
        has_grown = true
      }
    }

    if not has_grown { break }
  }

  layouts
}

// Tries each line that could follow layouts[count], and keeps the results that are the best so far.
fn try_next_lines(
  edit layouts: List<Layout>,
  count: Size,
  words: [Word],
  gaps: [Gap],
  first: Size,
  limits: Limits,
) {
  from = first + count
  var width = 0, cost_so_far = layouts[count].cost
  if count > 0 { cost_so_far += gaps[from - 1].line_break }

  for last in from..words.size {
    word = words[last]
    if word.start - words[first].start > limits.max_span { break }

    // A line always takes its first word, however wide, since words are never split.
    if last == from {
      width = word.width
    } else {
      width += limits.space_width + word.width
      if width > limits.line_width or word.speaker != words[from].speaker { break }
      cost_so_far += gaps[last - 1].no_break
    }

    cost = cost_so_far + costs.line_cost(width, limits)
    longer = last + 1 - first
    if longer < layouts.size and layouts[longer].cost <= cost { continue }

    layout = Layout { bounds: layouts[count].bounds + [last + 1], cost }
    if longer < layouts.size { layouts[longer] = layout } else { layouts.push(layout) }
  }
}
