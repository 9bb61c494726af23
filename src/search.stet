// Chooses caption breaks and line breaks together, by dynamic programming over the words.

import ./costs
import ./layout { Layout, cheapest_layouts }
import ./timeline { Timeline }
import ./transcript { Limits, Word }

// Returns the layouts of the captions that have the lowest total cost, in order.
pub fn cheapest_captions(words: [Word], timeline: Timeline, limits: Limits) -> List<Layout> {
  choices = best_choices(words, timeline, limits)

  var chosen = List<Layout>(), first = 0
  while first < words.size {
    chosen.push(choices[first].layout)
    first = choices[first].layout.stop()
  }

  chosen
}

// The best caption to begin at some word, and the cost of it and all the captions after it.
data Choice { layout: Layout, total: Int }

// Works back from the end, so that whatever follows a caption has already been solved.
fn best_choices(words: [Word], timeline: Timeline, limits: Limits) -> List<Choice> {
  gaps = costs.gaps_after(words)
  nothing_left = Choice { layout: Layout { bounds: [words.size], cost: 0 }, total: 0 }
  var choices = List.filled(words.size + 1, nothing_left)

  for first in reverse 0..words.size {
    layouts = cheapest_layouts(words, gaps, first, limits)
    var best_count = 1, best_total = 0
    for count in 1..layouts.size {
      stop = first + count
      total = layouts[count].cost
        + costs.caption_cost(timeline.timing(first, stop), limits)
        + gaps[stop - 1].caption_break
        + choices[stop].total
      if count == 1 or total <= best_total { (best_count, best_total) = (count, total) }
    }

    choices[first] = Choice { layout: layouts[best_count], total: best_total }
  }

  choices
}
