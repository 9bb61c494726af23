// Chooses caption breaks and line breaks together, by dynamic programming over the words.

import ./costs
import ./layout { Layout, cheapest_layouts, is_in_span, needs_dashes }
import ./timeline { Timeline }

// Returns the layouts of the captions that have the lowest total cost, in order.
pub fn cheapest_captions(timeline: Timeline) -> List<Layout> {
  claim covers(result, timeline.words.size)
  claim every layout in result { is_caption(layout, timeline) }

  choices = best_choices(timeline)

  var chosen = List<Layout>(), first = 0
  while first < timeline.words.size {
    // Each caption begins where the one before it stopped, so no word is lost or repeated.
    invariant first <= timeline.words.size and covers(chosen, first)
    decreases timeline.words.size - first

    chosen.push(choices[first].layout)
    first = choices[first].layout.stop()
  }

  chosen
}

// The best caption to begin at some word, and the cost of it and all the captions after it.
data Choice { layout: Layout, total: i128 }

// Works back from the end, so that whatever follows a caption has already been solved.
fn best_choices(timeline: Timeline) -> List<Choice> {
  claim result.size == timeline.words.size + 1
  claim every at in 0..timeline.words.size {
    is_caption(result[at].layout, timeline) and result[at].layout.first() == at
  }

  gaps = costs.gaps_after(timeline.words, timeline.limits)
  nothing_left = Choice { layout: Layout { bounds: [timeline.words.size], cost: 0 }, total: 0 }
  var choices = List.filled(timeline.words.size + 1, nothing_left)

  for first in reverse 0..timeline.words.size {
    invariant every at in first..timeline.words.size {
      is_caption(choices[at].layout, timeline) and choices[at].layout.first() == at
    }

    invariant every at in first..=timeline.words.size {
      0 <= choices[at].total <= 4 * costs.most_cost * (timeline.words.size - at)
    }

    layouts = cheapest_layouts(timeline.words, gaps, first, timeline.limits)
    var best_count = 1, best_total = i128(0)
    for count in 1..layouts.size {
      invariant 1 <= best_count < layouts.size
      invariant 0 <= best_total <= 4 * costs.most_cost * (timeline.words.size - first)

      stop = first + count
      total = layouts[count].cost
        + costs.caption_cost(timeline.timing(first, stop), timeline.limits)
        + gaps[stop - 1].caption_break
        + choices[stop].total
      if count == 1 or total <= best_total { (best_count, best_total) = (count, total) }
    }

    choices[first] = Choice { layout: layouts[best_count], total: best_total }
  }

  choices
}

pub spec fn is_caption(layout: Layout, timeline: Timeline) -> Bool {
  layout.is_valid(timeline.words, timeline.limits)
    and layout.first() < layout.stop() <= timeline.words.size
    and is_in_span(timeline.words, layout.first(), layout.stop(), timeline.limits)
    and layout.has_dashes
      == needs_dashes(timeline.words, layout.first(), layout.stop(), timeline.limits)
}

// Whether the layouts hold the words before `stop`, with none skipped or repeated.
pub spec fn covers(layouts: [Layout], stop: Int) -> Bool {
  (every layout in layouts { layout.bounds.size >= 1 })
    and (every n in 1..layouts.size { layouts[n - 1].stop() == layouts[n].first() })
    and if layouts.size == 0 {
      stop == 0
    } else {
      layouts[0].first() == 0 and layouts[layouts.size - 1].stop() == stop
    }
}
