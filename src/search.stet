// Chooses caption breaks and line breaks together, by dynamic programming over the words.

import ./costs { Gap }
import ./layout { Layout, cheapest_layouts, is_in_span, needs_dashes }
import ./timeline { OffCuts, Timeline }

// Returns the layouts of the captions that have the lowest total cost, in order.
pub fn cheapest_captions(timeline: Timeline) -> List<Layout> {
  claim covers(result, timeline.words.size)
  claim every layout in result { is_caption(layout, timeline) }

  choices = best_choices(timeline)

  var chosen = List<Layout>(), first = 0, is_off_cut = choices[0].is_cheaper_off_cut()
  while first < timeline.words.size {
    // Each caption begins where the one before it stopped, so no word is lost or repeated.
    invariant first <= timeline.words.size and covers(chosen, first)
    decreases timeline.words.size - first

    choice = choices[first].get(is_off_cut) else never
    chosen.push(choice.layout)
    (first, is_off_cut) = (choice.layout.stop(), choice.is_next_off_cut)
  }

  chosen
}

// A caption, and the cost of it and all the captions after it.
data Choice { layout: Layout, total: i128, is_next_off_cut: Bool = false }

// The best captions to begin at some word. Giving up a cut changes the time of the caption before
// too, so there's one that keeps the word's cue and one that goes back to its turn, if any can.
data Choices { on_cue: Choice? = none, off_cut: Choice? = none }

fn Choices.get(self, is_off_cut: Bool) -> read Choice? {
  if is_off_cut { @off_cut } else { @on_cue }
}

fn Choices.is_cheaper_off_cut(self) -> Bool {
  off_cut = @off_cut else return false
  on_cue = @on_cue else return true
  off_cut.total < on_cue.total
}

// Works back from the end, so that whatever follows a caption has already been solved.
fn best_choices(timeline: Timeline) -> List<Choices> {
  claim result.size == timeline.words.size + 1

  gaps = costs.gaps_after(timeline.words, timeline.limits)
  nothing_left = Choice { layout: Layout { bounds: [timeline.words.size], cost: 0 }, total: 0 }
  var choices = List.filled(timeline.words.size, Choices {}) + [Choices { on_cue: nothing_left }]

  for first in reverse 0..timeline.words.size {
    layouts = cheapest_layouts(timeline.words, gaps, first, timeline.limits)
    choices[first] = Choices {
      on_cue: best_choice(layouts, choices, gaps, timeline, is_off_cut: false),
      off_cut: best_choice(layouts, choices, gaps, timeline, is_off_cut: true),
    }
  }

  choices
}

// Picks among the layouts that begin at one word. Each is costed with the times that it would end
// up with, once it and its neighbors have given up any cuts.
fn best_choice(
  layouts: [Layout],
  choices: [Choices],
  gaps: [Gap],
  timeline: Timeline,
  is_off_cut: Bool,
) -> Choice? {
  first = layouts[0].first()
  if is_off_cut and timeline.cues[first] == timeline.turns[first] { return none }

  var best_count = 0, best_total = i128(0), is_next_off_cut = false
  for count in 1..layouts.size {
    stop = first + count
    if gaps[stop - 1].is_held { continue }

    for next in [true, false] {
      rest = choices[stop].get(next) else continue
      off = OffCuts { own: is_off_cut, next }
      if not timeline.may_end_up(first, stop, off) { continue }

      total = layouts[count].cost
        + costs.caption_cost(timeline.timing(first, stop, off), timeline.limits)
        + gaps[stop - 1].caption_break
        + rest.total
      if best_count == 0 or total <= best_total {
        (best_count, best_total, is_next_off_cut) = (count, total, next)
      }
    }
  }

  if best_count == 0 { return none }
  Choice { layout: layouts[best_count], total: best_total, is_next_off_cut }
}

pub spec fn is_caption(layout: Layout, timeline: Timeline) -> Bool {
  layout.is_valid(timeline.words, timeline.limits)
    and layout.first() < layout.stop() <= timeline.words.size
    and is_in_span(timeline.words, layout.first(), layout.stop(), timeline.limits)
    and layout.has_dashes
      == needs_dashes(timeline.words, layout.first(), layout.stop(), timeline.limits)
}

// Whether the layouts hold the words before `stop`, with none skipped or repeated.
pub spec fn covers(layouts: [Layout], stop: Int) -> Bool {
  (every layout in layouts { layout.bounds.size >= 1 })
    and (every n in 1..layouts.size { layouts[n - 1].stop() == layouts[n].first() })
    and if layouts.size == 0 {
      stop == 0
    } else {
      layouts[0].first() == 0 and layouts[layouts.size - 1].stop() == stop
    }
}
