// Chooses caption breaks and line breaks together, by dynamic programming over the words.

import ./costs
import ./fitting { is_in_span }
import ./giving_up { leaves_room }
import ./junctions { Junction, junctions_after, protect_marks }
import ./layout { Layout, are_layouts, cheapest_layouts, needs_dashes }
import ./marks { tears_marks }
import ./timeline { GivenUp, Timeline }

// All that the search decides about one caption.
pub data Plan { layout: Layout, given_up: GivenUp = GivenUp {} }

pub fn Plan.first(self) -> Size { @layout.first() }
pub fn Plan.stop(self) -> Size { @layout.stop() }

// Returns the plans of the captions that have the lowest total cost, in order.
pub fn cheapest_captions(timeline: Timeline) -> List<Plan> {
  claim covers(result, timeline.words.size) and agree_on_cuts(result)
  claim every plan in result { is_plan(plan, timeline) }

  choices = best_choices(timeline)

  var chosen = List<Plan>(), first = 0, gives_up_cut = choices[0].is_cheaper_on_turn()
  while first < timeline.words.size {
    // Each caption begins where the one before it stopped, so no word is lost or repeated.
    invariant first <= timeline.words.size and covers(chosen, first)
    invariant choices[first].get(gives_up_cut) is not none
    invariant if chosen.last() is some(last) { last.given_up.next == gives_up_cut }
    decreases timeline.words.size - first

    choice = choices[first].get(gives_up_cut) else never
    chosen.push(choice.plan)
    (first, gives_up_cut) = (choice.plan.stop(), choice.plan.given_up.next)
  }

  chosen
}

// A caption, and the cost of it and all the captions after it.
data Choice { plan: Plan, total: i128 }

// The best captions to begin at some word. Giving up a cut changes the time of the caption before
// too, so there's one that keeps the word's cue and one that goes back to its turn, if any can.
data Choices { on_cue: Choice? = none, on_turn: Choice? = none }

fn Choices.get(self, gives_up_cut: Bool) -> read Choice? {
  if gives_up_cut { @on_turn } else { @on_cue }
}

fn Choices.has_cheaper(self, gives_up_cut: Bool, total: i128) -> Bool {
  @get(gives_up_cut) is some(choice) and choice.total < total
}

fn Choices.is_cheaper_on_turn(self) -> Bool {
  on_turn = @on_turn else return false
  on_cue = @on_cue else return true
  on_turn.total < on_cue.total
}

// Works back from the end, so that whatever follows a caption has already been solved.
fn best_choices(timeline: Timeline) -> List<Choices> {
  claim are_solved(result, 0, timeline)

  junctions = junctions_after(timeline.words, timeline.limits)
  no_words = Layout { bounds: [timeline.words.size], cost: 0 }
  nothing_left = Choice { plan: Plan { layout: no_words }, total: 0 }
  var choices = List.filled(timeline.words.size, Choices {}) + [Choices { on_cue: nothing_left }]

  for first in reverse 0..timeline.words.size {
    invariant are_solved(choices, first, timeline)

    layouts = cheapest_layouts(timeline.words, junctions, first, timeline.limits)

    // Words are kept together only if they fit on a line, so some caption can always begin here.
    prove any count in 1..layouts.size { junctions[first + count - 1].can_break }
    choices[first] = choices_at(first, layouts, choices, junctions, timeline)
  }

  choices
}

// Of choices that cost the same, the last is kept, so those that stay on their cuts come last.
const ways_to_give_up = [
  GivenUp { own: true, next: true },
  GivenUp { own: true },
  GivenUp { next: true },
  GivenUp {},
]

// Picks among the layouts that begin at `first`. Each is costed with the times that it would end up
// with, once it and its neighbors have given up any cuts.
fn choices_at(
  first: Size,
  layouts: [Layout],
  choices: [Choices],
  junctions: [Junction],
  timeline: Timeline,
) -> Choices {
  proved require are_layouts(layouts, timeline.words, first, timeline.limits)
  proved require every count, layout in layouts {
    layout.has_dashes == needs_dashes(timeline.words, first, first + count, timeline.limits)
  }

  proved require protect_marks(junctions, timeline.words, timeline.limits)
  proved require first < timeline.words.size and are_solved(choices, first + 1, timeline)
  proved require any count in 1..layouts.size { junctions[first + count - 1].can_break }
  claim are_sound(result, first, choices, timeline) and are_enough(result, first, timeline)

  var best = Choices {}
  for count in 1..layouts.size {
    invariant are_sound(best, first, choices, timeline)
    invariant are_enough(best, first, timeline)
      or every n in 1..count { not junctions[first + n - 1].can_break }

    stop = first + count
    if not junctions[stop - 1].can_break { continue }

    for given_up in ways_to_give_up {
      rest = choices[stop].get(given_up.next) else continue
      if not giving_up.agrees_with(timeline, first, stop, given_up) { continue }

      // Timing a caption is the slow part, and most have lost before it's counted.
      untimed = layouts[count].cost + junctions[stop - 1].costs.caption_break + rest.total
      if best.has_cheaper(given_up.own, untimed) { continue }

      total = untimed + costs.caption_cost(timeline.timing(first, stop, given_up), timeline.limits)
      if best.has_cheaper(given_up.own, total) { continue }

      choice = Choice { plan: Plan { layout: layouts[count], given_up }, total }
      if given_up.own { best.on_turn = choice } else { best.on_cue = choice }
    }
  }

  best
}

spec fn are_solved(choices: [Choices], from: Int, timeline: Timeline) -> Bool {
  size = timeline.words.size
  0 <= from
    and choices.size == size + 1
    and choices[size].on_cue is some(last)
    and last.total == 0
    and choices[size].on_turn is none
    and every at in from..size {
      are_sound(choices[at], at, choices, timeline) and are_enough(choices[at], at, timeline)
    }
}

// Whether a word has a choice for whatever the caption before it may do.
spec fn are_enough(here: Choices, at: Int, timeline: Timeline) -> Bool {
  require 0 <= at < timeline.words.size

  (cue, turn) = (timeline.cues[at], timeline.turns[at])
  (here.on_cue is not none or (cue > turn and here.on_turn is not none))
    and (here.on_turn is not none or cue >= turn or at == 0)
}

spec fn are_sound(here: Choices, at: Int, choices: [Choices], timeline: Timeline) -> Bool {
  (if here.on_cue is some(choice) {
    is_choice(choice, at, choices, timeline) and not choice.plan.given_up.own
  })
    and if here.on_turn is some(choice) {
      is_choice(choice, at, choices, timeline) and choice.plan.given_up.own
    }
}

// Whether it's a caption that begins at `first`, and leads to another choice.
spec fn is_choice(choice: Choice, first: Int, choices: [Choices], timeline: Timeline) -> Bool {
  is_plan(choice.plan, timeline)
    and choice.plan.first() == first
    and choice.plan.stop() < choices.size
    and choices[choice.plan.stop()].get(choice.plan.given_up.next) is not none
    and 0 <= choice.total <= 4 * costs.most_cost * (timeline.words.size - first)
}

pub spec fn is_plan(plan: Plan, timeline: Timeline) -> Bool {
  is_caption(plan.layout, timeline)
    and leaves_room(timeline, plan.first(), plan.stop(), plan.given_up)
}

pub spec fn is_caption(layout: Layout, timeline: Timeline) -> Bool {
  layout.is_valid(timeline.words, timeline.limits)
    and layout.first() < layout.stop() <= timeline.words.size
    and is_in_span(timeline.words, layout.first(), layout.stop(), timeline.limits)
    and not tears_marks(timeline.words, layout.stop(), timeline.limits)
    and layout.has_dashes
      == needs_dashes(timeline.words, layout.first(), layout.stop(), timeline.limits)
}

// Whether the plans hold the words before `stop`, with none skipped or repeated.
pub spec fn covers(plans: [Plan], stop: Int) -> Bool {
  (every plan in plans { plan.layout.bounds.size >= 1 })
    and (every n in 1..plans.size { plans[n - 1].stop() == plans[n].first() })
    and if plans.size == 0 {
      stop == 0
    } else {
      plans[0].first() == 0 and plans[plans.size - 1].stop() == stop
    }
}

// Whether each caption comes up when the one before it expects it to.
pub spec fn agree_on_cuts(plans: [Plan]) -> Bool {
  every n in 1..plans.size { plans[n - 1].given_up.next == plans[n].given_up.own }
}
