// Compares the search with trying every way to break a short transcript, and with a slow model on
// longer ones. They share the costs, which define what's best, and nothing about how to find it.
// The search gives up cuts as it chooses the breaks, from the end back. Here each caption is chosen
// first, and then gives up its cuts, in the order that they're shown.

import captions { Caption, Limits, Video, Word, break_words }
import ../src/costs
import ../src/giving_up { gives_up_next_cut, gives_up_own_cut }
import ../src/junctions { Junction, junctions_after }
import ../src/sharing { share_time }
import ../src/timeline { GivenUp, Timeline, Timing }
import ./helpers/scenes {
  Footage, Said, Settings, cuts_of, limits_of, long_scene, video_of, words_of,
}
import ./helpers/sentence_times { timed_by_sentence }
import ./helpers/showings { word_counts }

type After = nothing | line_break | caption_break
type Script = List<Said> where it.size <= 7

// The model's time grows with the fourth power of the words that fit in a caption, or faster.
type LongScript = List<Said> where it.size <= 60

test "no other breaks cost less" (script: Script, cut_steps: List<u8>, settings: Settings) {
  set_time_limit(120s)
  said = words_of(script)
  words = share_time(said)
  cuts = cuts_of(cut_steps)
  limits = limits_of(settings)
  junctions = junctions_after(words, limits)
  timeline = Timeline(words, cuts, limits)
  result = break_words(said, cuts, limits)
  chosen = way_of(result)
  expect_settled_times(result, timeline)

  least =
    every_way(words.size).filter_map(way => cost_of(way, words, junctions, timeline, limits)).min()
  expect least is not none and cost_of(chosen, words, junctions, timeline, limits) == least

  // The tests below rely on the model.
  expect least_cost(junctions, timeline) == least
}

test "no other breaks cost less in a crowded scene" (
  script: LongScript,
  cut_steps: List<u8>,
  settings: Settings,
) {
  set_time_limit(120s)
  expect_cheapest(words_of(script), cuts_of(cut_steps), limits_of(settings))
}

test "no other breaks cost less in a long scene" (seed: u64) {
  set_time_limit(120s)
  scene = long_scene(seed)
  expect_cheapest(scene.words, scene.cuts, scene.limits)
  expect_cheapest(timed_by_sentence(scene.words), scene.cuts, scene.limits)
}

test "no other breaks cost less in a video" (seed: u64, footage: Footage) {
  set_time_limit(120s)
  scene = long_scene(seed)
  expect_cheapest(scene.words, scene.cuts, scene.limits, video_of(footage, scene.words))
}

test "the long scenes have full captions, and captions of four lines" {
  var most_words = 0, most_lines = 0
  for seed in 0..50 {
    scene = long_scene(u64(seed))
    for caption in break_words(scene.words, scene.cuts, scene.limits) {
      most_words = max(most_words, caption.lines.sum(line => line.words.size))
      most_lines = max(most_lines, caption.lines.size)
    }
  }

  expect most_words >= 16 and most_lines == 4
}

fn expect_cheapest(said: [Word], cuts: [Duration], limits: Limits, video: Video? = none) {
  words = share_time(said)
  junctions = junctions_after(words, limits)
  timeline = Timeline(words, cuts, limits, video)
  result = break_words(said, cuts, limits, video)
  expect_settled_times(result, timeline)
  expect cost_of(way_of(result), words, junctions, timeline, limits)
    == least_cost(junctions, timeline)
}

// Checks that the captions have given up just the cuts that their breaks call for.
fn expect_settled_times(result: [Caption], timeline: Timeline) {
  expect result.map(caption => (caption.start, caption.end))
    == settled_timings(word_counts(result), timeline).map(timing => (timing.start, timing.end))
}

// What the package puts after each word.
fn way_of(result: [Caption]) -> List<After> {
  var chosen = List<After>()
  for caption in result {
    for line in caption.lines {
      chosen.grow_by(line.words.size - 1, :nothing)
      chosen.push(:line_break)
    }

    chosen[chosen.size - 1] = :caption_break
  }

  chosen
}

// One way to caption the words up to some point. Its last caption begins at `first`, and that one's
// time isn't in the total yet, since the next may still give up a cut.
data Partial { first: Int, given_up: GivenUp, total: Int }

// The model. It tries every allowed caption, in every layout, after every caption that could come
// before it, and lets each give up its cuts.
fn least_cost(junctions: [Junction], timeline: Timeline) -> Int {
  size = timeline.words.size
  var partials = List.filled(size + 1, Map<(Int, Bool), Partial>())
  partials[0][(0, false)] = Partial { first: 0, given_up: GivenUp {}, total: 0 }
  for first in 0..size {
    so_far = partials[first].values()
    for stop, lines_cost in cheapest_lines(first, junctions, timeline) {
      for before in so_far {
        given_up = give_up_cuts(timeline, first, stop, before.given_up)
        total = before.total
          + time_cost(before, first, given_up.own, timeline)
          + lines_cost
          + junctions[stop - 1].costs.caption_break

        key = (first, given_up.own)
        if partials[stop].get(key) is some(known) and known.total <= total { continue }
        partials[stop][key] = Partial { first, given_up, total }
      }
    }
  }

  totals = partials[size].map((_, last) => last.total + time_cost(last, size, false, timeline))
  totals.min() else panic("the last word was never reached")
}

// What a partial's last caption costs for its time, once it's known when the next one comes up.
fn time_cost(partial: Partial, stop: Int, next_gives_up: Bool, timeline: Timeline) -> Int {
  if partial.first == stop { return 0 }

  given_up = GivenUp { ..partial.given_up, next: next_gives_up }
  costs.caption_cost(timeline.timing(partial.first, stop, given_up), timeline.limits)
}

// The cuts that are given up once a caption has had its say, after the one before it. The next
// caption may still give up its own.
fn give_up_cuts(timeline: Timeline, first: Int, stop: Int, before: GivenUp) -> GivenUp {
  own = before.next or gives_up_own_cut(timeline, first, stop)
  start = if own { timeline.turns[first] } else { timeline.cues[first] }
  GivenUp { own, next: gives_up_next_cut(timeline, first, stop, start) }
}

// The times that a viewer gets, if the captions have these numbers of words.
fn settled_timings(counts: [Int], timeline: Timeline) -> List<Timing> {
  var bounds: List<Int> = [0], is_on_turn = List<Bool>(), given_up = GivenUp {}
  for n, count in counts {
    bounds.push(bounds[n] + count)
    given_up = give_up_cuts(timeline, bounds[n], bounds[n + 1], given_up)
    is_on_turn.push(given_up.own)
  }

  List.filled_by(counts.size, n => {
    settled = GivenUp { own: is_on_turn[n], next: is_on_turn.get(n + 1) == true }
    timeline.timing(bounds[n], bounds[n + 1], settled)
  })
}

// For each place where a caption that begins at `first` could stop, the least that its lines cost.
fn cheapest_lines(first: Int, junctions: [Junction], timeline: Timeline) -> Map<Int, Int> {
  var least = Map<Int, Int>()
  for (bounds, cost) in every_layout(first, first, 1, junctions, timeline) {
    if not dashes_fit(bounds, timeline.words, timeline.limits) { continue }

    stop = bounds[bounds.size - 1]
    least[stop] = min(least.get(stop) else cost, cost)
  }

  least
}

// Lists every way to finish a caption that began at `first`, with its next line beginning at
// `from`, if there were no dashes. Each item is the bounds of those lines, and what they cost.
fn every_layout(
  first: Int,
  from: Int,
  line_number: Int,
  junctions: [Junction],
  timeline: Timeline,
) -> List<(List<Int>, Int)> {
  words = timeline.words
  limits = timeline.limits
  var layouts = List<(List<Int>, Int)>()
  for stop in from + 1..=min(words.size, first + 200) {
    line = words[from..stop]
    width = line.sum(word => word.width) + (line.size - 1) * limits.space_width
    if line.size > 1 and width > limits.line_width { break }
    if line.any(word => word.speaker != line[0].speaker) { break }
    if line.any(word => word.start - words[first].start > limits.max_span) { break }
    if not junctions[stop - 1].can_break { continue }

    cost: Int = costs.line_cost(width, limits)
      + junctions[from..stop - 1].sum(junction => junction.costs.no_break)
    layouts.push(([from, stop], cost))
    if line_number == limits.max_lines { continue }

    for (bounds, rest) in every_layout(first, stop, line_number + 1, junctions, timeline) {
      layouts.push(([from] + bounds, cost + junctions[stop - 1].costs.line_break + rest))
    }
  }

  layouts
}

// Whether no dash in a caption with these lines would make its line too wide.
fn dashes_fit(bounds: [Int], words: [Word], limits: Limits) -> Bool {
  if not limits.has_dashes { return true }

  lines = List.filled_by(bounds.size - 1, n => copy words[bounds[n]..bounds[n + 1]])
  if lines.all(line => line[0].speaker == lines[0][0].speaker) { return true }

  for n, line in lines {
    if n > 0 and line[0].speaker == lines[n - 1][0].speaker { continue }

    width = line.sum(word => word.width) + (line.size - 1) * limits.space_width
    if width <= limits.line_width < width + limits.dash_width { return false }
  }

  true
}

// Lists every choice of what comes after each word, given that the last one ends a caption.
fn every_way(word_count: Size) -> List<List<After>> {
  var ways: List<List<After>> = [[]]
  for at in 0..word_count {
    options = After.all.filter(after => at + 1 < word_count or after == :caption_break)
    ways = ways.flat_map(way => options.map(after => way + [after]))
  }

  ways
}

// Costs the captions with the times that a viewer gets. Returns none if the breaks aren't allowed.
fn cost_of(
  way: [After],
  words: [Word],
  junctions: [Junction],
  timeline: Timeline,
  limits: Limits,
) -> Int? {
  var total = 0, caption_first = 0, line_first = 0, bounds: List<Int> = [0]
  var counts = List<Int>()
  for at, after in way {
    if words[at].start - words[caption_first].start > limits.max_span { return none }
    total += match after {
      :nothing => junctions[at].costs.no_break
      :line_break => junctions[at].costs.line_break
      :caption_break => junctions[at].costs.caption_break
    }

    if after == :nothing { continue }
    if not junctions[at].can_break { return none }

    line = words[line_first..at + 1]
    width = line.sum(word => word.width) + (line.size - 1) * limits.space_width
    if line.size > 1 and width > limits.line_width { return none }
    if line.any(word => word.speaker != line[0].speaker) { return none }
    total += costs.line_cost(width, limits)
    line_first = at + 1
    bounds.push(at + 1)
    if after == :line_break { continue }

    if bounds.size - 1 > limits.max_lines or not dashes_fit(bounds, words, limits) { return none }
    counts.push(at + 1 - caption_first)
    (caption_first, bounds) = (at + 1, [at + 1])
  }

  total + settled_timings(counts, timeline).sum(timing => costs.caption_cost(timing, limits))
}
