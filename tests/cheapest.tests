// Compares the search with trying every way to break a short transcript. The two share the costs,
// which define what's best, and nothing about how to find it.

import captions { Limits, Word, break_words }
import ../src/costs
import ../src/timeline { Timeline }
import ./scenes { Said, Settings, cuts_of, limits_of, words_of }

type After = nothing | line_break | caption_break
type Script = List<Said> where it.size <= 7

test "no other breaks cost less" (script: Script, cut_steps: List<u8>, settings: Settings) {
  set_time_limit(120s)
  words = words_of(script)
  cuts = cuts_of(cut_steps)
  limits = limits_of(settings)
  gaps = costs.gaps_after(words)
  timeline = Timeline(words, cuts, limits)

  var chosen = List<After>()
  for caption in break_words(words, cuts, limits) {
    for line in caption.lines {
      chosen.grow_by(line.words.size - 1, :nothing)
      chosen.push(:line_break)
    }

    chosen[chosen.size - 1] = :caption_break
  }

  least = every_way(words.size).filter_map(way => cost_of(way, words, gaps, timeline, limits)).min()
  expect least is not none and cost_of(chosen, words, gaps, timeline, limits) == least
}

// Lists every choice of what comes after each word, given that the last one ends a caption.
fn every_way(word_count: Size) -> List<List<After>> {
  var ways: List<List<After>> = [[]]
  for at in 0..word_count {
    options = After.all.filter(after => at + 1 < word_count or after == :caption_break)
    ways = ways.flat_map(way => options.map(after => way + [after]))
  }

  ways
}

// Returns none if the breaks aren't allowed.
fn cost_of(
  way: [After],
  words: [Word],
  gaps: [costs.Gap],
  timeline: Timeline,
  limits: Limits,
) -> Int? {
  var total = 0, caption_first = 0, line_first = 0, line_count = 0
  for at, after in way {
    if words[at].start - words[caption_first].start > limits.max_span { return none }
    total += match after {
      :nothing => gaps[at].no_break
      :line_break => gaps[at].line_break
      :caption_break => gaps[at].caption_break
    }

    if after == :nothing { continue }

    line = words[line_first..at + 1]
    width = line.sum(word => word.width) + (line.size - 1) * limits.space_width
    if line.size > 1 and width > limits.line_width { return none }
    if line.any(word => word.speaker != line[0].speaker) { return none }
    total += costs.line_cost(width, limits)
    line_first = at + 1
    line_count += 1
    if after == :line_break { continue }

    if line_count > limits.max_lines { return none }
    total += costs.caption_cost(timeline.timing(caption_first, at + 1), limits)
    (caption_first, line_count) = (at + 1, 0)
  }

  total
}
