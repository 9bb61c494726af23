// Finds the best line breaks for every caption that could begin at one word.

import ./costs { most_cost }
import ./fitting { fits_one_line, is_in_span, is_line, width_of }
import ./junctions { Junction, protect_marks }
import ./marks { tears_marks }
import ./transcript { Limits, Word, most_words }

// One caption's lines. Line n holds the words from bounds[n] up to bounds[n + 1].
pub data Layout { bounds: List<Size>, cost: i128, has_dashes: Bool = false }

// The index of the caption's first word, and the index just past its last.
pub fn Layout.first(self) -> Size { @bounds[0] }
pub fn Layout.stop(self) -> Size { @bounds[@bounds.size - 1] }

// Whether a line that begins with words[from] gets a dash.
pub fn Layout.has_dash_at(self, from: Size, words: [Word]) -> Bool {
  proved require @bounds.size >= 1 and @first() <= from < words.size

  @has_dashes and (from == @first() or words[from].speaker != words[from - 1].speaker)
}

// Item n of the result is the cheapest layout of the n words that begin at `first`. The list stops
// where no more words fit, and one word always does.
pub fn cheapest_layouts(
  words: [Word],
  junctions: [Junction],
  first: Size,
  limits: Limits,
) -> List<Layout> {
  require first < words.size, junctions.size == words.size
  proved require protect_marks(junctions, words, limits)

  // There's a layout for each count of words, from 0 to at most 200. The search weighs each, so
  // this bound keeps its time in step with the transcript.
  claim 2 <= result.size <= 201
  claim has_every_line(result, words, first, limits)
  claim are_layouts(result, words, first, limits)
  claim every count, layout in result {
    layout.has_dashes == needs_dashes(words, first, first + count, limits)
  }

  var layouts = grow_layouts(words, junctions, first, limits, has_dashes: false)
  if not limits.has_dashes { return layouts }

  // A second speaker puts a dash on the first line too, so the layouts that reach one start over.
  in_reach = words[first..first + layouts.size - 1]
  change = in_reach.find_where(word => word.speaker != words[first].speaker) else return layouts
  dashed = grow_layouts(words, junctions, first, limits, has_dashes: true)
  layouts.truncate(change + 1)
  if dashed.size > layouts.size { layouts.extend(dashed[change + 1..]) }
  layouts
}

// Does the same for layouts that all have dashes, or all have none. With dashes, even the first
// word might not fit.
fn grow_layouts(
  words: [Word],
  junctions: [Junction],
  first: Size,
  limits: Limits,
  has_dashes: Bool,
) -> List<Layout> {
  proved require first < words.size and protect_marks(junctions, words, limits)
  claim has_dashes or has_every_line(result, words, first, limits)
  claim are_layouts(result, words, first, limits)
  claim every layout in result { layout.has_dashes == has_dashes }

  var layouts: List<Layout> = [Layout { bounds: [first], cost: 0, has_dashes }]
  for line_count in 0..limits.max_lines {
    // Each pass may add a line, and leaves every layout allowed.
    invariant are_layouts(layouts, words, first, limits)
    invariant every layout in layouts { layout.has_dashes == has_dashes }
    invariant has_dashes or line_count == 0 or has_every_line(layouts, words, first, limits)

    var has_grown = false

    // A new line only changes longer layouts, so going backward gives none two lines in one pass.
    for count in reverse 0..layouts.size {
      if layouts[count].bounds.size == line_count + 1 {
        try_next_lines(edit layouts, count, words, junctions, first, limits)
        has_grown = true
      }
    }

    if not has_grown { break }
  }

  layouts
}

// Tries each line that could follow layouts[count], and keeps the results that are the best so far.
fn try_next_lines(
  edit layouts: List<Layout>,
  count: Size,
  words: [Word],
  junctions: [Junction],
  first: Size,
  limits: Limits,
) {
  proved require are_layouts(layouts, words, first, limits)
  proved require protect_marks(junctions, words, limits) and first < words.size
  proved require count < layouts.size and layouts[count].bounds.size <= limits.max_lines
  claim are_layouts(layouts, words, first, limits)
  claim layouts.size >= old layouts.size
  spec has_dashes = (old layouts)[count].has_dashes
  claim if every layout in old layouts { layout.has_dashes == has_dashes } {
    every layout in layouts { layout.has_dashes == has_dashes }
  }

  claim if count == 0 and not has_dashes { has_every_line(layouts, words, first, limits) }

  from = first + count
  if from == words.size or (count > 0 and not junctions[from - 1].can_break) { return }

  // A dash only takes room. It isn't in the cost, so it moves no break unless it wouldn't fit.
  has_dash = layouts[count].has_dash_at(from, words)
  room = limits.line_width - if has_dash { limits.dash_width } else { 0 }

  // A word that fits on a line isn't pushed over the edge by a dash.
  if room < words[from].width <= limits.line_width { return }

  var width = 0, cost_so_far = layouts[count].cost
  if count > 0 { cost_so_far += junctions[from - 1].costs.line_break }

  for last in from..min(words.size, first + most_words) {
    invariant layouts.size >= old layouts.size and layouts.size > last - first
    invariant layouts[count] == (old layouts)[count]
    invariant every at in from..last { words[at].speaker == words[from].speaker }
    invariant if last > from { width == width_of(words[from..last], limits) }

    // Each word adds at most two costs: one for the junction before it, and one for its line.
    invariant 0 <= cost_so_far <= most_cost * max(2 * (last - first), 2 * count + 1)

    word = words[last]
    if word.start - words[first].start > limits.max_span { break }

    // The line takes its first word, however wide, since words are never split.
    if last == from {
      width = word.width
    } else {
      width += limits.space_width + word.width
      if width > room or word.speaker != words[from].speaker { break }
      cost_so_far += junctions[last - 1].costs.no_break
    }

    cost = cost_so_far + costs.line_cost(width, limits)
    longer = last + 1 - first
    if longer < layouts.size and layouts[longer].cost <= cost { continue }

    layout = Layout { ..layouts[count], bounds: layouts[count].bounds + [last + 1], cost }
    if longer < layouts.size { layouts[longer] = layout } else { layouts.push(layout) }
  }
}

// Whether the layout's lines follow one another, and each is allowed.
pub spec fn Layout.is_valid(self, words: [Word], limits: Limits) -> Bool {
  1 <= @bounds.size <= limits.max_lines + 1 and every n in 1..@bounds.size {
    is_line(words, @bounds[n - 1], @bounds[n], limits)
      and (n == 1 or not tears_marks(words, @bounds[n - 1], limits))
      and if @has_dashes and begins_speech(words, @bounds[0], @bounds[n - 1]) {
        has_room_for_dash(width_of(words[@bounds[n - 1]..@bounds[n]], limits), limits)
      }
  }
}

// Whether words[at] is the first of a caption that begins at `first`, or has a new speaker.
pub spec fn begins_speech(words: [Word], first: Int, at: Int) -> Bool {
  at == first or (0 < at < words.size and words[at].speaker != words[at - 1].speaker)
}

// A line that's too wide anyway loses nothing by a dash.
pub spec fn has_room_for_dash(width: Int, limits: Limits) -> Bool {
  width > limits.line_width or width + limits.dash_width <= limits.line_width
}

// Whether a caption of the words from `first` up to `stop` gets dashes.
pub spec fn needs_dashes(words: [Word], first: Int, stop: Int, limits: Limits) -> Bool {
  limits.has_dashes
    and 0 <= first
    and stop <= words.size
    and any at in first..stop { words[at].speaker != words[first].speaker }
}

pub spec fn are_layouts(layouts: [Layout], words: [Word], first: Int, limits: Limits) -> Bool {
  1 <= layouts.size <= words.size - first + 1
    and is_in_span(words, first, first + layouts.size - 1, limits)
    and every count, layout in layouts {
      layout.is_valid(words, limits)
        and layout.first() == first
        and layout.stop() == first + count
        and 0 <= layout.cost <= 2 * most_cost * count
    }
}

// Whether the layouts go at least as far as one line could.
pub spec fn has_every_line(layouts: [Layout], words: [Word], first: Int, limits: Limits) -> Bool {
  layouts.size >= 2 and every stop in first + layouts.size..=words.size {
    not fits_one_line(words, first, stop, limits)
  }
}
