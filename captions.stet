// Groups timed words into short on-screen captions.

pub module

part src/files

import unicode
import ./src/layout { Layout }
import ./src/search
import ./src/sharing { differ_only_in_starts, share_time }
import ./src/snapping { is_cut_for, turn_of }
import ./src/timeline { Timeline, have_same_times, is_best_end, is_over_speed }
import ./src/transcript
import ./src/video as videos

pub type Word = transcript.Word
pub type Limits = transcript.Limits
pub type Positive = transcript.Positive
pub type Interval = transcript.Interval
pub type Rate = videos.Rate
pub type Video = videos.Video
pub type Problem = transcript.Problem

pub data Line { speaker: Text, words: List<Word> }

// Joins the line's words. Pass "" for a language that's written without spaces.
pub fn Line.text(self, space: Str = " ") -> Text { @words.map(word => word.text).join(space) }

// It's on screen from `start` until just before `end`.
pub data Caption {
  start: Duration,
  end: Duration,
  lines: List<Line>,
  // It's over the reading speed. Its words are all there, so an editor may want to shorten them.
  is_too_fast: Bool,
  // It's up for less than `min_duration`, whether or not it's too fast.
  is_too_brief: Bool,
  // One of its words is wider than a line. That word is whole, on a line of its own.
  is_too_wide: Bool,
  // The next caption comes up less than the video's `gap` after this one leaves.
  is_too_close: Bool = false,
}

// Joins the caption's lines with line feeds.
pub fn Caption.text(self, space: Str = " ") -> Text {
  @lines.map(line => line.text(space)).join("\n")
}

// Breaks a transcript into timed captions. The words have to be in order of their start times.
// Those that start together share out their time, and the limits go by where each share begins.
// `cuts` are the moments when the picture cuts, in any order. With a `video`, the captions start
// and end on its frames.
pub fn break_words(
  words: [Word],
  cuts: [Duration] = [],
  limits: Limits = Limits {},
  video: Video? = none,
) -> List<Caption> fails Problem {
  claim never panics
  claim terminates
  claim succeeds == transcript.is_transcript(words)

  // Every word appears exactly once, in order and unchanged.
  claim if succeeds { result.flat_map(caption => words_in(caption)) == words }

  // No caption has too many lines, and two speakers never share one.
  claim if succeeds {
    every caption in result { has_good_lines(caption, limits) }
  }

  // A caption's words all start within `max_span` of its first. Here and below, a word starts where
  // its share of the time begins, and `share_time` has the claims that say where that is.
  claim if succeeds {
    every at, caption in result {
      fits_span(caption, share_time(words), word_count(result[..at]), limits)
    }
  }

  // Captions never overlap.
  claim if succeeds { are_apart(result) }

  // Each comes up with its first word or on a cut close to it, and is up while its words are said.
  claim if succeeds {
    every at, caption in result {
      first = word_count(result[..at])
      comes_up_on_time(caption, share_time(words), first, cuts, limits)
        and shows_each_word(caption, share_time(words), first)
    }
  }

  // Each stays until its words have ended, and is flagged exactly when it's too fast or too brief.
  claim if succeeds {
    every at, caption in result { is_well_timed(caption, result.get(at + 1)?.start, limits) }
  }

  // Each leaves as soon as it has been said and read, and has lingered or reached a cut.
  claim if succeeds {
    every at, caption in result {
      leaves_on_time(caption, result.get(at + 1)?.start, cuts, limits)
    }
  }

  // A cut never takes time from a caption that's short of it.
  claim if succeeds {
    every at, caption in result {
      has_its_time(caption, share_time(words), word_count(result[..at]), limits)
    }
  }

  transcript.check_words(words)

  timed = share_time(words)
  if video is some(shown) { snapping.check_turns(timed, shown) }

  var timeline = Timeline(timed, cuts, limits, video)
  layouts = search.cheapest_captions(timeline)
  make_room(edit timeline, layouts)

  var captions = List<Caption>()
  for n, layout in layouts {
    invariant captions.size == n
    invariant captions.flat_map(caption => words_in(caption))
      == words[..if n == 0 { 0 } else { layouts[n - 1].stop() }]

    invariant every at, caption in captions {
      is_well_timed(caption, timeline.cues.get(layouts[at].stop()), limits)
        and leaves_on_time(caption, timeline.cues.get(layouts[at].stop()), cuts, limits)
        and caption.start == timeline.cues[layouts[at].first()]
    }

    invariant every at, caption in captions {
      first = layouts[at].first()
      word_count(captions[..at]) == first
        and fits_span(caption, timed, first, limits)
        and comes_up_on_time(caption, timed, first, cuts, limits)
        and shows_each_word(caption, timed, first)
        and has_its_time(caption, timed, first, limits)
    }

    // The captions so far are apart.
    invariant are_apart(captions)

    // They have all left by the time that this one comes up.
    invariant if n < layouts.size {
      every caption in captions { caption.end <= timeline.cues[layouts[n].first()] }
    }

    captions.push(caption_of(layout, timeline, words))
  }

  captions
}

// Gives up the cuts that would leave a caption short of time.
fn make_room(edit timeline: Timeline, layouts: [Layout]) {
  proved require search.covers(layouts, timeline.words.size)
  proved require every layout in layouts { search.is_caption(layout, timeline) }
  claim timeline.words == old timeline.words and timeline.limits == old timeline.limits
  claim timeline.cuts == old timeline.cuts
  claim every layout in layouts { timeline.leaves_room(layout.first(), layout.stop()) }

  for n, layout in layouts {
    invariant every done in layouts[..n] {
      timeline.leaves_room(done.first(), done.stop()) and done.stop() <= layouts[n - 1].stop()
    }

    timeline.make_room(layout.first(), layout.stop())
  }
}

// The caption gets `words` as they were given, since the timeline's may start later.
fn caption_of(layout: Layout, timeline: Timeline, words: [Word]) -> Caption {
  proved require search.is_caption(layout, timeline)
  proved require timeline.leaves_room(layout.first(), layout.stop())
  proved require differ_only_in_starts(timeline.words, words)
  claim words_in(result) == words[layout.first()..layout.stop()]
  claim has_good_lines(result, timeline.limits)
  claim fits_span(result, timeline.words, layout.first(), timeline.limits)
  claim result.start == timeline.cues[layout.first()]
  claim is_well_timed(result, timeline.cues.get(layout.stop()), timeline.limits)
  claim leaves_on_time(result, timeline.cues.get(layout.stop()), timeline.cuts, timeline.limits)
  claim comes_up_on_time(result, timeline.words, layout.first(), timeline.cuts, timeline.limits)
  claim shows_each_word(result, timeline.words, layout.first())
  claim has_its_time(result, timeline.words, layout.first(), timeline.limits)

  limits = timeline.limits
  bounds = layout.bounds
  var lines = List<Line>()
  for n in 1..bounds.size {
    invariant every line in lines { is_good_line(line, limits) }

    proof reads_alike(timeline.words, words, bounds[n - 1], bounds[n])
    lines.push(Line {
      speaker: words[bounds[n - 1]].speaker,
      words: words[bounds[n - 1]..bounds[n]],
    })
  }

  proof reads_alike(timeline.words, words, layout.first(), layout.stop())
  timing = timeline.timing(layout.first(), layout.stop())

  // Cues stay between their neighbors' turns, so the caption spans each word's turn or its end.
  prove every at in layout.first()..layout.stop() {
    word = timeline.words[at]
    turn = turn_of(timeline.words, at, timeline.video)
    word.start <= turn
      and (timing.start <= turn or timing.start < word.end)
      and (turn < timing.end or word.end <= timing.end)
  }

  // A caption that's short of time runs to the next cue, so `leaves_room` applies to all of it.
  prove if timing.is_too_fast() or timing.duration() < limits.min_duration {
    layout.stop() < words.size
      and timing.end == timeline.cues[layout.stop()]
      and timing.start <= timeline.turns[layout.first()]
      and timing.end >= timeline.turns[layout.stop()]
  }

  Caption {
    start: timing.start,
    end: timing.end,
    lines,
    is_too_fast: timing.is_too_fast(),
    is_too_brief: timing.duration() < limits.min_duration,
    is_too_wide: words[layout.first()..layout.stop()].any(word => word.width > limits.line_width),
    is_too_close: timeline.is_too_close(timing.end, layout.stop()),
  }
}

// Sharing time changes neither how wide some words are, nor how much there is to read.
proof fn reads_alike(timed: [Word], words: [Word], first: Int, stop: Int) {
  require differ_only_in_starts(timed, words), 0 <= first <= stop <= words.size
  claim timed[first..stop].sum(word => word.width) == words[first..stop].sum(word => word.width)
  claim timed[first..stop].sum(word => unicode.grapheme_count(word.text))
    == words[first..stop].sum(word => unicode.grapheme_count(word.text))
}

// The claims above are written in these terms.

pub spec fn words_in(caption: Caption) -> [Word] { caption.lines.flat_map(line => line.words) }

pub spec fn word_count(captions: [Caption]) -> Int {
  captions.flat_map(caption => words_in(caption)).size
}

pub spec fn has_good_lines(caption: Caption, limits: Limits) -> Bool {
  1 <= caption.lines.size <= limits.max_lines
    and caption.is_too_wide == words_in(caption).any(word => word.width > limits.line_width)
    and every line in caption.lines { is_good_line(line, limits) }
}

pub spec fn is_good_line(line: Line, limits: Limits) -> Bool {
  width = line.words.sum(word => word.width) + (line.words.size - 1) * limits.space_width
  line.words.size >= 1
    and (line.words.size == 1 or width <= limits.line_width)
    and every word in line.words { word.speaker == line.speaker }
}

// Here and below, the caption begins with words[first].
pub spec fn fits_span(caption: Caption, words: [Word], first: Int, limits: Limits) -> Bool {
  stop = first + words_in(caption).size
  0 <= first
    and stop <= words.size
    and every at in first..stop { words[at].start - words[first].start <= limits.max_span }
}

pub spec fn are_apart(captions: [Caption]) -> Bool {
  every later in 0..captions.size {
    every earlier in 0..later { captions[earlier].end <= captions[later].start }
  }
}

pub spec fn comes_up_on_time(
  caption: Caption,
  words: [Word],
  first: Int,
  cuts: [Duration],
  limits: Limits,
) -> Bool {
  0 <= first < words.size
    and (caption.start == turn_of(words, first, none)
      or (cuts.has(caption.start) and is_cut_for(words[first], caption.start, limits.snap)))
}

// Each word is on screen for some of the time that it's said. One that's over by its turn, as a
// word that takes no time is, may have no such moment, but its caption is up by then.
pub spec fn shows_each_word(caption: Caption, words: [Word], first: Int) -> Bool {
  stop = first + words_in(caption).size
  0 <= first and stop <= words.size and every at in first..stop {
    if turn_of(words, at, none) < words[at].end {
      caption.start < words[at].end and words[at].start < caption.end
    } else {
      caption.start <= turn_of(words, at, none) and words[at].start <= caption.end
    }
  }
}

// A caption that's too fast or too brief has all the time from its first word to the next one's.
pub spec fn has_its_time(caption: Caption, words: [Word], first: Int, limits: Limits) -> Bool {
  stop = first + words_in(caption).size
  if caption.is_too_fast or caption.end - caption.start < limits.min_duration {
    0 <= first < stop < words.size
      and caption.start <= turn_of(words, first, none)
      and caption.end >= turn_of(words, stop, none)
  }
}

pub spec fn is_well_timed(caption: Caption, next_start: Duration?, limits: Limits) -> Bool {
  said = words_in(caption)
  gives_way = caption.end == next_start
  caption.start + 1ms <= caption.end
    and (if next_start is some(next) { caption.end <= next })
    and (gives_way or every word in said { word.end <= caption.end })
    and caption.is_too_fast == is_over_speed(said, caption.end - caption.start, limits)
    and caption.is_too_brief == (caption.end - caption.start < limits.min_duration)
    and if caption.is_too_fast or caption.is_too_brief { gives_way }
}

pub spec fn leaves_on_time(
  caption: Caption,
  next_start: Duration?,
  cuts: [Duration],
  limits: Limits,
) -> Bool {
  is_best_end(words_in(caption), caption.start, caption.end, next_start, cuts, limits)
}
