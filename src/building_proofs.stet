// The reasoning that leads from the search's plans to the claims of `break_words`.

part of captions

// A layout's dashes go by its words' speakers, which comes to the same as going by its lines'.
proof fn marks_each_speaker(lines: [Line], layout: Layout, words: [Word], limits: Limits) {
  spec bounds = layout.bounds

  require lines.size >= 1, bounds.size == lines.size + 1
  require every at, line in lines {
    0 <= bounds[at] < bounds[at + 1] <= words.size
      and (every n in bounds[at]..bounds[at + 1] { words[n].speaker == line.speaker })
      and line.has_dash == (layout.has_dashes and begins_speech(words, bounds[0], bounds[at]))
  }

  require layout.has_dashes == needs_dashes(words, bounds[0], bounds[lines.size], limits)

  claim has_right_dashes(lines, limits)

  has_one_speaker(lines, bounds, words)
}

// The lines all have one speaker exactly when their words do.
proof fn has_one_speaker(lines: [Line], bounds: [Size], words: [Word]) {
  require lines.size >= 1, bounds.size == lines.size + 1
  require every at, line in lines {
    0 <= bounds[at] < bounds[at + 1] <= words.size
      and every n in bounds[at]..bounds[at + 1] { words[n].speaker == line.speaker }
  }

  claim every at in 1..bounds.size { bounds[0] < bounds[at] <= bounds[lines.size] }
  claim (every line in lines { line.speaker == lines[0].speaker })
    == every n in bounds[0]..bounds[lines.size] { words[n].speaker == words[bounds[0]].speaker }

  if lines.size > 1 {
    has_one_speaker(lines[..lines.size - 1], bounds[..lines.size], words)
  }
}

// Sharing time changes neither how wide some words are, nor how much there is to read.
proof fn reads_alike(timed: [Word], words: [Word], first: Int, stop: Int) {
  require differ_only_in_starts(timed, words), 0 <= first <= stop <= words.size
  claim timed[first..stop].sum(word => word.width) == words[first..stop].sum(word => word.width)
  claim timed[first..stop].sum(word => unicode.grapheme_count(word.text))
    == words[first..stop].sum(word => unicode.grapheme_count(word.text))
}

// Nor does it change when they may leave.
proof fn leaves_alike(
  timed: [Word],
  words: [Word],
  start: Duration,
  end: Duration,
  gone_by: Duration?,
  cuts: [Duration],
  limits: Limits,
  video: Video?,
) {
  require differ_only_in_starts(timed, words),
    is_right_end(timed, start, end, gone_by, cuts, limits, video)
  claim is_right_end(words, start, end, gone_by, cuts, limits, video)

  prove every time: Duration {
    is_free_to_go(timed, start, time, limits) == is_free_to_go(words, start, time, limits)
  }
}

// The timeline's cuts are sorted, which makes no difference to when a caption leaves.
proof fn leaves_by_same_cuts(caption: Caption, plan: Plan, timeline: Timeline, cuts: [Duration]) {
  require plan.layout.bounds.size >= 1, have_same_times(timeline.cuts, cuts)

  spec first = plan.first()
  spec next = timeline.next_comes_up_at(plan.stop(), plan.given_up)

  require leaves_on_time(
    caption, timeline.words, first, next, timeline.cuts, timeline.limits, timeline.video,
  )

  claim leaves_on_time(caption, timeline.words, first, next, cuts, timeline.limits, timeline.video)
}
