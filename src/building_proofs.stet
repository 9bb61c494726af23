// The reasoning that leads from the search's plans to the claims of `break_words`.

part of captions

// All that `break_words` claims of one caption's words and lines.
spec fn has_right_text(caption: Caption, plan: Plan, timeline: Timeline, words: [Word]) -> Bool {
  limits = timeline.limits
  plan.layout.bounds.size >= 1
    and plan.first() < plan.stop() <= words.size
    and words_in(caption) == words[plan.first()..plan.stop()]
    and words_in(caption).size <= 200
    and has_good_lines(caption, limits)
    and has_right_dashes(caption.lines, limits)
    and (if limits.has_dashes { shows_who_speaks(caption) })
    and (caption.is_too_wide or stays_in_width(caption, limits))
    and fits_span(caption, timeline.words, plan.first(), limits)
    and keeps_marks(caption, timeline.words, plan.first(), limits)
}

// All that it claims of one caption's times.
spec fn has_right_times(caption: Caption, plan: Plan, timeline: Timeline) -> Bool {
  plan.layout.bounds.size >= 1 and plan.first() < timeline.words.size and {
    (timed, first) = (timeline.words, plan.first())
    (cuts, limits, video) = (timeline.cuts, timeline.limits, timeline.video)
    next_start = timeline.next_comes_up_at(plan.stop(), plan.given_up)
    caption.start == timeline.comes_up_at(first, plan.given_up)
      and (if video is some(the_video) { is_on_frames(caption, the_video) })
      and caption.is_too_close == is_within_gap(caption.end, next_start, video)
      and is_well_timed(caption, timed, first, next_start, limits, video)
      and leaves_on_time(caption, timed, first, next_start, cuts, limits, video)
      and comes_up_on_time(caption, timed, first, cuts, limits, video)
      and shows_each_word(caption, timed, first, video)
      and flags_lateness(caption, timed, first)
      and has_its_time(caption, timed, first, next_start, limits, video)
  }
}

spec fn are_bounds_in(bounds: [Size], words: [Word]) -> Bool {
  bounds.size >= 1 and every n in 1..bounds.size { bounds[n - 1] < bounds[n] <= words.size }
}

spec fn are_lines_of(lines: [Line], layout: Layout, words: [Word]) -> Bool {
  bounds = layout.bounds
  lines.size + 1 == bounds.size and every at, line in lines {
    bounds[at] < bounds[at + 1] <= words.size
      and line.speaker == words[bounds[at]].speaker
      and line.words == words[bounds[at]..bounds[at + 1]]
      and line.has_dash == (layout.has_dashes and begins_speech(words, bounds[0], bounds[at]))
  }
}

// Each plan begins where the one before it stopped, so the captions lose no word and never overlap.
proof fn captions_follow_on(
  captions: [Caption],
  plans: [Plan],
  timeline: Timeline,
  words: [Word],
  stop: Int,
) {
  require captions.size == plans.size, search.covers(plans, stop), search.agree_on_cuts(plans)
  require every at, caption in captions {
    has_right_text(caption, plans[at], timeline, words)
      and has_right_times(caption, plans[at], timeline)
  }

  claim captions.flat_map(caption => words_in(caption)) == words[..stop]
  claim every at in 0..captions.size { word_count(captions[..at]) == plans[at].first() }
  claim are_apart(captions)

  if captions.size > 0 {
    last = captions.size - 1
    captions_follow_on(captions[..last], plans[..last], timeline, words, plans[last].first())
  }
}

proof fn text_is_right(caption: Caption, plan: Plan, timeline: Timeline, words: [Word]) {
  require search.is_plan(plan, timeline), differ_only_in_starts(timeline.words, words)
  require are_lines_of(caption.lines, plan.layout, words)
  require caption.is_too_wide
    == words[plan.first()..plan.stop()].any(word => word.width > timeline.limits.line_width)
  claim has_right_text(caption, plan, timeline, words)

  bounds = plan.layout.bounds
  lines_follow_on(caption.lines, bounds, words)
  dashes_are_right(caption.lines, plan.layout, words, timeline.limits)
  prove every at, line in caption.lines { is_good_line(line, timeline.limits) } by {
    reads_alike(timeline.words, words, bounds[at], bounds[at + 1])
  }

  // A line of one word is as wide as that word, so it's flagged if it's too wide.
  prove every at, line in caption.lines {
    if line.words.size == 1 {
      line.words.sum(word => word.width) == words[bounds[at]].width
        and plan.first() <= bounds[at] < plan.stop()
    }
  }
}

// Each line begins where the one before it stopped.
proof fn lines_follow_on(lines: [Line], bounds: [Size], words: [Word]) {
  require bounds.size == lines.size + 1, bounds[0] <= words.size
  require every at, line in lines {
    bounds[at] < bounds[at + 1] <= words.size and line.words == words[bounds[at]..bounds[at + 1]]
  }

  claim bounds[0] <= bounds[lines.size]
  claim lines.flat_map(line => line.words) == words[bounds[0]..bounds[lines.size]]
  claim every at in 0..=lines.size {
    lines[..at].flat_map(line => line.words).size == bounds[at] - bounds[0]
  }

  if lines.size > 0 {
    lines_follow_on(lines[..lines.size - 1], bounds[..lines.size], words)
  }
}

proof fn times_are_right(caption: Caption, plan: Plan, timeline: Timeline, words: [Word]) {
  require search.is_plan(plan, timeline), differ_only_in_starts(timeline.words, words)

  spec first = plan.first()
  spec stop = plan.stop()
  spec timing = timeline.timing(first, stop, plan.given_up)
  spec next_start = timeline.next_comes_up_at(stop, plan.given_up)

  require words_in(caption) == words[first..stop]
  require caption.start == timing.start, caption.end == timing.end
  require caption.is_too_fast == timing.is_too_fast()
  require caption.is_too_brief == (timing.duration() < timeline.limits.min_duration)
  require caption.is_too_close == is_within_gap(timing.end, next_start, timeline.video)
  require caption.is_too_late == (timing.start - timeline.words[first].start > 1s)

  claim has_right_times(caption, plan, timeline)

  reads_alike(timeline.words, words, first, stop)
  spans_its_words(timeline, first, stop, plan.given_up, timing.end)

  // A caption that's short of time stays until it has to give way, so `leaves_room` applies to it.
  loses_nothing(timeline, first, stop, plan.given_up, timing.end)

  leaves_alike(
    timeline.words[first..stop],
    words[first..stop],
    timing.start,
    timing.end,
    timeline.give_way_time(timing.start, stop, next_start),
    timeline.cuts,
    timeline.limits,
    timeline.video,
  )
}

// A layout's dashes go by its words' speakers, which comes to the same as going by its lines'.
proof fn dashes_are_right(lines: [Line], layout: Layout, words: [Word], limits: Limits) {
  spec bounds = layout.bounds

  require lines.size >= 1, bounds.size == lines.size + 1
  require every at, line in lines {
    0 <= bounds[at] < bounds[at + 1] <= words.size
      and (every n in bounds[at]..bounds[at + 1] { words[n].speaker == line.speaker })
      and line.has_dash == (layout.has_dashes and begins_speech(words, bounds[0], bounds[at]))
  }

  require layout.has_dashes == needs_dashes(words, bounds[0], bounds[lines.size], limits)

  claim has_right_dashes(lines, limits)

  has_one_speaker(lines, bounds, words)
}

// The lines all have one speaker exactly when their words do.
proof fn has_one_speaker(lines: [Line], bounds: [Size], words: [Word]) {
  require lines.size >= 1, bounds.size == lines.size + 1
  require every at, line in lines {
    0 <= bounds[at] < bounds[at + 1] <= words.size
      and every n in bounds[at]..bounds[at + 1] { words[n].speaker == line.speaker }
  }

  claim every at in 1..bounds.size { bounds[0] < bounds[at] <= bounds[lines.size] }
  claim (every line in lines { line.speaker == lines[0].speaker })
    == every n in bounds[0]..bounds[lines.size] { words[n].speaker == words[bounds[0]].speaker }

  if lines.size > 1 {
    has_one_speaker(lines[..lines.size - 1], bounds[..lines.size], words)
  }
}

// Sharing time changes neither how wide some words are, nor how much there is to read.
proof fn reads_alike(timed: [Word], words: [Word], first: Int, stop: Int) {
  require differ_only_in_starts(timed, words), 0 <= first <= stop <= words.size
  claim timed[first..stop].sum(word => word.width) == words[first..stop].sum(word => word.width)
  claim timed[first..stop].sum(word => unicode.grapheme_count(word.text))
    == words[first..stop].sum(word => unicode.grapheme_count(word.text))
}

// Nor does it change when they may leave.
proof fn leaves_alike(
  timed: [Word],
  words: [Word],
  start: Duration,
  end: Duration,
  gone_by: Duration?,
  cuts: [Duration],
  limits: Limits,
  video: Video?,
) {
  require differ_only_in_starts(timed, words),
    is_right_end(timed, start, end, gone_by, cuts, limits, video)
  claim is_right_end(words, start, end, gone_by, cuts, limits, video)

  prove every time: Duration {
    is_free_to_go(timed, start, time, limits) == is_free_to_go(words, start, time, limits)
  }
}

proof fn all_leave_by_same_cuts(
  captions: [Caption],
  plans: [Plan],
  timeline: Timeline,
  cuts: [Duration],
) {
  require captions.size == plans.size, have_same_times(timeline.cuts, cuts)
  require every at, caption in captions { has_right_times(caption, plans[at], timeline) }
  claim every at, caption in captions {
    next_start = timeline.next_comes_up_at(plans[at].stop(), plans[at].given_up)
    leaves_on_time(
      caption,
      timeline.words,
      plans[at].first(),
      next_start,
      cuts,
      timeline.limits,
      timeline.video,
    )
  } by {
    leaves_by_same_cuts(caption, plans[at], timeline, cuts)
  }
}

// The timeline's cuts are sorted, which makes no difference to when a caption leaves.
proof fn leaves_by_same_cuts(caption: Caption, plan: Plan, timeline: Timeline, cuts: [Duration]) {
  require plan.layout.bounds.size >= 1, have_same_times(timeline.cuts, cuts)

  spec first = plan.first()
  spec next = timeline.next_comes_up_at(plan.stop(), plan.given_up)

  require leaves_on_time(
    caption, timeline.words, first, next, timeline.cuts, timeline.limits, timeline.video,
  )

  claim leaves_on_time(caption, timeline.words, first, next, cuts, timeline.limits, timeline.video)
}
