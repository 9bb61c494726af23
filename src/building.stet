// Builds a caption from the plan that the search made for it.

part of captions

// The caption gets `words` as they were given, since the timeline's may start later.
fn caption_of(plan: Plan, timeline: Timeline, words: [Word]) -> Caption {
  proved require search.is_plan(plan, timeline)
  proved require differ_only_in_starts(timeline.words, words)
  claim words_in(result) == words[plan.first()..plan.stop()]
  claim has_good_lines(result, timeline.limits)
  claim has_right_dashes(result.lines, timeline.limits)
  claim if timeline.limits.has_dashes { shows_who_speaks(result) }
  claim result.is_too_wide or stays_in_width(result, timeline.limits)
  claim fits_span(result, timeline.words, plan.first(), timeline.limits)
  claim words_in(result).size <= 200
  claim keeps_marks(result, timeline.words, plan.first(), timeline.limits)
  claim result.start == timeline.comes_up_at(plan.first(), plan.given_up)
  spec timed = timeline.words
  spec next_start = timeline.next_comes_up_at(plan.stop(), plan.given_up)
  spec video = timeline.video
  claim if video is some(the_video) { is_on_frames(result, the_video) }
  claim result.is_too_close == is_within_gap(result.end, next_start, video)
  claim is_well_timed(result, timed, plan.first(), next_start, timeline.limits, video)
  claim leaves_on_time(
    result,
    timed,
    plan.first(),
    next_start,
    timeline.cuts,
    timeline.limits,
    video,
  )
  claim comes_up_on_time(result, timed, plan.first(), timeline.cuts, timeline.limits, video)
  claim shows_each_word(result, timed, plan.first(), video)
  claim flags_lateness(result, timed, plan.first())
  claim has_its_time(result, timed, plan.first(), next_start, timeline.limits, video)

  limits = timeline.limits
  layout = plan.layout
  bounds = layout.bounds
  var lines = List<Line>()
  for n in 1..bounds.size {
    invariant every line in lines { is_good_line(line, limits) }
    invariant lines.size == n - 1
    invariant every at in 0..n {
      lines[..at].flat_map(line => line.words).size == bounds[at] - bounds[0]
    }

    invariant every at, line in lines {
      line.words == words[bounds[at]..bounds[at + 1]]
        and line.has_dash == (layout.has_dashes and begins_speech(words, bounds[0], bounds[at]))
    }

    proof reads_alike(timeline.words, words, bounds[n - 1], bounds[n])
    lines.push(Line {
      speaker: words[bounds[n - 1]].speaker,
      words: words[bounds[n - 1]..bounds[n]],
      has_dash: layout.has_dash_at(bounds[n - 1], words),
    })
  }

  proof marks_each_speaker(lines, layout, words, limits)
  proof reads_alike(timeline.words, words, plan.first(), plan.stop())
  timing = timeline.timing(plan.first(), plan.stop(), plan.given_up)

  proof spans_its_words(timeline, plan.first(), plan.stop(), plan.given_up, timing.end)

  // A caption that's short of time stays until it has to give way, so `leaves_room` applies to it.
  proof loses_nothing(timeline, plan.first(), plan.stop(), plan.given_up, timing.end)

  spec said = words[plan.first()..plan.stop()]
  spec gone_by = timeline.give_way_time(timing.start, plan.stop(), next_start)
  proof leaves_alike(
    timed[plan.first()..plan.stop()],
    said,
    timing.start,
    timing.end,
    gone_by,
    timeline.cuts,
    limits,
    video,
  )
  prove lines.flat_map(line => line.words) == said

  // A line of one word is as wide as that word, so it's flagged if it's too wide.
  prove every at, line in lines {
    if line.words.size == 1 {
      line.words.sum(word => word.width) == words[bounds[at]].width
        and plan.first() <= bounds[at] < plan.stop()
    }
  }

  prove timeline.turns[plan.stop() - 1] == turn_at(timed, plan.stop() - 1, video)

  Caption {
    start: timing.start,
    end: timing.end,
    lines,
    is_too_fast: timing.is_too_fast(),
    is_too_brief: timing.duration() < limits.min_duration,
    is_too_wide: words[plan.first()..plan.stop()].any(word => word.width > limits.line_width),
    is_too_close: timeline.is_too_close(
      timing.end,
      timeline.next_comes_up_at(plan.stop(), plan.given_up),
    ),
    is_too_late: timing.start - timeline.words[plan.first()].start > longest_delay,
  }
}
