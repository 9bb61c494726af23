// Builds a caption from the plan that the search made for it.

part of captions

// A caption that comes up any later than this after its first word starts is flagged.
const longest_delay = 1s

// The caption gets `words` as they were given, since the timeline's may start later.
fn caption_of(plan: Plan, timeline: Timeline, words: [Word]) -> Caption {
  proved require search.is_plan(plan, timeline) and differ_only_in_starts(timeline.words, words)
  claim has_right_text(result, plan, timeline, words) and has_right_times(result, plan, timeline)

  (first, stop) = (plan.first(), plan.stop())
  limits = timeline.limits
  timing = timeline.timing(first, stop, plan.given_up)
  caption = Caption {
    start: timing.start,
    end: timing.end,
    lines: lines_of(plan.layout, words),
    is_too_fast: timing.is_too_fast(),
    is_too_brief: timing.duration() < limits.min_duration,
    is_too_wide: words[first..stop].any(word => word.width > limits.line_width),
    is_too_close: timeline.is_too_close(timing.end, timeline.next_comes_up_at(stop, plan.given_up)),
    is_too_late: timing.start - timeline.words[first].start > longest_delay,
  }

  proof text_is_right(caption, plan, timeline, words)
  proof times_are_right(caption, plan, timeline, words)
  caption
}

fn lines_of(layout: Layout, words: [Word]) -> List<Line> {
  proved require are_bounds_in(layout.bounds, words)
  claim are_lines_of(result, layout, words)

  bounds = layout.bounds
  List.filled_by(bounds.size - 1, n => Line {
    speaker: words[bounds[n]].speaker,
    words: words[bounds[n]..bounds[n + 1]],
    has_dash: layout.has_dash_at(bounds[n], words),
  })
}
