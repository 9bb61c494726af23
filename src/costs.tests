// What a caption costs if it takes two seconds to read.
fn cost_if_shown_for(duration: Duration) -> Int {
  timing = Timing { start: 0s, end: duration, characters: 34, reading_time: 2s, cuts_crossed: 0 }
  caption_cost(timing, Limits {})
}

test "two captions share a shortage of time, so that neither is very rushed" {
  expect 2 * cost_if_shown_for(1400ms) < cost_if_shown_for(1900ms) + cost_if_shown_for(900ms)
}

test "with no pause, each boundary has its usual costs" {
  boundary = each(Boundary.all)
  expect break_costs(boundary, each(-1s, 0s), 0s, Limits {}) == usual_costs(boundary)
}

test "after a pause, two sentences cost less as two captions than as one, at any widths" {
  for line_width in 1..=60 {
    for space_width in 0..=line_width {
      limits = Limits { line_width, space_width }
      paused = break_costs(:sentence_end, 1us, 1us, limits)
      expect each_caption + paused.caption_break < paused.line_break
      for a in 0..=line_width - space_width {
        for b in 0..=line_width - space_width - a {
          expect each_caption + paused.caption_break + line_cost(a, limits) + line_cost(b, limits)
            < paused.no_break + line_cost(a + space_width + b, limits)
        }
      }
    }
  }
}
