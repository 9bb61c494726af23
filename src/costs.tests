// What a caption costs if it takes two seconds to read.
fn cost_if_shown_for(shown: Duration) -> Int {
  timing = Timing { start: 0s, end: shown, characters: 34, reading_time: 2s, cuts_crossed: 0 }
  caption_cost(timing, Limits {})
}

test "two captions share a shortage of time, so that neither is very rushed" {
  expect 2 * cost_if_shown_for(1400ms) < cost_if_shown_for(1900ms) + cost_if_shown_for(900ms)
}
