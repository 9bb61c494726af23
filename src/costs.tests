// What a caption costs if it takes two seconds to read.
fn cost_if_shown_for(shown: Duration) -> Int {
  timing = Timing { start: 0s, end: shown, characters: 34, reading_time: 2s, cuts_crossed: 0 }
  caption_cost(timing, Limits {})
}

test "a cut that a caption would have to give up costs as much as one that it crosses" {
  clear = Timing { start: 0s, end: 1s, characters: 34, reading_time: 2s, cuts_crossed: 0 }
  expect caption_cost(Timing { ..clear, cuts_in_the_way: 1 }, Limits {})
    == caption_cost(Timing { ..clear, cuts_crossed: 1 }, Limits {})
}

test "two captions share a shortage of time, so that neither is very rushed" {
  expect 2 * cost_if_shown_for(1400ms) < cost_if_shown_for(1900ms) + cost_if_shown_for(900ms)
}
