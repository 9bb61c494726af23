// Checks the rules in NOTES.md on generated transcripts, using only what a caller can see.

import captions { Caption, Limits, Word, break_words }
import ./helpers/model {
  expect_in_sync, expect_lines_fit, is_done, is_over_speed, shared_starts, words_in,
}
import ./helpers/scenes {
  Said, Settings, Wild, cuts_of, limits_of, long_scene, wild_words, words_of,
}
import ./helpers/sentence_times { timed_by_sentence }

test "the rules hold in a crowded scene" (script: List<Said>, cuts: List<u8>, settings: Settings) {
  expect_rules(words_of(script), cuts_of(cuts), limits_of(settings))
}

test "the rules hold in a long scene" (seed: u64) {
  scene = long_scene(seed)
  expect_rules(scene.words, scene.cuts, scene.limits)
}

test "the rules hold in a long scene that's timed by the sentence" (seed: u64) {
  scene = long_scene(seed)
  expect_rules(timed_by_sentence(scene.words), scene.cuts, scene.limits)
}

test "the rules hold for any widths, times and limits" (
  wild: List<Wild>,
  cuts: List<Duration>,
  limits: Limits,
) {
  expect_rules(wild_words(wild), cuts, limits)
}

fn expect_rules(words: [Word], cuts: [Duration], limits: Limits) {
  result = break_words(words, cuts, limits)
  expect result.flat_map(caption => words_in(caption)) == words

  starts = shared_starts(words)
  turns = model_turns(starts)
  var words_before = 0
  for at, caption in result {
    next_start = result.get(at + 1)?.start
    stop = words_before + words_in(caption).size
    expect_lines_fit(caption, limits)
    expect_in_sync(caption, starts[words_before..stop], turns[words_before..stop], cuts, limits)
    expect_best_end(caption, next_start, cuts, limits)
    expect not caption.is_too_close
    expect caption.is_too_fast == is_over_speed(caption, caption.end, limits)
    expect caption.is_too_brief == (caption.end - caption.start < limits.min_duration)
    if caption.is_too_fast or caption.is_too_brief { expect caption.end == next_start }

    // One that's short of time has lost none to a cut.
    if caption.is_too_fast or caption.end - caption.start < limits.min_duration {
      expect caption.start <= turns[words_before] and caption.end >= turns[stop]
    }

    words_before = stop
  }
}

// When each word is due on screen: at its start, but a millisecond or more after the word before.
fn model_turns(starts: [Duration]) -> List<Duration> {
  List.filled_by(starts.size, at => {
    var turn = starts[at]
    for back in 1..=at { turn = max(turn, starts[at - back] + 1ms * back) }
    turn
  })
}

fn expect_best_end(caption: Caption, next_start: Duration?, cuts: [Duration], limits: Limits) {
  expect caption.start < caption.end
  if next_start is some(next) { expect caption.end <= next }

  // It leaves only when it's done, unless the next caption needs the screen.
  has_lingered = words_in(caption).all(word => caption.end >= word.end + limits.linger)
  expect caption.end == next_start
    or (is_done(caption, caption.end, limits) and (has_lingered or cuts.has(caption.end)))

  // Once it's done, it stays neither past a cut nor longer than it may linger.
  expect cuts.all(cut => cut >= caption.end or not is_done(caption, cut, limits))
  expect not is_done(caption, caption.end - 1us, limits)
    or words_in(caption).any(word => caption.end <= word.end + limits.linger)
}
