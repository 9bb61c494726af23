// Checks captions that are timed for a video against a slow model, which counts in frames.

import captions { Caption, Limits, Problem, Rate, Video, Word, break_words }
import ./helpers/model {
  expect_in_sync, expect_lines_fit, is_done, is_over_speed, shared_starts, words_in,
}
import ./helpers/scenes {
  Footage, Said, Settings, Wild, cuts_of, limits_of, long_scene, video_of, wild_words, words_of,
}
import ./helpers/sentence_times { timed_by_sentence }

test "the rules hold in a crowded video" (
  script: List<Said>,
  cuts: List<u8>,
  settings: Settings,
  footage: Footage,
) {
  words = words_of(script)
  expect_rules(words, cuts_of(cuts), limits_of(settings), video_of(footage, words))
}

test "the rules hold in a long video" (seed: u64, footage: Footage) {
  set_time_limit(120s)
  scene = long_scene(seed)
  for words in [scene.words, timed_by_sentence(scene.words)] {
    expect_rules(words, scene.cuts, scene.limits, video_of(footage, words))
  }
}

test "a video that ends too soon refuses the first word that it has no frame for" (
  script: List<Said>,
  footage: Footage,
  length_steps: u8,
) {
  video = Video { ..video_of(footage, []), length: 20ms * Int(length_steps) }
  expect_rules_or_refusal(words_of(script), [], Limits {}, video)
}

test "the rules hold for any times, limits and video" (
  wild: List<Wild>,
  cuts: List<Duration>,
  limits: Limits,
  video: Video,
) {
  words = wild_words(wild)
  expect_rules_or_refusal(words, cuts, limits, video)
  expect_rules_or_refusal(
    words.filter(word => 0s <= word.start < video.length),
    cuts,
    limits,
    video,
  )
}

fn expect_rules_or_refusal(words: [Word], cuts: [Duration], limits: Limits, video: Video) {
  video_end = nearest_frame(video.length, video.rate)
  turns = model_turn_frames(shared_starts(words), video.rate)
  if words.find_where(word => word.start < 0s) is some(early) {
    expect refusal(words, cuts, limits, video) == :before_video(early)
  } else if turns.find_where(turn => turn >= video_end) is some(late) {
    expect refusal(words, cuts, limits, video) == :after_video(late)
  } else {
    expect_rules(words, cuts, limits, video)
  }
}

fn refusal(words: [Word], cuts: [Duration], limits: Limits, video: Video) -> Problem? {
  _ = break_words(words, cuts, limits, video) catch problem { return problem }
  none
}

fn expect_rules(words: [Word], given_cuts: [Duration], limits: Limits, video: Video) {
  result = break_words(words, given_cuts, limits, video)
  expect result.flat_map(caption => words_in(caption)) == words

  rate = video.rate
  video_end = nearest_frame(video.length, rate)
  cuts = given_cuts.map(cut => nearest_frame(cut, rate)).filter(cut => 0 <= cut < video_end)
  cut_times = cuts.map(cut => time_of(cut, rate))
  starts = shared_starts(words)
  turns = model_turn_frames(starts, rate)
  turn_times = turns.map(turn => time_of(turn, rate))

  var first = 0
  for at, caption in result {
    stop = first + words_in(caption).size
    (start, end) = (frame_of(caption.start, rate), frame_of(caption.end, rate))
    next = result.get(at + 1).map(after => frame_of(after.start, rate))
    expect caption.start == time_of(start, rate) and caption.end == time_of(end, rate)
    expect 0 <= start < end <= (next else video_end) <= video_end

    expect_lines_fit(caption, limits)
    expect_in_sync(caption, starts[first..stop], turn_times[first..stop], cut_times, limits)

    // The gap gives way for the caption's first frame, and the frame of its last word's turn.
    kept = max(start, turns[stop - 1])
    gives_way = next.map(frame => max(frame - video.gap, kept + 1)) else video_end
    expect end == leaving_frame(caption, gives_way, cuts, limits, video)

    expect caption.is_too_fast == is_over_speed(caption, caption.end, limits)
    expect caption.is_too_brief == (caption.end - caption.start < limits.min_duration)
    expect caption.is_too_close == (next is some(frame) and frame - end < video.gap)

    // One that's flagged has lost no time to a cut.
    if caption.is_too_fast or caption.is_too_brief or caption.is_too_close {
      expect start <= turns[first] and (stop == words.size or (next else 0) >= turns[stop])
    }

    if caption.is_too_fast or caption.is_too_brief { expect end == gives_way }
    first = stop
  }
}

fn leaving_frame(
  caption: Caption,
  gives_way: Int,
  cuts: [Int],
  limits: Limits,
  video: Video,
) -> Int {
  rate = video.rate
  var deadline = gives_way
  for cut in cuts {
    if is_done(caption, time_of(cut, rate), limits) { deadline = min(deadline, cut) }
  }

  end = first_frame_where(0, deadline, frame => {
    time = time_of(frame, rate)
    is_done(caption, time, limits)
      and words_in(caption).all(word => time >= word.end + limits.linger)
  })

  if time_of(deadline, rate) - time_of(end, rate) < video.hold { deadline } else { end }
}

fn model_turn_frames(starts: [Duration], rate: Rate) -> List<Int> {
  frames = starts.map(start => frame_of(start, rate))
  List.filled_by(frames.size, at => {
    var turn = frames[at]
    for back in 1..=at { turn = max(turn, frames[at - back] + back) }
    turn
  })
}

// This is the one formula, and the rest is found from it by searching.
fn time_of(frame: Int, rate: Rate) -> Duration {
  1ms * Int((i128(frame) * rate.seconds * 1_000).floor_div(rate.frames))
}

fn frame_of(time: Duration, rate: Rate) -> Int {
  far = 240 * (time.seconds().abs() + 2)
  first_frame_where(-far, far, frame => time_of(frame, rate) > time) - 1
}

fn nearest_frame(time: Duration, rate: Rate) -> Int {
  frame = frame_of(time, rate)
  [frame, frame + 1].min_by(each => (time_of(each, rate) - time).abs()) else never
}

// Returns `last` if no earlier frame passes. Once one frame passes, all that follow it have to.
fn first_frame_where(first: Int, last: Int, passes: fn(Int) -> Bool) -> Int {
  var low = first, high = last
  while low < high {
    middle = low + (high - low) / 2
    if passes(middle) { high = middle } else { low = middle + 1 }
  }

  low
}
