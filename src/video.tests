import ../tests/helpers/samples { ntsc, pal }

test "a rate is from 1 to 240 frames a second" {
  expect Rate.of(30_000, 1_001) == ntsc.rate and Rate.of(25) == pal.rate
  expect Rate.of(1) is not none and Rate.of(240) is not none and Rate.of(480, 2) is not none

  (frames, seconds) = each((999, 1_000), (240_001, 1_000), (0, 0), (25, 0), (-25, -1))
  expect Rate.of(frames, seconds) is none
}

test "a frame's beginning is rounded down to a millisecond" {
  expect [0, 1, 29, 30, 53, -1].map(frame => ntsc.rate.start_of(frame))
    == [0s, 33ms, 967ms, 1001ms, 1768ms, -34ms]
}

test "a frame lasts from its beginning until just before the next one's" (rate: Rate, frame: i32) {
  expect rate.frame_at(rate.start_of(frame)) == frame
  expect rate.frame_at(rate.start_of(frame) - 1us) == Int(frame) - 1
}

test "the video's end moves to the nearest frame, and the earlier on a tie" {
  expect Video { ..pal, length: 2020ms }.end() == 2s
  expect Video { ..pal, length: 2020ms + 1us }.end() == 2040ms

  // The frames begin at 33 and 66 ms, though the exact times are later.
  expect Video { ..ntsc, length: 49_500us }.end() == 33ms
  expect Video { ..ntsc, length: 49_501us }.end() == 66ms
}

test "cuts move to frames before those outside the video are ignored" {
  video = Video { ..pal, length: 4s }
  expect video.frame_cuts([2350ms, 3500ms, -19ms, 3980ms]) == [2360ms, 3480ms, 0s, 3960ms]
  expect video.frame_cuts([-20ms, 3981ms, 4s, 1h * Int.max_value(), -1h * Int.max_value()]) == []
}
