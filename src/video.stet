// The video that captions are timed for, and where its frames fall.

import ./transcript { Interval, Positive }

// So many frames in so many seconds, such as 30,000 in 1,001.
pub data Rate { frames: Positive, seconds: Positive = 1 } where seconds <= frames <= 240 * seconds

// Makes a rate from outside input. It's none unless it's from 1 to 240 frames a second.
pub fn Rate.of(frames: Int, seconds: Int = 1) -> Rate? {
  claim never panics

  (top, bottom) = (try Positive.of(frames), try Positive.of(seconds))
  if bottom <= top and top <= i128(bottom) * 240 {
    Rate { frames: top, seconds: bottom }
  } else {
    none
  }
}

pub data Video {
  rate: Rate,
  length: Interval,
  // The frames that are left empty between two captions.
  gap: Size = 2,
  // A caption that would leave less than this before its deadline stays until the deadline.
  hold: Interval = 500ms,
}

// When a frame begins. Frames are counted from 0, and go on before it for the cuts that are there.
internal fn Rate.start_of(self, frame: Int) -> Duration {
  1ms * Int((i128(frame) * 1_000 * @seconds).floor_div(@frames))
}

// The last frame that has begun by `time`.
internal fn Rate.frame_at(self, time: Duration) -> Int {
  Int((i128(time.ms() + 1) * @frames - 1).floor_div(i128(@seconds) * 1_000))
}

// The first beginning of a frame at `time` or after it.
internal fn Rate.round_up(self, time: Duration) -> Duration { @start_of(@frame_at(time - 1us) + 1) }

// The nearest beginning of a frame, and the earlier on a tie.
internal fn Rate.round(self, time: Duration) -> Duration {
  frame = @frame_at(time)
  (before, after) = (@start_of(frame), @start_of(frame + 1))
  if time - before <= after - time { before } else { after }
}

internal fn Video.end(self) -> Duration { @rate.round(@length) }

// When the gap begins before a caption that comes up at `next`. It leaves alone the frame at
// `kept`.
internal fn Video.gap_start(self, kept: Duration, next: Duration) -> Duration {
  @rate.start_of(max(@rate.frame_at(next) - @gap, @rate.frame_at(kept) + 1))
}

internal fn Video.is_too_close(self, end: Duration, next: Duration) -> Bool {
  @rate.frame_at(next) - @rate.frame_at(end) < @gap
}

// Moves each cut to a frame, and leaves out those that are then outside the video.
internal fn Video.frame_cuts(self, cuts: [Duration]) -> List<Duration> {
  end = @end()
  cuts.map(cut => @rate.round(cut)).filter(cut => 0s <= cut < end)
}
