// The video that captions are timed for, and where its frames fall.

import ./transcript { Interval, Positive, longest_time }

// So many frames in so many seconds, such as 30,000 in 1,001.
pub data Rate { frames: Positive, seconds: Positive = 1 } where seconds <= frames <= 240 * seconds

// Makes a rate from outside input. It's none unless it's from 1 to 240 frames a second.
pub fn Rate.of(frames: Int, seconds: Int = 1) -> Rate? {
  claim never panics
  claim (result is not none) == (1 <= seconds <= frames <= min(240 * seconds, 1 << 56))
  claim if result is some(rate) { rate.frames == frames and rate.seconds == seconds }

  (top, bottom) = (try Positive.of(frames), try Positive.of(seconds))
  if bottom <= top and top <= i128(bottom) * 240 {
    Rate { frames: top, seconds: bottom }
  } else {
    none
  }
}

pub data Video {
  rate: Rate,
  length: Interval,
  // The frames that are left empty between two captions.
  gap: Size = 2,
  // A caption that would leave less than this before its deadline stays until the deadline.
  hold: Interval = 500ms,
}

// Every Duration is in one of these frames, with room to spare for those that words are pushed to.
pub type Frame = Int where -(1 << 50) <= it <= 1 << 50

// When a frame begins. Frames are counted from 0, and go on before it for the cuts that are there.
internal fn Rate.start_of(self, frame: Frame) -> Duration {
  claim result == @time_of(frame)

  1ms * @start_ms(frame)
}

fn Rate.start_ms(self, frame: Frame) -> Int {
  claim result * 1_000 == @micros_of(frame)
  claim result.abs() <= 1 << 60

  Int((i128(frame) * 1_000 * @seconds).floor_div(@frames))
}

// The last frame that has begun by `time`.
internal fn Rate.frame_at(self, time: Duration) -> Int {
  claim result == @frame_of(time)

  Int((i128(time.ms() + 1) * @frames - 1).floor_div(i128(@seconds) * 1_000))
}

// The first beginning of a frame at `time` or after it.
internal fn Rate.round_up(self, time: Duration) -> Duration {
  proved require 0s <= time <= 8 * longest_time
  claim @is_frame_start(result) and time <= result
  claim every start: Duration {
    if @is_frame_start(start) and time <= start { result <= start }
  }

  @start_of(@frame_at(time - 1us) + 1)
}

// The frame that begins nearest to `time`, and the earlier on a tie.
fn Rate.nearest_frame(self, time: Duration) -> Frame {
  claim result == @frame_near(time)

  frame = @frame_at(time)
  halfway_micros = (@start_ms(frame) + @start_ms(frame + 1)) * 500
  if time.micros() <= halfway_micros { frame } else { frame + 1 }
}

internal fn Video.frame_count(self) -> Frame {
  claim result == @rate.frame_near(@length)

  @rate.nearest_frame(@length)
}

internal fn Video.end(self) -> Duration {
  claim result == @end_time()

  @rate.start_of(@frame_count())
}

// When the gap begins before a caption that comes up at `next`. It leaves alone the frame at
// `kept`.
internal fn Video.gap_start(self, kept: Duration, next: Duration) -> Duration {
  claim result == @gap_time(kept, next)

  @rate.start_of(max(@rate.frame_at(next) - @gap, @rate.frame_at(kept) + 1))
}

internal fn Video.is_too_close(self, end: Duration, next: Duration) -> Bool {
  claim result == @is_within_gap(end, next)

  @rate.frame_at(next) - @rate.frame_at(end) < @gap
}

// Moves each cut to a frame, and leaves out those that are then outside the video.
internal fn Video.frame_cuts(self, cuts: [Duration]) -> List<Duration> {
  claim result == @cut_times(cuts)
  claim every cut in result { @has_frame_at(cut) }

  end = @end()
  cuts.map(cut => @rate.start_of(@rate.nearest_frame(cut))).filter(cut => 0s <= cut < end)
}

// The claims are written in these terms.

// Frame n begins at n ÷ rate, rounded down to a millisecond.
pub spec fn Rate.micros_of(self, frame: Int) -> Int {
  opaque

  claim if frame >= 0 { 4_000 * frame <= result <= 1_000_000 * frame }
  claim if frame <= 0 { 1_000_000 * frame <= result <= 4_000 * frame }

  (frame * 1_000 * @seconds).floor_div(@frames) * 1_000
}

// The same as a Duration, which stops growing far beyond any video's end.
pub spec fn Rate.time_of(self, frame: Int) -> Duration {
  1us * max(-(1 << 60), min(@micros_of(frame), 1 << 60))
}

pub spec fn Rate.frame_of(self, time: Duration) -> Int {
  opaque

  claim @micros_of(result) <= time.micros() < @micros_of(result + 1)

  ((time.ms() + 1) * @frames - 1).floor_div(1_000 * @seconds)
}

pub spec fn Rate.frame_near(self, time: Duration) -> Int {
  frame = @frame_of(time)
  since = time.micros() - @micros_of(frame)
  until = @micros_of(frame + 1) - time.micros()
  if since <= until { frame } else { frame + 1 }
}

pub spec fn Rate.is_frame_start(self, time: Duration) -> Bool {
  @micros_of(@frame_of(time)) == time.micros()
}

pub spec fn Video.end_time(self) -> Duration {
  opaque

  claim result.micros() == @rate.micros_of(@rate.frame_near(@length))
  claim @rate.is_frame_start(result) and 0s <= result <= longest_time + 1s

  @rate.time_of(@rate.frame_near(@length))
}

// Whether one of the video's frames begins at `time`.
pub spec fn Video.has_frame_at(self, time: Duration) -> Bool {
  @rate.is_frame_start(time) and 0s <= time < @end_time()
}

pub spec fn Video.cut_times(self, cuts: [Duration]) -> [Duration] {
  cuts.map(cut => @rate.time_of(@rate.frame_near(cut))).filter(cut => 0s <= cut < @end_time())
}

pub spec fn Video.gap_time(self, kept: Duration, next: Duration) -> Duration {
  opaque

  claim if @has_frame_at(kept) and @has_frame_at(next) and kept < next {
    @rate.is_frame_start(result) and kept + 1ms <= result <= next
  }

  @rate.time_of(max(@rate.frame_of(next) - @gap, @rate.frame_of(kept) + 1))
}

pub spec fn Video.is_within_gap(self, end: Duration, next: Duration) -> Bool {
  @rate.frame_of(next) - @rate.frame_of(end) < @gap
}

// No two frames begin in the same millisecond, and none lasts over a second.
pub proof fn frames_are_in_order(rate: Rate, earlier: Int, later: Int) {
  about rate.micros_of(earlier), rate.micros_of(later)
  claim if earlier < later { rate.micros_of(earlier) + 1_000 <= rate.micros_of(later) }
  claim if later == earlier + 1 { rate.micros_of(later) <= rate.micros_of(earlier) + 1_000_000 }
}

// The later the next caption comes up, the later the gap begins.
pub proof fn gaps_are_in_order(video: Video, kept: Duration, sooner: Duration, later: Duration) {
  about video.gap_time(kept, sooner), video.gap_time(kept, later)
  claim if sooner <= later { video.gap_time(kept, sooner) <= video.gap_time(kept, later) }
}

// If there's room for the gap before one time, there's room for it before any later one.
pub proof fn gap_is_kept(
  video: Video,
  kept: Duration,
  sooner: Duration,
  later: Duration,
  end: Duration,
) {
  require video.has_frame_at(kept), video.has_frame_at(sooner), video.has_frame_at(later)
  require kept < sooner <= later, end <= video.gap_time(kept, later)
  claim if video.is_within_gap(end, later) {
    video.is_within_gap(video.gap_time(kept, sooner), sooner)
  }
}
