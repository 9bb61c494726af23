// Decides when a run of words would be on screen as one caption, and whether it can be read there.

part timeline_proofs

import unicode
import ./snapping {
  all_cues, all_turns, are_cues, fits_video, is_cut_for, starts_by_its_turn, tick, turn_at,
}
import ./transcript { Interval, Limits, Word, is_transcript, longest_text, longest_time, text_size }
import ./video { Video }

pub type Timeline {
  pub readonly words: [Word],
  pub readonly limits: Limits,
  pub readonly video: Video?,
  // For each word, when a caption that begins with it comes up, unless it gives up its cut. Each is
  // later than the one before, even if words start together, so captions can't overlap wherever the
  // breaks fall.
  pub readonly cues: List<Duration>,
  pub readonly turns: List<Duration>,  // These are the cues as they'd be with no cuts.
  pub readonly cuts: List<Duration>,   // These are in order, with no repeats, and on any frames.
  word_characters: List<Size>,
}
  claim is_transcript(@words)
  claim @cues.size == @words.size and are_cues(@cues, @words, @cuts, @limits.snap, @video)
  claim @turns.size == @words.size
    and every at, turn in @turns { turn == turn_at(@words, at, @video) }
  claim @cuts.is_sorted()
  claim fits_video(@words, @video)
  claim are_frames(@cuts, @video) and are_frames(@turns, @video) and are_frames(@cues, @video)
  claim @word_characters.size == @words.size
    and every at, word in @words { @word_characters[at] == unicode.grapheme_count(word.text) }

// The reading time is rounded up, so a caption is over the reading speed exactly when it's shown
// for less.
pub data Timing {
  start: Duration,
  end: Duration,
  characters: Int,
  reading_time: Interval,
  cuts_crossed: Int,
}

// Whether a caption, and the one after it, give up their cuts and come up on their turns instead.
// giving_up.stet says when they do.
pub data GivenUp { own: Bool = false, next: Bool = false }

pub fn Timing.duration(self) -> Duration { @end - @start }
pub fn Timing.is_too_fast(self) -> Bool { @duration() < @reading_time }

pub spec fn Timing.is_valid(self) -> Bool {
  @start < @end and 0 <= @characters <= longest_text and 0 <= @cuts_crossed <= Size.max_items()
}

pub fn Timeline.new(
  words: [Word],
  cuts: [Duration],
  limits: Limits,
  video: Video? = none,
) -> Timeline {
  proved require is_transcript(words) and fits_video(words, video)
  claim result.words == words and result.limits == limits and result.video == video
  claim have_same_times(result.cuts, cuts_in(cuts, video))

  var sorted_cuts = if video is some(the_video) {
    the_video.frame_cuts(cuts).sorted()
  } else {
    cuts.sorted()
  }

  sorted_cuts.dedup()

  Timeline {
    words,
    limits,
    video,
    cues: all_cues(words, sorted_cuts, limits.snap, video),
    turns: all_turns(words, video),
    cuts: sorted_cuts,
    word_characters: words.map(word => Size(unicode.grapheme_count(word.text))),
  }
}

// Times a caption of the words from `first` up to `stop`. The other breaks only matter through
// `given_up`.
pub fn Timeline.timing(self, first: Size, stop: Size, given_up: GivenUp = GivenUp {}) -> Timing {
  require first < stop <= @cues.size
  spec next_start = @next_comes_up_at(stop, given_up)
  spec gone_by = @give_way_time(@comes_up_at(first, given_up), stop, next_start)
  claim result.is_valid()
  claim result.start == @comes_up_at(first, given_up) and result.start + tick <= result.end
  claim if next_start is some(next) { result.end <= next }
  claim if gone_by is some(time) { result.end <= time and @turns[stop - 1] < time }
  claim result.end == gone_by or every word in @words[first..stop] { word.end <= result.end }
  claim if result.is_too_fast() or result.duration() < @limits.min_duration {
    result.end == gone_by
  }

  claim result.is_too_fast() == is_over_speed(@words[first..stop], result.duration(), @limits)
  claim if @video is some(video) {
    video.rate.is_frame_start(result.end) and result.end <= video.end_time()
  }

  claim is_right_end(@words[first..stop], result.start, result.end, gone_by, @cuts, @limits, @video)

  start = @comes_up_at(first, given_up)
  speech_end = latest_end(@words[first..stop])
  characters = @characters(first, stop)
  reading_time = time_to_read(characters, @limits)
  read_by = start + max(reading_time, max(@limits.min_duration, tick))

  // This ties the rounded reading time to the reading speed that the claims use.
  prove every time: Duration {
    is_done(@words[first..stop], start, time, @limits) == (time >= max(read_by, speech_end))
  }

  lingered = max(read_by, speech_end + @limits.linger)
  prove every time: Duration {
    is_free_to_go(@words[first..stop], start, time, @limits) == (time >= lingered)
  }

  // A cut ends the lingering, but not the speech or the time that it takes to read.
  gives_way = @gives_way_at(start, stop, @next_comes_up_at(stop, given_up))
  proof gives_way_late_enough(self, first, stop, given_up)
  next_cut = @cuts.get(@cuts_before(max(read_by, speech_end)))
  prove is_first_cut(next_cut, max(read_by, speech_end), @cuts)
  end = leaves_at(lingered, gives_way, next_cut, @video)
  proof leaves_rightly(
    @words[first..stop],
    start,
    max(read_by, speech_end),
    lingered,
    end,
    gives_way,
    next_cut,
    @cuts,
    @limits,
    @video,
  )

  cuts_crossed = @cuts_before(end) - @cuts.partition_point(cut => cut <= start)
  Timing { start, end, characters, reading_time, cuts_crossed }
}

// When the caption that begins with words[first] comes up.
pub fn Timeline.comes_up_at(self, first: Size, given_up: GivenUp) -> Duration {
  require first < @cues.size

  if given_up.own { @turns[first] } else { @cues[first] }
}

// When the one after it comes up, which begins with words[stop]. It's none after the last caption.
pub fn Timeline.next_comes_up_at(self, stop: Size, given_up: GivenUp) -> Duration? {
  if given_up.next { @turns.get(stop) } else { @cues.get(stop) }
}

// How long a caption has to be up, to be neither too fast nor too brief.
pub fn Timeline.time_needed(self, first: Size, stop: Size) -> Duration {
  require first < stop <= @cues.size

  max(time_to_read(@characters(first, stop), @limits), @limits.min_duration)
}

// When a caption leaves, if it has been said and read and has lingered by `lingered`.
fn leaves_at(lingered: Duration, gone_by: Duration?, cut: Duration?, video: Video?) -> Duration {
  proved require if video is not none { 0s <= lingered <= 8 * longest_time and gone_by is not none }
  claim is_leaving_time(result, lingered, sooner(gone_by, cut), video)

  deadline = sooner(gone_by, cut) else return lingered
  if deadline <= lingered { return deadline }

  the_video = video else return lingered
  end = the_video.rate.round_up(lingered)
  if deadline - end < the_video.hold { deadline } else { end }
}

fn sooner(a: Duration?, b: Duration?) -> Duration? {
  if a is some(one) and b is some(other) { min(one, other) } else { a else b }
}

// When a caption that came up at `start` has to be gone, done or not, if the next comes at `next`.
pub fn Timeline.gives_way_at(self, start: Duration, stop: Size, next: Duration?) -> Duration? {
  require 0 < stop <= @cues.size
  claim result == @give_way_time(start, stop, next)

  video = @video else return next
  next_start = next else return video.end()
  video.gap_start(max(start, @turns[stop - 1]), next_start)
}

// Whether a caption that leaves at `end` is within the gap before the next one.
pub fn Timeline.is_too_close(self, end: Duration, next_start: Duration?) -> Bool {
  @video is some(video) and next_start is some(next) and video.is_too_close(end, next)
}

pub spec fn Timeline.give_way_time(self, start: Duration, stop: Int, next: Duration?) -> Duration? {
  require 0 < stop <= @cues.size

  give_way_time_after(max(start, @turns[stop - 1]), next, @video)
}

fn time_to_read(characters: Int, limits: Limits) -> Duration {
  1us * (characters * 1_000_000).ceil_div(limits.characters_per_second)
}

// Words may overlap, so the last one isn't always the last to end.
fn latest_end(said: [Word]) -> Duration {
  require said.size >= 1
  claim every word in said { word.end <= result }
  claim any word in said { word.end == result }

  var latest = said[0].end
  for word in said { latest = max(latest, word.end) }
  latest
}

fn Timeline.cuts_before(self, time: Duration) -> Size {
  claim result <= @cuts.size and every at, cut in @cuts { (at < result) == (cut < time) }

  @cuts.partition_point(cut => cut < time)
}

fn Timeline.characters(self, first: Size, stop: Size) -> Int {
  require first < stop <= @cues.size
  claim result == characters_in(@words[first..stop], @limits)
  claim 0 <= result <= longest_text

  // The sum fits because the whole transcript has a limit.
  spec said = @words[first..stop]
  prove text_size(said) <= text_size(@words)
  proof text_bounds_characters(said)
  prove @word_characters[first..stop].sum() == said.sum(word => unicode.grapheme_count(word.text))

  spaces = if @limits.space_width > 0 { stop - first - 1 } else { 0 }
  @word_characters[first..stop].sum() + spaces
}

proof fn text_bounds_characters(said: [Word]) {
  claim said.sum(word => unicode.grapheme_count(word.text)) + said.size <= text_size(said)
}

// The latest that a caption may stay. The gap leaves it the frame that begins at `kept`.
pub spec fn give_way_time_after(kept: Duration, next_start: Duration?, video: Video?) -> Duration? {
  the_video = video else return next_start
  if next_start is some(next) { the_video.gap_time(kept, next) } else { the_video.end_time() }
}

pub spec fn is_within_gap(end: Duration, next_start: Duration?, video: Video?) -> Bool {
  video is some(the_video) and next_start is some(next) and the_video.is_within_gap(end, next)
}

// The cuts that count.
pub spec fn cuts_in(cuts: [Duration], video: Video?) -> [Duration] {
  if video is some(the_video) { the_video.cut_times(cuts) } else { cuts }
}

spec fn are_frames(times: [Duration], video: Video?) -> Bool {
  if video is some(the_video) {
    every time in times { the_video.has_frame_at(time) }
  }
}

// Whether `end` is the right time for a caption of these words to leave. It has to give way at
// `gone_by`, if there is such a time.
pub spec fn is_right_end(
  said: [Word],
  start: Duration,
  end: Duration,
  gone_by: Duration?,
  cuts: [Duration],
  limits: Limits,
  video: Video?,
) -> Bool {
  opaque

  if video is some(the_video) {
    gone_by is some(time)
      and is_right_end_with_video(said, start, end, time, cuts, limits, the_video)
  } else {
    is_right_end_without_video(said, start, end, gone_by, cuts, limits)
  }
}

// With no video, a caption leaves as soon as it's done and has lingered, or reached a cut.
pub spec fn is_right_end_without_video(
  said: [Word],
  start: Duration,
  end: Duration,
  gone_by: Duration?,
  cuts: [Duration],
  limits: Limits,
) -> Bool {
  has_lingered = every word in said { word.end + limits.linger <= end }
  is_too_early =
    end != gone_by and not (is_done(said, start, end, limits) and (has_lingered or cuts.has(end)))

  stays_past_cut = any cut in cuts { cut < end and is_done(said, start, cut, limits) }
  stays_too_long = is_done(said, start, end - 1us, limits)
    and every word in said { word.end + limits.linger < end }

  not is_too_early and not stays_past_cut and not stays_too_long
}

// With a video, a caption leaves on its deadline, or on the first frame by which it has lingered,
// if that's at least `hold` before any deadline.
pub spec fn is_right_end_with_video(
  said: [Word],
  start: Duration,
  end: Duration,
  gone_by: Duration,
  cuts: [Duration],
  limits: Limits,
  video: Video,
) -> Bool {
  is_deadline = end == gone_by or (cuts.has(end) and is_done(said, start, end, limits))
  has_deadline_soon = gone_by - end < video.hold
    or any cut in cuts { end <= cut < end + video.hold }
  is_too_early =
    not is_deadline and (has_deadline_soon or not is_free_to_go(said, start, end, limits))

  stays_past_cut = any cut in cuts { cut < end and is_done(said, start, cut, limits) }
  stays_too_long = any time: Duration {
    video.rate.is_frame_start(time)
      and time < end
      and is_free_to_go(said, start, time, limits)
      and not (is_deadline and end - time < video.hold)
  }

  not is_too_early and not stays_past_cut and not stays_too_long
}

// Whether a caption that came up at `start` is done by `time`, and has lingered too.
pub spec fn is_free_to_go(said: [Word], start: Duration, time: Duration, limits: Limits) -> Bool {
  is_done(said, start, time, limits) and every word in said { word.end + limits.linger <= time }
}

// Whether a caption that came up at `start` has been said and read by `time`.
pub spec fn is_done(said: [Word], start: Duration, time: Duration, limits: Limits) -> Bool {
  time - start >= max(limits.min_duration, 1ms)
    and (every word in said { word.end <= time })
    and not is_over_speed(said, time - start, limits)
}

pub spec fn have_same_times(a: [Duration], b: [Duration]) -> Bool {
  (every time in a { b.has(time) }) and every time in b { a.has(time) }
}

pub spec fn characters_in(said: [Word], limits: Limits) -> Int {
  said.sum(word => unicode.grapheme_count(word.text))
    + if limits.space_width > 0 { said.size - 1 } else { 0 }
}

pub spec fn is_over_speed(said: [Word], duration: Duration, limits: Limits) -> Bool {
  characters_in(said, limits) * 1_000_000 > limits.characters_per_second * duration.micros()
}
