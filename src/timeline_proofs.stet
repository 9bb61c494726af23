// The reasoning behind the claims on a timeline.

part of timeline

// A caption never has to give way during the tick or the frame of its start, or of its last turn.
proof fn gives_way_late_enough(timeline: Timeline, first: Int, stop: Int, given_up: GivenUp) {
  require 0 <= first < stop <= timeline.cues.size

  spec start = timeline.comes_up_at(first, given_up)
  spec next_start = timeline.next_comes_up_at(stop, given_up)
  spec gone_by = timeline.give_way_time(start, stop, next_start)
  claim if next_start is some(next) { gone_by is some(time) and time <= next }
  claim if gone_by is some(time) { start + tick <= time and timeline.turns[stop - 1] < time }

  claim if timeline.video is some(video) {
    gone_by is some(time) and video.rate.is_frame_start(time) and time <= video.end_time()
  }

  prove if next_start is some(next) { max(start, timeline.turns[stop - 1]) + tick <= next }
}

spec fn is_first_cut(first: Duration?, from: Duration, cuts: [Duration]) -> Bool {
  (if first is some(cut) { cuts.has(cut) and from <= cut })
    and every cut in cuts { cut < from or (first is some(time) and time <= cut) }
}

spec fn is_leaving_time(
  end: Duration,
  lingered: Duration,
  deadline: Duration?,
  video: Video?,
) -> Bool {
  the_video = video else return end == min(lingered, deadline else lingered)
  latest = deadline else return false
  (end == latest
      or (the_video.rate.is_frame_start(end)
        and lingered <= end < latest
        and latest - end >= the_video.hold))
    and every time: Duration {
      if the_video.rate.is_frame_start(time) and lingered <= time < end {
        end == latest and end - time < the_video.hold
      }
    }
}

proof fn leaves_rightly(
  said: [Word],
  start: Duration,
  done: Duration,
  lingered: Duration,
  end: Duration,
  gone_by: Duration?,
  cut: Duration?,
  cuts: [Duration],
  limits: Limits,
  video: Video?,
) {
  require every time: Duration { is_done(said, start, time, limits) == (time >= done) }
  require every time: Duration {
    is_free_to_go(said, start, time, limits) == (time >= lingered)
  }

  require every word in said { word.end <= longest_time }
  require -longest_time <= done <= lingered <= 32 * longest_time, is_first_cut(cut, done, cuts)
  require is_leaving_time(end, lingered, sooner(gone_by, cut), video)
  require if video is not none { gone_by is not none and 0s <= end }
  claim is_right_end(said, start, end, gone_by, cuts, limits, video)
}

// Cues stay between their neighbors' turns, so a caption spans each word's turn or its end.
pub proof fn spans_its_words(
  timeline: Timeline,
  first: Int,
  stop: Int,
  given_up: GivenUp,
  end: Duration,
) {
  require 0 <= first < stop <= timeline.cues.size
  require timeline.turns[stop - 1] < end
    or every word in timeline.words[first..stop] { word.end <= end }
  require if timeline.video is some(video) { video.rate.is_frame_start(end) }

  spec start = timeline.comes_up_at(first, given_up)
  claim start == turn_at(timeline.words, first, timeline.video)
    or (timeline.cuts.has(start) and is_cut_for(timeline.words[first], start, timeline.limits.snap))
  claim every at in first..stop {
    word = timeline.words[at]
    if turn_at(timeline.words, at, timeline.video) < word.end {
      start < word.end and word.start < end
    } else {
      start <= turn_at(timeline.words, at, timeline.video) and word.start <= end
    }
  }

  prove every at in first..stop { timeline.turns[at] < end or timeline.words[at].end <= end }

  // A turn can come before its word starts, but the frame doesn't end before then.
  prove every at in first..stop {
    if timeline.turns[at] < end { timeline.words[at].start < end }
  } by {
    // With a video, that's because `end` is on a frame too.
    starts_by_its_turn(timeline.words, at, timeline.video, end)
  }
}
