// Decides which cuts are given up. A caption comes up on a nearby cut, unless that takes time which
// it or the caption before it needs.
//
// Each cut is decided by the caption that it would shorten. If it's after a word's turn, that's the
// caption that begins with the word. If it's before the turn, it's the caption before. So it
// depends on the breaks, and the search asks about each caption that it weighs.

import ./timeline { GivenUp, Timeline, is_over_speed, is_within_gap }
import ./video { gap_is_kept }

// Whether a caption of the words from `first` up to `stop` agrees with `given_up`, on the cuts that
// are its to decide.
pub fn agrees_with(timeline: Timeline, first: Size, stop: Size, given_up: GivenUp) -> Bool {
  require first < stop <= timeline.cues.size
  claim if result { leaves_room(timeline, first, stop, given_up) }

  start = timeline.comes_up_at(first, given_up)
  caption_before_decides = first > 0 and timeline.cues[first] < timeline.turns[first]
  caption_after_decides = stop < timeline.cues.size and timeline.cues[stop] > timeline.turns[stop]
  (caption_before_decides or given_up.own == gives_up_own_cut(timeline, first, stop))
    and (caption_after_decides or given_up.next == gives_up_next_cut(timeline, first, stop, start))
}

// Whether the caption would wait for a cut, and needs that time. It keeps the cut if it's too close
// only because the next caption comes up early, since it's then the next one that has to move.
pub fn gives_up_own_cut(timeline: Timeline, first: Size, stop: Size) -> Bool {
  require first < stop <= timeline.cues.size

  cue = timeline.cues[first]
  cue > timeline.turns[first]
    and (is_cramped(timeline, first, stop, cue)
      or has_no_gap(timeline, cue, stop, timeline.turns.get(stop)))
}

// Whether the next caption would come up early for a cut, and this one, from `start`, needs that
// time.
pub fn gives_up_next_cut(timeline: Timeline, first: Size, stop: Size, start: Duration) -> Bool {
  require first < stop <= timeline.cues.size

  cue = timeline.cues.get(stop) else return false
  cue < timeline.turns[stop]
    and (is_cramped(timeline, first, stop, start) or has_no_gap(timeline, start, stop, cue))
}

// Whether the caption would be too fast or too brief if it came up at `start`. It doesn't count on
// the next caption waiting for a cut, since that one may need the time itself.
fn is_cramped(timeline: Timeline, first: Size, stop: Size, start: Duration) -> Bool {
  require first < stop <= timeline.cues.size

  needed = timeline.time_needed(first, stop)
  next = timeline.cues.get(stop).map(cue => min(cue, timeline.turns[stop]))
  timeline.gives_way_at(start, stop, next) is some(gone_by) and gone_by < start + needed
}

// Whether the video's gap would have to give way, if the next caption came up at `next_start`.
fn has_no_gap(timeline: Timeline, start: Duration, stop: Size, next_start: Duration?) -> Bool {
  require 0 < stop <= timeline.cues.size

  video = timeline.video else return false
  next = next_start else return false
  video.is_too_close(video.gap_start(max(start, timeline.turns[stop - 1]), next), next)
}

// Whether a caption of these words has the time that it needs, or at least loses none to a cut.
pub spec fn leaves_room(timeline: Timeline, first: Int, stop: Int, given_up: GivenUp) -> Bool {
  0 <= first < stop <= timeline.cues.size and {
    start = timeline.comes_up_at(first, given_up)
    next: Duration? = if timeline.next_comes_up_at(stop, given_up) is some(time) {
      min(time, timeline.turns[stop])
    } else {
      none
    }

    if timeline.give_way_time(start, stop, next) is some(gone_by) {
      room = gone_by - start
      has_room = room >= timeline.limits.min_duration
        and not is_over_speed(timeline.words[first..stop], room, timeline.limits)
        and not is_within_gap(gone_by, next, timeline.video)
      has_room or is_unshortened(timeline, first, stop, given_up)
    }
  }
}

// Whether the caption comes up by its turn, and the next one no sooner than its own.
spec fn is_unshortened(timeline: Timeline, first: Int, stop: Int, given_up: GivenUp) -> Bool {
  require 0 <= first < stop <= timeline.cues.size

  timeline.comes_up_at(first, given_up) <= timeline.turns[first]
    and if timeline.next_comes_up_at(stop, given_up) is some(next) { next >= timeline.turns[stop] }
}

// A caption that leaves room, and is flagged all the same, has lost no time to a cut.
pub proof fn loses_nothing(
  timeline: Timeline,
  first: Int,
  stop: Int,
  given_up: GivenUp,
  end: Duration,
) {
  require leaves_room(timeline, first, stop, given_up)

  spec start = timeline.comes_up_at(first, given_up)
  spec next_start = timeline.next_comes_up_at(stop, given_up)
  spec gone_by = timeline.give_way_time(start, stop, next_start)

  require if gone_by is some(time) { end <= time }

  claim if is_within_gap(end, next_start, timeline.video)
      or (end == gone_by
        and (end - start < timeline.limits.min_duration
          or is_over_speed(timeline.words[first..stop], end - start, timeline.limits))) {
    is_unshortened(timeline, first, stop, given_up)
  }

  if timeline.video is some(video) and next_start is some(next) {
    kept = max(start, timeline.turns[stop - 1])
    gap_is_kept(video, kept, min(next, timeline.turns[stop]), next, end)
  }
}
