// Groups timed words into short on-screen captions.

pub module

part src/files

import unicode
import ./src/giving_up { loses_nothing }
import ./src/layout { Layout, begins_speech, needs_dashes }
import ./src/marks { tears_marks }
import ./src/search { Plan }
import ./src/sharing { differ_only_in_starts, share_time }
import ./src/snapping { fits_video, is_cut_for, turn_at }
import ./src/timeline {
  Timeline, cuts_in, have_same_times, is_free_to_go, is_over_speed, is_right_end, is_within_gap,
  give_way_time_after, spans_its_words,
}
import ./src/transcript
import ./src/video as videos

pub type Word = transcript.Word
pub type Limits = transcript.Limits
pub type Positive = transcript.Positive
pub type Interval = transcript.Interval
pub type Rate = videos.Rate
pub type Video = videos.Video
pub type Problem = transcript.Problem

pub data Line {
  speaker: Text,
  words: List<Word>,
  // Its text begins with "- ", to show a change of speaker.
  has_dash: Bool = false,
}

// Joins the line's words, after any dash. Pass "" for a language that's written without spaces.
pub fn Line.text(self, space: Str = " ") -> Text {
  claim if @has_dash { result.starts_with("- ") }

  said = @words.map(word => word.text).join(space)
  if @has_dash { "- {said}" } else { said }
}

// A caption that comes up any later than this after its first word starts is flagged.
const longest_delay = 1s

// It's on screen from `start` until just before `end`.
pub data Caption {
  start: Duration,
  end: Duration,
  lines: List<Line>,
  // It's over the reading speed. Its words are all there, so an editor may want to shorten them.
  is_too_fast: Bool,
  // It's up for less than `min_duration`, whether or not it's too fast.
  is_too_brief: Bool,
  // One of its words is wider than a line. That word is whole, on a line of its own.
  is_too_wide: Bool,
  // The next caption comes up less than the video's `gap` after this one leaves.
  is_too_close: Bool = false,
  // It comes up more than a second after its first word starts, or that word's share begins.
  is_too_late: Bool = false,
}

// Joins the caption's lines with line feeds.
pub fn Caption.text(self, space: Str = " ") -> Text {
  @lines.map(line => line.text(space)).join("\n")
}

// Breaks a transcript into timed captions. The words have to be in order of their start times.
// Those that start together share out their time, and the limits go by where each share begins.
// `cuts` are the moments when the picture cuts, in any order. With a `video`, the captions start
// and end on its frames.
pub fn break_words(
  words: [Word],
  cuts: [Duration] = [],
  limits: Limits = Limits {},
  video: Video? = none,
) -> List<Caption> fails Problem {
  claim never panics
  claim terminates
  claim succeeds == (transcript.is_transcript(words) and fits_video(share_time(words), video))

  // Every word appears exactly once, in order and unchanged.
  claim if succeeds { result.flat_map(caption => words_in(caption)) == words }

  // No caption has too many lines, and two speakers never share one.
  claim if succeeds {
    every caption in result { has_good_lines(caption, limits) }
  }

  // No caption has more than 200 words, whatever the limits.
  claim if succeeds {
    every caption in result { words_in(caption).size <= 200 }
  }

  // With dashes on, a caption with several speakers has one on its first line, and on each line
  // whose speaker differs from that of the line above. No other line has one.
  claim if succeeds {
    every caption in result { has_right_dashes(caption.lines, limits) }
  }

  // A viewer never takes two people for one, or one for two.
  claim if succeeds and limits.has_dashes {
    every caption in result { shows_who_speaks(caption) }
  }

  // Nothing runs over the edge unflagged, even with its dash.
  claim if succeeds {
    every caption in result { caption.is_too_wide or stays_in_width(caption, limits) }
  }

  // A caption's words all start within `max_span` of its first. Here and below, a word starts where
  // its share of the time begins, and `share_time` has the claims that say where that is.
  claim if succeeds {
    every at, caption in result {
      fits_span(caption, share_time(words), word_count(result[..at]), limits)
    }
  }

  // No break parts a word from the marks that are set apart from it, if they'd fit on one line.
  claim if succeeds {
    every at, caption in result {
      keeps_marks(caption, share_time(words), word_count(result[..at]), limits)
    }
  }

  // Captions never overlap.
  claim if succeeds { are_apart(result) }

  // With a video, each starts and ends on a frame within it, and lasts at least one.
  claim if succeeds and video is some(the_video) {
    every caption in result { is_on_frames(caption, the_video) }
  }

  // They're at least `gap` frames apart, except exactly those that are flagged as too close.
  claim if succeeds {
    every at, caption in result {
      caption.is_too_close == is_within_gap(caption.end, result.get(at + 1)?.start, video)
    }
  }

  // Each comes up with its first word or on a cut close to it, and is up while its words are said.
  claim if succeeds {
    every at, caption in result {
      first = word_count(result[..at])
      comes_up_on_time(caption, share_time(words), first, cuts_in(cuts, video), limits, video)
        and shows_each_word(caption, share_time(words), first, video)
    }
  }

  // It's flagged as too late exactly when it comes up more than a second after its first word
  // starts. So with no flag, a viewer never waits longer than that for any of its words.
  claim if succeeds {
    every at, caption in result {
      flags_lateness(caption, share_time(words), word_count(result[..at]))
    }
  }

  // Each stays until its words have ended or it has to give way, and is flagged exactly when it's
  // too fast or too brief.
  claim if succeeds {
    every at, caption in result {
      next_start = result.get(at + 1)?.start
      is_well_timed(caption, share_time(words), word_count(result[..at]), next_start, limits, video)
    }
  }

  // Each leaves as soon as it has been said and read, and has lingered or reached a cut. With a
  // video it stays to the end of a frame, or to a deadline that's less than `hold` after that.
  claim if succeeds {
    every at, caption in result {
      (first, next_start) = (word_count(result[..at]), result.get(at + 1)?.start)
      leaves_on_time(
        caption,
        share_time(words),
        first,
        next_start,
        cuts_in(cuts, video),
        limits,
        video,
      )
    }
  }

  // A cut never takes time from a caption that's short of it, or too close.
  claim if succeeds {
    every at, caption in result {
      next_start = result.get(at + 1)?.start
      has_its_time(caption, share_time(words), word_count(result[..at]), next_start, limits, video)
    }
  }

  transcript.check_words(words)

  timed = share_time(words)
  if video is some(the_video) { snapping.check_turns(timed, the_video) }

  timeline = Timeline(timed, cuts, limits, video)
  plans = search.cheapest_captions(timeline)

  var captions = List<Caption>()
  for n, plan in plans {
    invariant captions.size == n
    invariant captions.flat_map(caption => words_in(caption))
      == words[..if n == 0 { 0 } else { plans[n - 1].stop() }]

    invariant every at, caption in captions {
      first = plans[at].first()
      next_start = timeline.next_comes_up_at(plans[at].stop(), plans[at].given_up)
      caption.start == timeline.comes_up_at(first, plans[at].given_up)
        and caption.is_too_close == is_within_gap(caption.end, next_start, video)
        and is_well_timed(caption, timed, first, next_start, limits, video)
        and leaves_on_time(caption, timed, first, next_start, cuts_in(cuts, video), limits, video)
        and has_its_time(caption, timed, first, next_start, limits, video)
    }

    invariant every at, caption in captions {
      first = plans[at].first()
      word_count(captions[..at]) == first
        and fits_span(caption, timed, first, limits)
        and comes_up_on_time(caption, timed, first, cuts_in(cuts, video), limits, video)
        and shows_each_word(caption, timed, first, video)
        and flags_lateness(caption, timed, first)
        and keeps_marks(caption, timed, first, limits)
    }

    // The captions so far are apart.
    invariant are_apart(captions)

    // They have all left by the time that this one comes up.
    invariant if n < plans.size {
      every caption in captions {
        caption.end <= timeline.comes_up_at(plans[n].first(), plans[n].given_up)
      }
    }

    made = caption_of(plan, timeline, words)
    proof leaves_by_same_cuts(made, plan, timeline, cuts_in(cuts, video))
    prove word_count(captions) == plan.first()
    captions.push(made)
  }

  captions
}

// The caption gets `words` as they were given, since the timeline's may start later.
fn caption_of(plan: Plan, timeline: Timeline, words: [Word]) -> Caption {
  proved require search.is_plan(plan, timeline)
  proved require differ_only_in_starts(timeline.words, words)
  claim words_in(result) == words[plan.first()..plan.stop()]
  claim has_good_lines(result, timeline.limits)
  claim has_right_dashes(result.lines, timeline.limits)
  claim if timeline.limits.has_dashes { shows_who_speaks(result) }
  claim result.is_too_wide or stays_in_width(result, timeline.limits)
  claim fits_span(result, timeline.words, plan.first(), timeline.limits)
  claim words_in(result).size <= 200
  claim keeps_marks(result, timeline.words, plan.first(), timeline.limits)
  claim result.start == timeline.comes_up_at(plan.first(), plan.given_up)
  spec timed = timeline.words
  spec next_start = timeline.next_comes_up_at(plan.stop(), plan.given_up)
  spec video = timeline.video
  claim if video is some(the_video) { is_on_frames(result, the_video) }
  claim result.is_too_close == is_within_gap(result.end, next_start, video)
  claim is_well_timed(result, timed, plan.first(), next_start, timeline.limits, video)
  claim leaves_on_time(
    result,
    timed,
    plan.first(),
    next_start,
    timeline.cuts,
    timeline.limits,
    video,
  )
  claim comes_up_on_time(result, timed, plan.first(), timeline.cuts, timeline.limits, video)
  claim shows_each_word(result, timed, plan.first(), video)
  claim flags_lateness(result, timed, plan.first())
  claim has_its_time(result, timed, plan.first(), next_start, timeline.limits, video)

  limits = timeline.limits
  layout = plan.layout
  bounds = layout.bounds
  var lines = List<Line>()
  for n in 1..bounds.size {
    invariant every line in lines { is_good_line(line, limits) }
    invariant lines.size == n - 1
    invariant every at in 0..n {
      lines[..at].flat_map(line => line.words).size == bounds[at] - bounds[0]
    }

    invariant every at, line in lines {
      line.words == words[bounds[at]..bounds[at + 1]]
        and line.has_dash == (layout.has_dashes and begins_speech(words, bounds[0], bounds[at]))
    }

    proof reads_alike(timeline.words, words, bounds[n - 1], bounds[n])
    lines.push(Line {
      speaker: words[bounds[n - 1]].speaker,
      words: words[bounds[n - 1]..bounds[n]],
      has_dash: layout.has_dash_at(bounds[n - 1], words),
    })
  }

  proof marks_each_speaker(lines, layout, words, limits)
  proof reads_alike(timeline.words, words, plan.first(), plan.stop())
  timing = timeline.timing(plan.first(), plan.stop(), plan.given_up)

  proof spans_its_words(timeline, plan.first(), plan.stop(), plan.given_up, timing.end)

  // A caption that's short of time stays until it has to give way, so `leaves_room` applies to it.
  proof loses_nothing(timeline, plan.first(), plan.stop(), plan.given_up, timing.end)

  spec said = words[plan.first()..plan.stop()]
  spec gone_by = timeline.give_way_time(timing.start, plan.stop(), next_start)
  proof leaves_alike(
    timed[plan.first()..plan.stop()],
    said,
    timing.start,
    timing.end,
    gone_by,
    timeline.cuts,
    limits,
    video,
  )
  prove lines.flat_map(line => line.words) == said

  // A line of one word is as wide as that word, so it's flagged if it's too wide.
  prove every at, line in lines {
    if line.words.size == 1 {
      line.words.sum(word => word.width) == words[bounds[at]].width
        and plan.first() <= bounds[at] < plan.stop()
    }
  }

  prove timeline.turns[plan.stop() - 1] == turn_at(timed, plan.stop() - 1, video)

  Caption {
    start: timing.start,
    end: timing.end,
    lines,
    is_too_fast: timing.is_too_fast(),
    is_too_brief: timing.duration() < limits.min_duration,
    is_too_wide: words[plan.first()..plan.stop()].any(word => word.width > limits.line_width),
    is_too_close: timeline.is_too_close(
      timing.end,
      timeline.next_comes_up_at(plan.stop(), plan.given_up),
    ),
    is_too_late: timing.start - timeline.words[plan.first()].start > longest_delay,
  }
}

// A layout's dashes go by its words' speakers, which comes to the same as going by its lines'.
proof fn marks_each_speaker(lines: [Line], layout: Layout, words: [Word], limits: Limits) {
  spec bounds = layout.bounds

  require lines.size >= 1, bounds.size == lines.size + 1
  require every at, line in lines {
    0 <= bounds[at] < bounds[at + 1] <= words.size
      and (every n in bounds[at]..bounds[at + 1] { words[n].speaker == line.speaker })
      and line.has_dash == (layout.has_dashes and begins_speech(words, bounds[0], bounds[at]))
  }

  require layout.has_dashes == needs_dashes(words, bounds[0], bounds[lines.size], limits)

  claim has_right_dashes(lines, limits)

  has_one_speaker(lines, bounds, words)
}

// The lines all have one speaker exactly when their words do.
proof fn has_one_speaker(lines: [Line], bounds: [Size], words: [Word]) {
  require lines.size >= 1, bounds.size == lines.size + 1
  require every at, line in lines {
    0 <= bounds[at] < bounds[at + 1] <= words.size
      and every n in bounds[at]..bounds[at + 1] { words[n].speaker == line.speaker }
  }

  claim every at in 1..bounds.size { bounds[0] < bounds[at] <= bounds[lines.size] }
  claim (every line in lines { line.speaker == lines[0].speaker })
    == every n in bounds[0]..bounds[lines.size] { words[n].speaker == words[bounds[0]].speaker }

  if lines.size > 1 {
    has_one_speaker(lines[..lines.size - 1], bounds[..lines.size], words)
  }
}

// Sharing time changes neither how wide some words are, nor how much there is to read.
proof fn reads_alike(timed: [Word], words: [Word], first: Int, stop: Int) {
  require differ_only_in_starts(timed, words), 0 <= first <= stop <= words.size
  claim timed[first..stop].sum(word => word.width) == words[first..stop].sum(word => word.width)
  claim timed[first..stop].sum(word => unicode.grapheme_count(word.text))
    == words[first..stop].sum(word => unicode.grapheme_count(word.text))
}

// Nor does it change when they may leave.
proof fn leaves_alike(
  timed: [Word],
  words: [Word],
  start: Duration,
  end: Duration,
  gone_by: Duration?,
  cuts: [Duration],
  limits: Limits,
  video: Video?,
) {
  require differ_only_in_starts(timed, words),
    is_right_end(timed, start, end, gone_by, cuts, limits, video)
  claim is_right_end(words, start, end, gone_by, cuts, limits, video)

  prove every time: Duration {
    is_free_to_go(timed, start, time, limits) == is_free_to_go(words, start, time, limits)
  }
}

// The timeline's cuts are sorted, which makes no difference to when a caption leaves.
proof fn leaves_by_same_cuts(caption: Caption, plan: Plan, timeline: Timeline, cuts: [Duration]) {
  require plan.layout.bounds.size >= 1, have_same_times(timeline.cuts, cuts)

  spec first = plan.first()
  spec next = timeline.next_comes_up_at(plan.stop(), plan.given_up)

  require leaves_on_time(
    caption, timeline.words, first, next, timeline.cuts, timeline.limits, timeline.video,
  )

  claim leaves_on_time(caption, timeline.words, first, next, cuts, timeline.limits, timeline.video)
}

// The claims above are written in these terms.

pub spec fn words_in(caption: Caption) -> [Word] { caption.lines.flat_map(line => line.words) }

pub spec fn word_count(captions: [Caption]) -> Int {
  captions.flat_map(caption => words_in(caption)).size
}

pub spec fn has_good_lines(caption: Caption, limits: Limits) -> Bool {
  1 <= caption.lines.size <= limits.max_lines
    and caption.is_too_wide == words_in(caption).any(word => word.width > limits.line_width)
    and every line in caption.lines { is_good_line(line, limits) }
}

pub spec fn is_good_line(line: Line, limits: Limits) -> Bool {
  width = line.words.sum(word => word.width) + (line.words.size - 1) * limits.space_width
  line.words.size >= 1
    and (line.words.size == 1 or width <= limits.line_width)
    and (if line.has_dash and width <= limits.line_width {
      width + limits.dash_width <= limits.line_width
    })
    and every word in line.words { word.speaker == line.speaker }
}

pub spec fn has_right_dashes(lines: [Line], limits: Limits) -> Bool {
  is_shared = any line in lines { line.speaker != lines[0].speaker }
  every at, line in lines {
    line.has_dash
      == (limits.has_dashes and is_shared and (at == 0 or line.speaker != lines[at - 1].speaker))
  }
}

// A line with no dash goes on in the voice of the line above, and a dash means that someone else
// speaks in the caption too.
pub spec fn shows_who_speaks(caption: Caption) -> Bool {
  every at, line in caption.lines {
    if line.has_dash {
      any other in caption.lines { other.speaker != line.speaker }
    } else {
      at == 0 or every word in line.words { word.speaker == caption.lines[at - 1].speaker }
    }
  }
}

pub spec fn stays_in_width(caption: Caption, limits: Limits) -> Bool {
  every line in caption.lines {
    dash = if line.has_dash { limits.dash_width } else { 0 }
    dash + line.words.sum(word => word.width) + (line.words.size - 1) * limits.space_width
      <= limits.line_width
  }
}

// Here and below, the caption begins with words[first].
pub spec fn fits_span(caption: Caption, words: [Word], first: Int, limits: Limits) -> Bool {
  stop = first + words_in(caption).size
  0 <= first
    and stop <= words.size
    and every at in first..stop { words[at].start - words[first].start <= limits.max_span }
}

pub spec fn keeps_marks(caption: Caption, words: [Word], first: Int, limits: Limits) -> Bool {
  every n in 1..=caption.lines.size {
    not tears_marks(words, first + caption.lines[..n].flat_map(line => line.words).size, limits)
  }
}

pub spec fn are_apart(captions: [Caption]) -> Bool {
  every later in 0..captions.size {
    every earlier in 0..later { captions[earlier].end <= captions[later].start }
  }
}

pub spec fn is_on_frames(caption: Caption, video: Video) -> Bool {
  video.rate.is_frame_start(caption.start)
    and video.rate.is_frame_start(caption.end)
    and 0s <= caption.start < caption.end <= video.end_time()
}

pub spec fn comes_up_on_time(
  caption: Caption,
  words: [Word],
  first: Int,
  cuts: [Duration],
  limits: Limits,
  video: Video?,
) -> Bool {
  0 <= first < words.size
    and (caption.start == turn_at(words, first, video)
      or (cuts.has(caption.start) and is_cut_for(words[first], caption.start, limits.snap)))
}

pub spec fn flags_lateness(caption: Caption, words: [Word], first: Int) -> Bool {
  stop = first + words_in(caption).size
  0 <= first < stop <= words.size
    and caption.is_too_late == (caption.start - words[first].start > 1s)
    and (caption.is_too_late or every at in first..stop { caption.start <= words[at].start + 1s })
}

// Each word is on screen for some of the time that it's said. One that's over by its turn, as a
// word that takes no time is, may have no such moment, but its caption is up by then.
pub spec fn shows_each_word(caption: Caption, words: [Word], first: Int, video: Video?) -> Bool {
  stop = first + words_in(caption).size
  0 <= first and stop <= words.size and every at in first..stop {
    if turn_at(words, at, video) < words[at].end {
      caption.start < words[at].end and words[at].start < caption.end
    } else {
      caption.start <= turn_at(words, at, video) and words[at].start <= caption.end
    }
  }
}

// A caption that's too fast, too brief or too close doesn't wait for a cut, and the next one
// doesn't come up early for one. With no video, it has all the time from its first word to the next
// one's.
pub spec fn has_its_time(
  caption: Caption,
  words: [Word],
  first: Int,
  next_start: Duration?,
  limits: Limits,
  video: Video?,
) -> Bool {
  stop = first + words_in(caption).size
  if caption.is_too_fast
      or caption.end - caption.start < limits.min_duration
      or caption.is_too_close {
    0 <= first < stop <= words.size
      and caption.start <= turn_at(words, first, video)
      and (stop == words.size or (next_start is some(next) and next >= turn_at(words, stop, video)))
      and if video is none {
        stop < words.size and caption.end >= turn_at(words, stop, video)
      }
  }
}

// When a caption has to give way: to the next one, or with a video, to the gap or the video's end.
// The gap leaves it its first frame, and the frame of its last word's turn.
pub spec fn gives_way_at(
  caption: Caption,
  words: [Word],
  first: Int,
  next_start: Duration?,
  video: Video?,
) -> Duration? {
  require 0 <= first < first + words_in(caption).size <= words.size

  last_turn = turn_at(words, first + words_in(caption).size - 1, video)
  give_way_time_after(max(caption.start, last_turn), next_start, video)
}

pub spec fn is_well_timed(
  caption: Caption,
  words: [Word],
  first: Int,
  next_start: Duration?,
  limits: Limits,
  video: Video?,
) -> Bool {
  said = words_in(caption)
  0 <= first < first + said.size <= words.size and {
    gone_by = gives_way_at(caption, words, first, next_start, video)
    gives_way = caption.end == gone_by
    caption.start + 1ms <= caption.end
      and (if next_start is some(next) { caption.end <= next })
      and (if gone_by is some(time) { caption.end <= time })
      and (gives_way or every word in said { word.end <= caption.end })
      and caption.is_too_fast == is_over_speed(said, caption.end - caption.start, limits)
      and caption.is_too_brief == (caption.end - caption.start < limits.min_duration)
      and if caption.is_too_fast or caption.is_too_brief { gives_way }
  }
}

pub spec fn leaves_on_time(
  caption: Caption,
  words: [Word],
  first: Int,
  next_start: Duration?,
  cuts: [Duration],
  limits: Limits,
  video: Video?,
) -> Bool {
  said = words_in(caption)
  0 <= first < first + said.size <= words.size and {
    gone_by = gives_way_at(caption, words, first, next_start, video)
    is_right_end(said, caption.start, caption.end, gone_by, cuts, limits, video)
  }
}
