// The terms in which the claims of `break_words` are written. A caller's own claims may use them.

part of captions

pub spec fn words_in(caption: Caption) -> [Word] { caption.lines.flat_map(line => line.words) }

pub spec fn word_count(captions: [Caption]) -> Int {
  captions.flat_map(caption => words_in(caption)).size
}

pub spec fn has_good_lines(caption: Caption, limits: Limits) -> Bool {
  1 <= caption.lines.size <= limits.max_lines
    and caption.is_too_wide == words_in(caption).any(word => word.width > limits.line_width)
    and every line in caption.lines { is_good_line(line, limits) }
}

pub spec fn is_good_line(line: Line, limits: Limits) -> Bool {
  width = line.words.sum(word => word.width) + (line.words.size - 1) * limits.space_width
  line.words.size >= 1
    and (line.words.size == 1 or width <= limits.line_width)
    and (if line.has_dash and width <= limits.line_width {
      width + limits.dash_width <= limits.line_width
    })
    and every word in line.words { word.speaker == line.speaker }
}

pub spec fn has_right_dashes(lines: [Line], limits: Limits) -> Bool {
  is_shared = any line in lines { line.speaker != lines[0].speaker }
  every at, line in lines {
    line.has_dash
      == (limits.has_dashes and is_shared and (at == 0 or line.speaker != lines[at - 1].speaker))
  }
}

// A line with no dash goes on in the voice of the line above, and a dash means that someone else
// speaks in the caption too.
pub spec fn shows_who_speaks(caption: Caption) -> Bool {
  every at, line in caption.lines {
    if line.has_dash {
      any other in caption.lines { other.speaker != line.speaker }
    } else {
      at == 0 or every word in line.words { word.speaker == caption.lines[at - 1].speaker }
    }
  }
}

pub spec fn stays_in_width(caption: Caption, limits: Limits) -> Bool {
  every line in caption.lines {
    dash = if line.has_dash { limits.dash_width } else { 0 }
    dash + line.words.sum(word => word.width) + (line.words.size - 1) * limits.space_width
      <= limits.line_width
  }
}

// Here and below, the caption begins with words[first].
pub spec fn fits_span(caption: Caption, words: [Word], first: Int, limits: Limits) -> Bool {
  stop = first + words_in(caption).size
  0 <= first
    and stop <= words.size
    and every at in first..stop { words[at].start - words[first].start <= limits.max_span }
}

pub spec fn keeps_marks(caption: Caption, words: [Word], first: Int, limits: Limits) -> Bool {
  every n in 1..=caption.lines.size {
    not tears_marks(words, first + caption.lines[..n].flat_map(line => line.words).size, limits)
  }
}

pub spec fn are_apart(captions: [Caption]) -> Bool {
  every later in 0..captions.size {
    every earlier in 0..later { captions[earlier].end <= captions[later].start }
  }
}

pub spec fn is_on_frames(caption: Caption, video: Video) -> Bool {
  video.rate.is_frame_start(caption.start)
    and video.rate.is_frame_start(caption.end)
    and 0s <= caption.start < caption.end <= video.end_time()
}

pub spec fn comes_up_on_time(
  caption: Caption,
  words: [Word],
  first: Int,
  cuts: [Duration],
  limits: Limits,
  video: Video?,
) -> Bool {
  0 <= first < words.size
    and (caption.start == turn_at(words, first, video)
      or (cuts.has(caption.start) and is_cut_for(words[first], caption.start, limits.snap)))
}

pub spec fn flags_lateness(caption: Caption, words: [Word], first: Int) -> Bool {
  stop = first + words_in(caption).size
  0 <= first < stop <= words.size
    and caption.is_too_late == (caption.start - words[first].start > 1s)
    and (caption.is_too_late or every at in first..stop { caption.start <= words[at].start + 1s })
}

// Each word is on screen for some of the time that it's said. One that's over by its turn, as a
// word that takes no time is, may have no such moment, but its caption is up by then.
pub spec fn shows_each_word(caption: Caption, words: [Word], first: Int, video: Video?) -> Bool {
  stop = first + words_in(caption).size
  0 <= first and stop <= words.size and every at in first..stop {
    if turn_at(words, at, video) < words[at].end {
      caption.start < words[at].end and words[at].start < caption.end
    } else {
      caption.start <= turn_at(words, at, video) and words[at].start <= caption.end
    }
  }
}

// A caption that's too fast, too brief or too close doesn't wait for a cut, and the next one
// doesn't come up early for one. With no video, it has all the time from its first word to the next
// one's.
pub spec fn has_its_time(
  caption: Caption,
  words: [Word],
  first: Int,
  next_start: Duration?,
  limits: Limits,
  video: Video?,
) -> Bool {
  stop = first + words_in(caption).size
  if caption.is_too_fast
      or caption.end - caption.start < limits.min_duration
      or caption.is_too_close {
    0 <= first < stop <= words.size
      and caption.start <= turn_at(words, first, video)
      and (stop == words.size or (next_start is some(next) and next >= turn_at(words, stop, video)))
      and if video is none {
        stop < words.size and caption.end >= turn_at(words, stop, video)
      }
  }
}

// When a caption has to give way: to the next one, or with a video, to the gap or the video's end.
// The gap leaves it its first frame, and the frame of its last word's turn.
pub spec fn gives_way_at(
  caption: Caption,
  words: [Word],
  first: Int,
  next_start: Duration?,
  video: Video?,
) -> Duration? {
  require 0 <= first < first + words_in(caption).size <= words.size

  last_turn = turn_at(words, first + words_in(caption).size - 1, video)
  give_way_time_after(max(caption.start, last_turn), next_start, video)
}

pub spec fn is_well_timed(
  caption: Caption,
  words: [Word],
  first: Int,
  next_start: Duration?,
  limits: Limits,
  video: Video?,
) -> Bool {
  said = words_in(caption)
  0 <= first < first + said.size <= words.size and {
    gone_by = gives_way_at(caption, words, first, next_start, video)
    gives_way = caption.end == gone_by
    caption.start + 1ms <= caption.end
      and (if next_start is some(next) { caption.end <= next })
      and (if gone_by is some(time) { caption.end <= time })
      and (gives_way or every word in said { word.end <= caption.end })
      and caption.is_too_fast == is_over_speed(said, caption.end - caption.start, limits)
      and caption.is_too_brief == (caption.end - caption.start < limits.min_duration)
      and if caption.is_too_fast or caption.is_too_brief { gives_way }
  }
}

pub spec fn leaves_on_time(
  caption: Caption,
  words: [Word],
  first: Int,
  next_start: Duration?,
  cuts: [Duration],
  limits: Limits,
  video: Video?,
) -> Bool {
  said = words_in(caption)
  0 <= first < first + said.size <= words.size and {
    gone_by = gives_way_at(caption, words, first, next_start, video)
    is_right_end(said, caption.start, caption.end, gone_by, cuts, limits, video)
  }
}
