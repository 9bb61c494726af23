// Groups timed words into short on-screen captions.
//
// `break_words` is here, with what it returns. What it takes is defined in src/transcript.stet and
// src/video.stet, and `to_srt` and `to_webvtt` are in src/files.stet.

pub module

part src/building, src/building_proofs, src/files, src/terms

import unicode
import ./src/giving_up { loses_nothing }
import ./src/layout { Layout, begins_speech, needs_dashes }
import ./src/marks { tears_marks }
import ./src/search { Plan }
import ./src/sharing { differ_only_in_starts, share_time }
import ./src/snapping { fits_video, is_cut_for, turn_at }
import ./src/timeline {
  Timeline, cuts_in, give_way_time_after, have_same_times, is_free_to_go, is_over_speed,
  is_right_end, is_within_gap, spans_its_words,
}
import ./src/transcript
import ./src/video as videos

pub type Word = transcript.Word
pub type Limits = transcript.Limits
pub type Positive = transcript.Positive
pub type Interval = transcript.Interval
pub type Rate = videos.Rate
pub type Video = videos.Video
pub type Problem = transcript.Problem

pub data Line {
  speaker: Text,
  words: List<Word>,
  // Its text begins with "- ", to show a change of speaker.
  has_dash: Bool = false,
}

// Joins the line's words, after any dash. Pass "" for a language that's written without spaces.
pub fn Line.text(self, space: Str = " ") -> Text {
  claim if @has_dash { result.starts_with("- ") }

  said = @words.map(word => word.text).join(space)
  if @has_dash { "- {said}" } else { said }
}

// It's on screen from `start` until just before `end`.
pub data Caption {
  start: Duration,
  end: Duration,
  lines: List<Line>,
  // It's over the reading speed. Its words are all there, so an editor may want to shorten them.
  is_too_fast: Bool,
  // It's up for less than `min_duration`, whether or not it's too fast.
  is_too_brief: Bool,
  // One of its words is wider than a line. That word is whole, on a line of its own.
  is_too_wide: Bool,
  // The next caption comes up less than the video's `gap` after this one leaves.
  is_too_close: Bool = false,
  // It comes up more than a second after its first word starts, or that word's share begins.
  is_too_late: Bool = false,
}

// Joins the caption's lines with line feeds.
pub fn Caption.text(self, space: Str = " ") -> Text {
  @lines.map(line => line.text(space)).join("\n")
}

// Breaks a transcript into timed captions. The words have to be in order of their start times.
// Those that start together share out their time, and the limits go by where each share begins.
// `cuts` are the moments when the picture cuts, in any order. With a `video`, the captions start
// and end on its frames.
pub fn break_words(
  words: [Word],
  cuts: [Duration] = [],
  limits: Limits = Limits {},
  video: Video? = none,
) -> List<Caption> fails Problem {
  claim never panics
  claim terminates
  claim succeeds == (transcript.is_transcript(words) and fits_video(share_time(words), video))

  // Every word appears exactly once, in order and unchanged.
  claim if succeeds { result.flat_map(caption => words_in(caption)) == words }

  // No caption has too many lines, and two speakers never share one.
  claim if succeeds {
    every caption in result { has_good_lines(caption, limits) }
  }

  // No caption has more than 200 words, whatever the limits.
  claim if succeeds {
    every caption in result { words_in(caption).size <= 200 }
  }

  // With dashes on, a caption with several speakers has one on its first line, and on each line
  // whose speaker differs from that of the line above. No other line has one.
  claim if succeeds {
    every caption in result { has_right_dashes(caption.lines, limits) }
  }

  // A viewer never takes two people for one, or one for two.
  claim if succeeds and limits.has_dashes {
    every caption in result { shows_who_speaks(caption) }
  }

  // Nothing runs over the edge unflagged, even with its dash.
  claim if succeeds {
    every caption in result { caption.is_too_wide or stays_in_width(caption, limits) }
  }

  // A caption's words all start within `max_span` of its first. Here and below, a word starts where
  // its share of the time begins, and `share_time` has the claims that say where that is.
  claim if succeeds {
    every at, caption in result {
      fits_span(caption, share_time(words), word_count(result[..at]), limits)
    }
  }

  // No break parts a word from the marks that are set apart from it, if they'd fit on one line.
  claim if succeeds {
    every at, caption in result {
      keeps_marks(caption, share_time(words), word_count(result[..at]), limits)
    }
  }

  // Captions never overlap.
  claim if succeeds { are_apart(result) }

  // With a video, each starts and ends on a frame within it, and lasts at least one.
  claim if succeeds and video is some(the_video) {
    every caption in result { is_on_frames(caption, the_video) }
  }

  // They're at least `gap` frames apart, except exactly those that are flagged as too close.
  claim if succeeds {
    every at, caption in result {
      caption.is_too_close == is_within_gap(caption.end, result.get(at + 1)?.start, video)
    }
  }

  // Each comes up with its first word or on a cut close to it, and is up while its words are said.
  claim if succeeds {
    every at, caption in result {
      first = word_count(result[..at])
      comes_up_on_time(caption, share_time(words), first, cuts_in(cuts, video), limits, video)
        and shows_each_word(caption, share_time(words), first, video)
    }
  }

  // It's flagged as too late exactly when it comes up more than a second after its first word
  // starts. So with no flag, a viewer never waits longer than that for any of its words.
  claim if succeeds {
    every at, caption in result {
      flags_lateness(caption, share_time(words), word_count(result[..at]))
    }
  }

  // Each stays until its words have ended or it has to give way, and is flagged exactly when it's
  // too fast or too brief.
  claim if succeeds {
    every at, caption in result {
      next_start = result.get(at + 1)?.start
      is_well_timed(caption, share_time(words), word_count(result[..at]), next_start, limits, video)
    }
  }

  // Each leaves as soon as it has been said and read, and has lingered or reached a cut. With a
  // video it stays to the end of a frame, or to a deadline that's less than `hold` after that.
  claim if succeeds {
    every at, caption in result {
      (first, next_start) = (word_count(result[..at]), result.get(at + 1)?.start)
      leaves_on_time(
        caption,
        share_time(words),
        first,
        next_start,
        cuts_in(cuts, video),
        limits,
        video,
      )
    }
  }

  // A cut never takes time from a caption that's short of it, or too close.
  claim if succeeds {
    every at, caption in result {
      next_start = result.get(at + 1)?.start
      has_its_time(caption, share_time(words), word_count(result[..at]), next_start, limits, video)
    }
  }

  transcript.check_words(words)

  timed = share_time(words)
  if video is some(the_video) { snapping.check_turns(timed, the_video) }

  timeline = Timeline(timed, cuts, limits, video)
  plans = search.cheapest_captions(timeline)
  captions = plans.map(plan => caption_of(plan, timeline, words))
  proof captions_follow_on(captions, plans, timeline, words, words.size)
  proof all_leave_by_same_cuts(captions, plans, timeline, cuts_in(cuts, video))
  captions
}
