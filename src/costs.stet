// The package's taste. Every preference is a cost on one scale, and the search finds the captions
// with the lowest total. Only the rule on pauses depends on these numbers, and it has a claim and
// tests of its own, so they can be tuned freely.

import ./marks { can_end_line, tears_marks }
import ./phrases { Boundary, boundary_before, is_trailing }
import ./timeline { Timing }
import ./transcript { Limits, Word, is_transcript }

// What one choice costs. The range is far wider than any weight needs. Totals are kept in an i128,
// so that no number of them can overflow.
pub const most_cost = 1 << 60
pub type Cost = Int where 0 <= it <= most_cost

// Each change of caption makes the viewer look away from the picture.
const each_caption = 300

// Viewers start reading again when the picture changes under a caption.
const each_cut_crossed = 1_800

// What a caption costs for its time on screen, wherever its lines break.
pub fn caption_cost(timing: Timing, limits: Limits) -> Cost {
  proved require timing.is_valid()

  brief = percent_short(timing.duration(), limits.min_duration)
  var cost = each_caption + timing.cuts_crossed * each_cut_crossed + brief * brief

  // This is charged for each character. If it were for each caption, speech that's too fast anyway
  // would be crammed into as few as possible. Squaring shares a shortage of time among captions.
  if timing.is_too_fast() {
    rushed = percent_short(timing.duration(), timing.reading_time)
    cost += timing.characters * (30 + rushed * rushed / 60)
  }

  cost
}

fn percent_short(duration: Duration, wanted: Duration) -> Int {
  proved require duration > 0s
  claim 0 <= result <= 100

  if duration >= wanted { return 0 }
  Int(i128((wanted - duration).micros()) * 100 / i128(wanted.micros()))
}

// Squaring the unused width makes even lines cheaper than a long one and a short one.
pub fn line_cost(width: Size, limits: Limits) -> Cost {
  unused_percent = max(limits.line_width - width, 0) * 100 / limits.line_width
  unused_percent * unused_percent / 16
}

// What each of the three choices costs at the gap between two words. One that's held by a mark
// can't be broken at any cost.
pub data Gap { no_break: Cost, line_break: Cost, caption_break: Cost, is_held: Bool = false }

// A line never runs on past a new speaker, so that row has no use for `no_break`.
table gap_at(boundary: Boundary) -> Gap {
  :attached      => Gap { no_break: 0, line_break: 3_000, caption_break: 6_000 }
  :after_lead_in => Gap { no_break: 0, line_break: 900, caption_break: 2_200 }
  :mid_phrase    => Gap { no_break: 0, line_break: 500, caption_break: 1_500 }
  :before_opener => Gap { no_break: 0, line_break: 300, caption_break: 900 }
  :clause_end    => Gap { no_break: 50, line_break: 100, caption_break: 300 }
  :sentence_end  => Gap { no_break: 1_000, line_break: 700, caption_break: 0 }
  :new_speaker   => Gap { no_break: 0, line_break: 1_200, caption_break: 0 }
}

// A pause of this length makes a break as good as the end of a sentence does.
const full_pause_ms = 600

// Item n is the gap after word n. The last word's is free.
pub fn gaps_after(words: [Word], limits: Limits) -> List<Gap> {
  proved require is_transcript(words)
  claim hold_marks(result, words, limits)
  claim every at in 0..words.size {
    can_end_line(result.map(gap => gap.is_held), words, at, limits)
  }

  var gaps = List<Gap>(), put_off = 0s
  held = marks.held_gaps(words, limits)
  for at, is_held in held {
    invariant gaps.map(gap => gap.is_held) == held[..at]

    next = words.get(at + 1) else {
      gaps.push(Gap { no_break: 0, line_break: 0, caption_break: 0 })
      break
    }

    pause = next.start - words[at].end
    gaps.push(Gap { ..gap_with(pause, put_off, boundary_before(words, at + 1), limits), is_held })
    put_off = if is_held and is_trailing(words, at + 1) { max(put_off, pause) } else { 0s }
  }

  gaps
}

// `put_off` is the longest silence before any closing marks that this gap follows. A caption can't
// end in that silence, so this is its first chance to.
fn gap_with(pause: Duration, put_off: Duration, boundary: Boundary, limits: Limits) -> Gap {
  var gap = gap_at(boundary)
  pause_ms = max(pause.ms(), 0)

  // After a sentence or a speaker, a caption break is free already. A cheaper line break would only
  // take its place.
  if boundary is not :sentence_end | :new_speaker {
    short_of_full = max(full_pause_ms - pause_ms, 0)
    gap.line_break = gap.line_break * short_of_full / full_pause_ms
    gap.caption_break = gap.caption_break * short_of_full / full_pause_ms
  }

  // A very wide space fills out a line, which is no reason to run on past a pause.
  if boundary is :sentence_end and pause > 0s {
    gap.no_break = max(gap.no_break, most_to_split_line(limits) + 1)
  }

  // A caption that's held through a long silence shows words well before they're said.
  waiting = max(max(pause, put_off).ms() - full_pause_ms, 0) * 2
  Gap { ..gap, no_break: gap.no_break + waiting, line_break: gap.line_break + waiting }
}

// What it costs to make two captions of one line, at worst, which is when it's only a space.
fn most_to_split_line(limits: Limits) -> Int {
  each_caption + 2 * line_cost(0, limits) - line_cost(limits.space_width, limits)
}

// Whether every gap is held where a break would part a word and its marks for no reason.
pub spec fn hold_marks(gaps: [Gap], words: [Word], limits: Limits) -> Bool {
  gaps.size == words.size
    and every at, gap in gaps { gap.is_held or not tears_marks(words, at + 1, limits) }
}

// At any boundary, a longer pause never makes a caption break dearer next to the other two choices.
pub proof fn pauses_favor_breaks(
  shorter: Duration,
  longer: Duration,
  put_off: Duration,
  boundary: Boundary,
  limits: Limits,
) {
  require shorter <= longer

  spec short = gap_with(shorter, put_off, boundary, limits)
  spec long = gap_with(longer, put_off, boundary, limits)
  claim long.caption_break - long.line_break <= short.caption_break - short.line_break
  claim long.caption_break - long.no_break <= short.caption_break - short.no_break
}
